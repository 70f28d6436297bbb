// What a tap or a click does in an open box. On a packed request it shows that one's wording, until
// the next press elsewhere. On the tray's empty part it packs the chosen request, unless that press
// has just put a wording away.
import browser
import ./game
import ./rules/shift { BoxId }

data Packed { ticket: Int, box: BoxId }

var tapped: Packed? = none
var is_press_to_pack = false

// The request whose wording is showing.
pub live wording_ticket: Int? = @tapped?.ticket

// This hears each press before anything on the page does, wherever it lands.
task watch_presses {
  window.on_pointerdown(press => begin_press(press), capture: true)
}

// A press is judged as it begins. By its click the wording has gone, and a press that has slid off
// a request looks like one on the tray.
fn begin_press(press: Event) {
  if is_within(press, ".tray") {
    @is_press_to_pack = @tapped is none and not is_within(press, ".cell")
  }

  if @wording_ticket is some(ticket) and not is_within(press, "#cell-{ticket}") {
    put_wording_away()
  }
}

// A click on a request comes up to its tray too, and one that's made by a key has no press.
pub fn click_tray(box: BoxId, event: PointerEvent) {
  click = browser.event_of(event.handle) else return
  if @is_press_to_pack and not is_within(click, ".cell") { game.pack_chosen(box) }
}

// The request has gone by now if the click was on its Put back button.
pub fn click_request(ticket: Int, box: BoxId) {
  clicked = Packed { ticket, box }
  if is_still_there(clicked) { @tapped = clicked }
}

pub fn put_wording_away() { @tapped = none }

// A wording goes when its request is put back or stamped, and doesn't come back with it.
task drop_stale_wording {
  run while @tapped is some(request) and not is_still_there(request)

  put_wording_away()
}

fn is_still_there(request: Packed) -> Bool {
  game.day.shift.places.get(request.ticket) == :boxed(request.box)
    and game.day.shift.is_open(request.box)
}

fn is_within(event: Event, selector: Str) -> Bool {
  event.target?.as<Element>()?.closest(selector) is not none
}
