// A press that changes the screen can bring another button up under the finger. For a second, a
// press on that spot is taken for a slip, and the buttons that can't be taken back ignore it.
import page { Rect }

// A second tap seldom lands just where the first did, and a browser moves it to a button nearby.
const fingertip = 24.0

var watched: Rect? = none
var has_press_begun_there = false

// These two are for a click that changes the screen.
pub fn watch_button(click: PointerEvent) {
  (left, top) = (click.client_x - click.x, click.client_y - click.y)
  watch(click, Rect { x: left, y: top, width: click.width, height: click.height })
}

pub fn watch_point(click: PointerEvent) {
  watch(click, Rect { x: click.client_x, y: click.client_y, width: 1.0, height: 1.0 })
}

// A press is judged as it begins, since its click may come after the second is up.
pub fn begin_press(press: PointerEvent) {
  (left, top) = (press.client_x - fingertip, press.client_y - fingertip)
  touched = Rect { x: left, y: top, width: 2.0 * fingertip, height: 2.0 * fingertip }
  @has_press_begun_there = @watched is some(area) and area.overlaps(touched)
}

pub fn is_slip(click: PointerEvent) -> Bool { @has_press_begun_there and not is_by_key(click) }

action watch(click: PointerEvent, area: Rect) {
  restart if running

  @watched = if is_by_key(click) { none } else { area }
  await sleep(1s)
  @watched = none
}

fn is_by_key(click: PointerEvent) -> Bool { click.click_count == 0 }
