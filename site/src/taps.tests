// What a tap or a click does in an open box: packing at an empty place, and showing a request's
// wording. A mouse and the keyboard also get the wording from a tooltip.
import random
import test_tabs { BoundingBox, BrowserTab, css, role, wait }
import ./support/busy_days { busy_friday }
import ./support/forecasts { expect_forecast_to_come_true }
import ./support/opening { at_work, saved_in_play }
import ./support/playing {
  choose, chosen, hurry, on_belt, pack, pack_by_touch, put_one_back, senders_in, stamp,
}
import ./support/screen { each_match, is_inside, is_on_screen, press_at }

with test_tabs

const caramel_wording = "Launch my salted caramel. It tested superbly"
const pipe_wording = "Fix the steam pipe that screams"

fn wordings(tab: BrowserTab) -> List<Text> { tab.texts(css(".floating-panel")) }

test "a click on a request and then on a box packs it, as the memo says" {
  set_time_limit(120s)
  tab = at_work()
  choose(tab, "Priya")
  tab.click(css("#box-1"))
  expect senders_in(tab, 1) == ["Priya"] and chosen(tab) == ["Otto"]
  tab.click(css("#box-1 .gap:last-child"))
  expect senders_in(tab, 1) == ["Priya", "Otto is inspired"]

  stamp(tab, 1, "yes", "Safety")
  wait(1s)
  tab.click(css("#box-1 .lid"))
  expect on_belt(tab) == ["Dot", "Yuki"] and tab.count(css(".reply")) == 2
}

test "a press that slides off a packed request packs nothing" {
  tab = at_work()
  pack(tab, "Priya", 1)
  wait(1s)
  tab.hover(css("#box-1 .cell"))
  tab.pointer_down()
  tab.point_at(css("#box-1 .gap:last-child"), 20.0, 20.0)
  tab.pointer_up()
  expect senders_in(tab, 1) == ["Priya"]
}

test "a tap on an empty place packs the chosen request, unless it puts a wording away" {
  set_time_limit(120s)
  tab = at_work(touch_screen: (360, 640))
  wait(1s)
  tab.tap(css("#box-1 .gap:last-child"))
  expect senders_in(tab, 1) == ["Priya"]
  wait(1s)
  tab.tap(css("#box-1 .cell"))
  expect wordings(tab) == [caramel_wording]
  expect tab.count(css(".cell")) == 1

  tab.tap(css("#box-2 .gap:last-child"))
  expect tab.count(css(".floating-panel")) == 0 and senders_in(tab, 2).is_empty()
  tab.tap(css("#box-2 .gap:last-child"))
  expect senders_in(tab, 2) == ["Otto"]
}

fn touching(tab: BrowserTab, selector: Str, spot: BoundingBox) -> List<BoundingBox> {
  if tab.count(css(selector)) == 0 { return [] }
  tab.bounding_boxes(css(selector)).filter(part => part.overlaps(spot))
}

test "a press anywhere in a tray packs as forecast, unless it's on a request or ends a wording" {
  set_time_limit(240s)
  (width, height) = each((1280, 800), (360, 640), (844, 390))
  var rng = random.new(each(1..=2) * width)
  tab = at_work(pace: :gentle, touch_screen: (width, height), is_still: true)
  hurry(tab)
  for _ in 0..30 {
    box = rng.below(3) + 1
    tray = tab.bounding_box(css("#box-{box} .tray"))
    x = tray.x + 2.0 + rng.float() * (tray.width - 4.0)
    y = tray.y + 2.0 + rng.float() * (tray.height - 4.0)
    spot = BoundingBox { x: x - 2.0, y: y - 2.0, width: 4.0, height: 4.0 }
    (panels, cells) = (touching(tab, ".wording", spot), touching(tab, ".cell", spot))

    // Edges and corners are rounded, so a point that's on one may count as on either side.
    if not (panels + cells).all(part => is_inside(spot, part)) { continue }
    if panels.is_empty() and not touching(tab, ".put-back", spot).is_empty() { continue }

    is_on_request = panels.is_empty() and not cells.is_empty()
    if is_on_request or tab.count(css(".wording")) > 0 {
      before = (on_belt(tab), tab.texts(css(".numeral, .sender")))
      press_at(tab, x, y, is_mouse: true)
      expect (on_belt(tab), tab.texts(css(".numeral, .sender"))) == before
      expect tab.count(css(".wording")) == if is_on_request { 1 } else { 0 }
    } else {
      expect_forecast_to_come_true(tab, box, () => press_at(tab, x, y, is_mouse: true))
    }

    // The page drops a quick second press in one place.
    wait(600ms)
    if on_belt(tab).is_empty() or rng.chance(0.2) { put_one_back(tab, box) }
  }
}

test "a tap on a packed request shows its wording, until a tap elsewhere" {
  set_time_limit(120s)
  tab = at_work(touch_screen: (360, 640))
  pack_by_touch(tab, "Otto", 1)
  wait(23s)
  expect tab.count(css(".put-back")) == 0 and not tab.is_visible(pipe_wording)

  tab.tap(css("#box-1 .cell"))
  expect tab.is_visible(pipe_wording)
  expect senders_in(tab, 1) == ["Otto"] and tab.count(css(".lid")) == 0

  // The belt goes on, and Dot's request falls after Priya's.
  wait(7s)
  expect tab.is_visible(pipe_wording) and tab.count(css(".fallen")) == 2
  tab.tap(css(".queue"))
  expect not tab.is_visible(pipe_wording)
}

test "the wording goes as soon as a finger is on the belt" {
  set_time_limit(120s)
  tab = at_work(touch_screen: (360, 640))
  pack_by_touch(tab, "Otto", 1)
  wait(1s)
  tab.tap(css("#box-1 .cell"))
  expect tab.is_visible(pipe_wording)
  tab.finger_down(css(".rider[aria-pressed=true] .sweet"), 15.0, 15.0)
  expect not tab.is_visible(pipe_wording)
}

test "the wording goes when its request is put back or stamped, and doesn't come back with it" {
  set_time_limit(120s)
  tab = at_work(touch_screen: (360, 640))
  pack_by_touch(tab, "Otto", 1)
  tab.tap(css("#box-1 .reasons button", text: "Safety"))
  wait(1s)
  for _ in 0..2 { tab.tap(css("#box-1 .cell")) }
  expect wordings(tab) == [pipe_wording]

  // By the keyboard, so that it isn't just a tap elsewhere that ends it.
  tab.press_in(each("Put back the pipe repair", css("#box-1 .rubber.yes")), "enter")
  expect tab.count(css(".floating-panel")) == 0
  tab.press("2")
  expect tab.count(css(".cell")) == 1 and tab.count(css(".floating-panel")) == 0
}

test "a tap on the wording puts it away, and doesn't press the Pack button beneath" {
  set_time_limit(120s)
  tab = at_work(touch_screen: (360, 640))
  pack_by_touch(tab, "Otto", 2)
  wait(1s)
  tab.tap(css("#box-2 .cell"))
  wording = css(".floating-panel")
  expect tab.bounding_box(wording).overlaps(tab.bounding_box("Pack into box 2"))
  tab.tap(wording)
  expect tab.count(wording) == 0 and senders_in(tab, 2) == ["Otto"]
}

test "one wording shows at a time, and a click on a Pack button both puts it away and packs" {
  set_time_limit(120s)
  tab = at_work()
  pack(tab, "Priya", 1)
  pack(tab, "Otto", 2)
  wait(1s)
  for box in [1, 2] { tab.click(css("#box-{box} .cell")) }
  expect wordings(tab) == [pipe_wording]
  tab.click("Pack into box 3")
  expect wordings(tab).is_empty() and senders_in(tab, 3) == ["Dot"]
}

test "a key leaves a wording showing, and once a reason has put it away the next click packs" {
  set_time_limit(120s)
  tab = at_work()
  pack(tab, "Priya", 1)
  wait(1s)
  tab.click(css("#box-1 .cell"))
  tab.press("2")
  expect senders_in(tab, 2) == ["Otto"] and wordings(tab) == [caramel_wording]

  tab.click(css("#box-1 .reasons button", text: "Taste"))
  expect wordings(tab).is_empty()
  expect tab.texts(css("#box-1 .rubber.yes")) == ["YES It’ll taste better"]
  tab.click(css("#box-3 .gap:last-child"))
  expect senders_in(tab, 3) == ["Dot"]
}

test "a wording stays while another request is put back by a key, and that one gets none" {
  set_time_limit(120s)
  tab = at_work()
  pack(tab, "Priya", 1)
  pack(tab, "Otto", 2)
  wait(1s)
  tab.click(css("#box-1 .cell"))
  put_one_back(tab, 2)
  expect wordings(tab) == [caramel_wording]
  tab.press("2")
  expect senders_in(tab, 2) == ["Otto"] and wordings(tab) == [caramel_wording]
}

test "a wording outlasts another tab's save only if its request is still in that box" {
  set_time_limit(120s)
  tab = at_work()
  pack(tab, "Priya", 1)
  wait(1s)
  tab.click(css("#box-1 .cell"))
  saved = tab.stored(:local, "week") else panic("nothing was saved")
  (place, showing) = each((`{"boxed":0} `, 1), (`{"boxed":1}`, 0), (`"belt"`, 0))
  tab.store(:local, "week", saved.replace(`{"boxed":0}`, place))
  tab.press("p")
  expect not tab.is_visible("Back to work") and wordings(tab).size == showing
}

fn box_sizes(tab: BrowserTab) -> List<(F64, F64)> {
  tab.bounding_boxes(css(".box")).map(box => (box.width, box.height))
}

// A button's tip only names it, and a tap there is meant to make its move.
test "whatever a tooltip tells a mouse, a tap tells a finger, and changes nothing else" {
  set_time_limit(120s)
  size = each((360, 640), (844, 390))
  game = busy_friday(each(1..=2))
  tab = at_work(saved: saved_in_play(game), pace: :gentle, touch_screen: size, is_still: true)
  whereabouts = css(".rider .from b, .numeral, .sender")
  (before, sizes) = (tab.texts(whereabouts), box_sizes(tab))
  tipped = each_match(tab, "[data-tip]:not(button)")
  expect tipped.size >= 9

  for selector in tipped {
    tip = tab.attribute(css(selector), "data-tip") else panic("it was found by its tip")
    tab.tap(css(selector))
    expect wordings(tab) == [tip]
    expect is_on_screen(tab, css(".floating-panel"), size)
    expect not tab.overflows_horizontally(css(".floating-panel"))
    expect tab.texts(whereabouts) == before and box_sizes(tab) == sizes
    wait(1s)
  }
}

test "a packed request's full wording can be read with the keyboard alone" {
  tab = at_work()
  tab.press("1")
  wait(18s)
  tab.press_in("Pack into box 1", "tab")
  wait(1s)
  expect tab.texts(role(:tooltip)) == [caramel_wording]
}

test "a tooltip that lies over the Pack button doesn't get in its way" {
  tab = at_work()
  tab.press("1")
  wait(1s)
  tab.hover(css(".cell"))
  wait(1s)
  tip = tab.bounding_box(role(:tooltip))
  button = tab.bounding_box("Pack into box 1")
  tab.point_at("Pack into box 1", tip.x + tip.width / 2.0 - button.x, tip.y + 5.0 - button.y)
  tab.click("Pack into box 1")
  expect senders_in(tab, 1) == ["Priya", "Otto is inspired"]
}
