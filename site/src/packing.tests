// Drawn gestures at the bench, after which a request has to land just as its box's forecast said.
import random
import test_tabs { BoundingBox, BrowserTab, css, wait }
import ./support/opening { at_work }
import ./support/playing { chosen, hurry, on_belt, senders_in }
import ./support/screen { is_inside, press_at }
import ./words/phrases { capitalized, listed }

with test_tabs

// A narrow screen leaves the topic out of a forecast, and shows the sender's tag in its place.
data Forecast { senders: List<Text>, topics: List<Text>, feelings: List<Text> }

fn forecast_of(tab: BrowserTab, box: Int) -> Forecast {
  if tab.is_disabled("Pack into box {box}") {
    return Forecast { senders: [], topics: [], feelings: [] }
  }

  Forecast {
    senders: chosen(tab),
    topics: tab.texts(css("#box-{box} .topic")),
    feelings: tab.texts(css("#box-{box} .forecast small")),
  }
}

fn name_in(line: Str) -> Text { line.cut(' ').0 }

fn expect_forecast_to_come_true(tab: BrowserTab, box: Int, gesture: fn()) {
  (said, before) = (forecast_of(tab, box), senders_in(tab, box))
  packed_before = tab.count(css(".cell"))
  gesture()

  changed = senders_in(tab, box).filter(line => not before.has(line))
  var feelings = List<Text>()
  for (verb, feeling) in [("Offends", "is offended"), ("Inspires", "is inspired")] {
    names = changed.filter(line => line.ends_with(feeling)).map(name_in)
    if not names.is_empty() { feelings.push("{verb} {listed(names)}.") }
  }

  expect changed.map(name_in).filter(name => not before.map(name_in).has(name)) == said.senders
  expect said.topics.all(topic => tab.texts(css("#box-{box} .label b")).has(capitalized(topic)))
  expect feelings == said.feelings
  expect tab.count(css(".cell")) == packed_before + said.senders.size
}

fn touching(tab: BrowserTab, selector: Str, spot: BoundingBox) -> List<BoundingBox> {
  if tab.count(css(selector)) == 0 { return [] }
  tab.bounding_boxes(css(selector)).filter(part => part.overlaps(spot))
}

test "a press anywhere in a tray packs as forecast, unless it's on a request or ends a wording" {
  set_time_limit(240s)
  (width, height) = each((1280, 800), (360, 640), (844, 390))
  var rng = random.new(each(1..=2) * width)
  tab = at_work(pace: :gentle, touch_screen: (width, height), is_still: true)
  hurry(tab)
  for _ in 0..30 {
    box = rng.below(3) + 1
    tray = tab.bounding_box(css("#box-{box} .tray"))
    x = tray.x + 2.0 + rng.float() * (tray.width - 4.0)
    y = tray.y + 2.0 + rng.float() * (tray.height - 4.0)
    spot = BoundingBox { x: x - 2.0, y: y - 2.0, width: 4.0, height: 4.0 }
    (wordings, cells) = (touching(tab, ".wording", spot), touching(tab, ".cell", spot))

    // Edges and corners are rounded, so a point that's on one may count as on either side.
    if not (wordings + cells).all(part => is_inside(spot, part)) { continue }
    if wordings.is_empty() and not touching(tab, ".put-back", spot).is_empty() { continue }

    is_on_request = wordings.is_empty() and not cells.is_empty()
    if is_on_request or tab.count(css(".wording")) > 0 {
      before = (on_belt(tab), tab.texts(css(".numeral, .sender")))
      press_at(tab, x, y, is_mouse: true)
      expect (on_belt(tab), tab.texts(css(".numeral, .sender"))) == before
      expect tab.count(css(".wording")) == if is_on_request { 1 } else { 0 }
    } else {
      expect_forecast_to_come_true(tab, box, () => press_at(tab, x, y, is_mouse: true))
    }

    // The page drops a quick second press in one place.
    wait(600ms)
    if on_belt(tab).is_empty() or rng.chance(0.2) { put_one_back(tab, box) }
  }
}

// By the keyboard, whose click comes up through the tray with no press before it.
fn put_one_back(tab: BrowserTab, box: Int) {
  button = css("#box-{box} .cell:first-child .put-back")
  if tab.count(button) == 0 { return }
  packed = tab.count(css(".cell"))
  tab.press_in(button, "enter")
  expect tab.count(css(".cell")) == packed - 1
}

fn rider(name: Str) -> Text { css(".rider .from b", text: name) }

// The last request is still coming on, and may be off the screen.
fn draw_rider(tab: BrowserTab, edit rng: random.Rng) -> Text {
  riders = on_belt(tab)
  riders[rng.below(riders.size - 1)]
}

// Something that a player's other hand might do in the middle of a drag.
fn interfere(tab: BrowserTab, edit rng: random.Rng) {
  other = draw_rider(tab, edit rng)
  match rng.below(8) {
    0 | 1 => tab.press("left")
    2 | 3 => tab.press("right")
    4 => tab.press_in(css(".rider", showing: other), "enter")
    5 => {
      tab.finger_down(rider(other), 3.0, 3.0, finger: 2)
      tab.finger_up(finger: 2)
    }
    6 => put_one_back(tab, rng.below(3) + 1)
    else => {
      // Another tab's save pauses this one, which then takes up the game afresh.
      saved = tab.stored(:local, "week") else panic("nothing was saved")
      tab.store(:local, "week", saved + " ")
      expect tab.is_visible("Back to work")
      tab.press("p")
    }
  }
}

test "a held request stays the chosen one whatever else is done, and lands as forecast" {
  set_time_limit(240s)
  is_by_finger = each(false, true)
  var rng = random.new(each(1..=3))
  tab = at_work(pace: :gentle, touch_screen: (1280, 800), is_still: true)
  hurry(tab)
  for _ in 0..4 {
    name = draw_rider(tab, edit rng)
    box = rng.below(3) + 1
    if is_by_finger {
      tab.finger_down(rider(name), 3.0, 3.0)
      tab.finger_move(css("#box-{box}"), 100.0, 150.0)
    } else {
      tab.point_at(rider(name), 3.0, 3.0)
      tab.pointer_down()
      tab.point_at(css("#box-{box}"), 100.0, 150.0)
    }

    for _ in 0..5 {
      interfere(tab, edit rng)
      expect tab.texts(css(".rider.lifted .from b")) == [name] and chosen(tab) == [name]
    }

    expect_forecast_to_come_true(tab, box, () => if is_by_finger {
      tab.finger_up()
    } else {
      tab.pointer_up()
    })

    wait(600ms)
  }
}
