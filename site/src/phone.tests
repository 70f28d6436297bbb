// Playing by touch, on a small screen.
import random
import test_tabs { BoundingBox, BrowserTab, css, wait }
import ./rules/day { Day }
import ./rules/managers
import ./rules/play { Play }
import ./rules/shift { BoxId, spacing }
import ./rules/week { Week }
import ./support/opening { at_work, saved_in_play }
import ./support/playing { chosen, refuse_three, senders_in }
import ./support/screen { each_match, is_inside, is_on_screen }

with test_tabs

const pipe_wording = "Fix the steam pipe that screams"

fn pack_by_touch(tab: BrowserTab, name: Str, box: Int) {
  tab.tap(css(".rider .from b", text: name))
  tab.tap("Pack into box {box}")
}

test "a tap on a packed request shows its wording, until a tap elsewhere" {
  set_time_limit(120s)
  tab = at_work(touch_screen: (360, 640))
  pack_by_touch(tab, "Otto", 1)
  wait(23s)
  expect tab.count(css(".put-back")) == 0 and not tab.is_visible(pipe_wording)

  tab.tap(css("#box-1 .cell"))
  expect tab.is_visible(pipe_wording)
  expect senders_in(tab, 1) == ["Otto"] and tab.count(css(".lid")) == 0

  // The belt goes on, and Dot's request falls after Priya's.
  wait(7s)
  expect tab.is_visible(pipe_wording) and tab.count(css(".fallen")) == 2
  tab.tap(css(".queue"))
  expect not tab.is_visible(pipe_wording)
}

test "the wording goes as soon as a finger is on the belt" {
  set_time_limit(120s)
  tab = at_work(touch_screen: (360, 640))
  pack_by_touch(tab, "Otto", 1)
  wait(1s)
  tab.tap(css("#box-1 .cell"))
  expect tab.is_visible(pipe_wording)
  tab.finger_down(css(".rider[aria-pressed=true] .sweet"), 15.0, 15.0)
  expect not tab.is_visible(pipe_wording)
}

test "the wording goes when its request is put back or stamped, and doesn't come back with it" {
  set_time_limit(120s)
  tab = at_work(touch_screen: (360, 640))
  pack_by_touch(tab, "Otto", 1)
  tab.tap(css("#box-1 .reasons button", text: "Safety"))
  wait(1s)
  for _ in 0..2 { tab.tap(css("#box-1 .cell")) }
  expect tab.texts(css(".floating-panel")) == [pipe_wording]

  // By the keyboard, so that it isn't just a tap elsewhere that ends it.
  tab.press_in(each("Put back the pipe repair", css("#box-1 .rubber.yes")), "enter")
  expect tab.count(css(".floating-panel")) == 0
  tab.press("2")
  expect tab.count(css(".cell")) == 1 and tab.count(css(".floating-panel")) == 0
}

test "a tap on the wording puts it away, and doesn't press the Pack button beneath" {
  set_time_limit(120s)
  tab = at_work(touch_screen: (360, 640))
  pack_by_touch(tab, "Otto", 2)
  wait(1s)
  tab.tap(css("#box-2 .cell"))
  wording = css(".floating-panel")
  expect tab.bounding_box(wording).overlaps(tab.bounding_box("Pack into box 2"))
  tab.tap(wording)
  expect tab.count(wording) == 0 and senders_in(tab, 2) == ["Otto"]
}

test "a tap on an empty place packs the chosen request, unless it puts a wording away" {
  set_time_limit(120s)
  tab = at_work(touch_screen: (360, 640))
  wait(1s)
  tab.tap(css("#box-1 .gap:last-child"))
  expect senders_in(tab, 1) == ["Priya"]
  wait(1s)
  tab.tap(css("#box-1 .cell"))
  expect tab.texts(css(".floating-panel")) == ["Launch my salted caramel. It tested superbly"]
  expect tab.count(css(".cell")) == 1

  tab.tap(css("#box-2 .gap:last-child"))
  expect tab.count(css(".floating-panel")) == 0 and senders_in(tab, 2).is_empty()
  tab.tap(css("#box-2 .gap:last-child"))
  expect senders_in(tab, 2) == ["Otto"]
}

// A week's Friday, with three requests drawn for each box, one on the floor and four on the belt.
fn busy_friday(number: Int) -> Play {
  busy_day_after(number, managers.play(number, managers.absent).days[..4])
}

// The same for a Thursday after three days of refusals, so that it has appeals and changed worths.
// It needs a week in which they bring it to fourteen requests.
fn busy_thursday(number: Int) -> Play {
  busy_day_after(number, managers.play(number, day => managers.always(:no, day)).days[..3])
}

fn busy_day_after(number: Int, days: [Day]) -> Play {
  var week = Week(number)
  for day in days { expect week.finish_day(day.shift) }
  var game = Play(week)
  game.turn_page()
  game.start_belt()

  var boxes: List<BoxId> = [0, 0, 0, 1, 1, 1, 2, 2, 2]
  var rng = random.new(number)
  rng.shuffle(edit boxes)
  for i, box in boxes {
    expect game.pack(i + 1, box)
    game.advance(spacing)
  }

  game.advance(spacing + 100)
  game
}

fn box_sizes(tab: BrowserTab) -> List<(F64, F64)> {
  tab.bounding_boxes(css(".box")).map(box => (box.width, box.height))
}

// A button's tip only names it, and a tap there is meant to make its move.
test "whatever a tooltip tells a mouse, a tap tells a finger, and changes nothing else" {
  set_time_limit(120s)
  size = each((360, 640), (844, 390))
  game = busy_friday(each(1..=2))
  tab = at_work(saved: saved_in_play(game), pace: :gentle, touch_screen: size, is_still: true)
  whereabouts = css(".rider .from b, .numeral, .sender")
  (before, sizes) = (tab.texts(whereabouts), box_sizes(tab))
  tipped = each_match(tab, "[data-tip]:not(button)")
  expect tipped.size >= 9

  for selector in tipped {
    tip = tab.attribute(css(selector), "data-tip") else panic("it was found by its tip")
    tab.tap(css(selector))
    expect tab.texts(css(".floating-panel")) == [tip]
    expect is_on_screen(tab, css(".floating-panel"), size)
    expect not tab.overflows_horizontally(css(".floating-panel"))
    expect tab.texts(whereabouts) == before and box_sizes(tab) == sizes
    wait(1s)
  }
}

// Whether the belt, the chosen request's whole tag and these are all on the screen at once.
fn shows_with_belt(tab: BrowserTab, target: Str, size: (Int, Int)) -> Bool {
  (tag, factory) = (tab.bounding_box(css(".close-up")), tab.bounding_box(css(".factory")))
  belt = tab.bounding_box(css(".conveyor"))

  // A request that's still coming on is partly hidden, wherever the belt begins.
  riders =
    tab.bounding_boxes(css(".rider > *, .rider .mark, .cup")).filter(part => part.x >= belt.x)
  is_on_screen(tab, css(".factory"), size)
    and is_inside(tag, factory)
    and (riders + [belt]).all(part => is_inside(part, factory) and not part.overlaps(tag))
    and is_on_screen(tab, target, size)
}

test "a full box can be stamped with the belt and the next request's tag in sight" {
  set_time_limit(120s)
  size = each((360, 640), (844, 390))
  tab = at_work(touch_screen: size)
  wait(4s)
  for _ in 0..4 {
    expect shows_with_belt(tab, "Pack into box 1", size)
    tab.tap("Pack into box 1")
  }

  wait(7s)
  expect chosen(tab) == ["Greta"]
  for button in [css("#box-1 .reasons button", text: "Safety"), css("#box-1 .rubber.yes")] {
    expect shows_with_belt(tab, button, size)
    tab.tap(button)
  }

  expect tab.texts(css("#box-1 .imprint, #box-1 .feelings b"))
    == ["YES It’s safer", "Priya", "Otto", "Dot", "Yuki"]
}

// Whether each packed request's pro, con, resource and marks are in view, with nothing laid over
// them.
fn are_requests_legible(tab: BrowserTab, box: Int) -> Bool {
  cells = tab.bounding_boxes(css("#box-{box} .cell"))
  parts =
    tab.bounding_boxes(css("#box-{box} :is(.label b, .sender, .side, .resource, .mark, .put-back)"))
  cells.all(cell => is_inside(cell, tab.bounding_box(css("#box-{box} .tray"))))
    and parts.all(part => parts.count(other => is_covering(other, part)) == 1)
    and tab.bounding_boxes(css("#box-{box} :is(.side, .resource, .mark)"))
      .all(fact => cells.any(cell => is_inside(fact, cell)))
    and not tab.overflows_horizontally(css("#box-{box} :is(.tray, .side, .resource, .mark)"))
}

fn is_covering(over: BoundingBox, under: BoundingBox) -> Bool {
  over.overlaps(BoundingBox {
    x: under.x + 2.0,
    y: under.y + 2.0,
    width: under.width - 4.0,
    height: under.height - 4.0,
  })
}

// Fills and stamps each box in turn, and asks `holds` about it before each tap.
fn clear_bench(tab: BrowserTab, holds: fn(Int) -> Bool) {
  for box in 1..=3 {
    for button in [
      "Pack into box {box}",
      css("#box-{box} .reasons button", text: "Money"),
      css("#box-{box} .rubber.yes"),
    ] {
      expect holds(box)
      tab.tap(button)
    }
  }
}

const controls =
  ".factory .hurry, .tools button, .box :is(.pack, .reasons button, .rubber, .appellants)"

test "whatever is in the boxes, all of their buttons and requests are in sight with the belt" {
  set_time_limit(120s)
  size = each((360, 640), (844, 390))
  game = busy_friday(each(1..=8))
  tab = at_work(saved: saved_in_play(game), pace: :gentle, touch_screen: size, is_still: true)
  needing = game.day.requests[1..10].count(request => request.needs is not none)
  expect tab.texts(css(".cell .side")).size == 18
    and tab.texts(css(".cell .resource")).size == needing
  clear_bench(
    tab,
    box => shows_with_belt(tab, css(controls), size) and are_requests_legible(tab, box),
  )
}

test "the boxes' buttons are in sight with the belt on other phones, and on a tablet" {
  set_time_limit(120s)
  size = each((320, 568), (390, 844), (430, 932), (667, 375), (932, 430), (768, 1024))
  game = each(busy_friday(1), busy_thursday(1))
  tab = at_work(saved: saved_in_play(game), pace: :gentle, touch_screen: size, is_still: true)
  clear_bench(tab, _ => shows_with_belt(tab, css(controls), size))
}

// Whether a box's warnings are whole, and lie over none of its buttons or requests, nor each other.
fn are_warnings_legible(tab: BrowserTab, box: Int) -> Bool {
  parts =
    tab.bounding_boxes(css("#box-{box} :is(.pack, .tray, .reasons, .rubber, .clash, .appellants)"))
  parts.all(part => parts.count(other => is_covering(other, part)) == 1)
    and parts.all(part => is_inside(part, tab.bounding_box(css("#box-{box}"))))
}

test "a box of three appeals and one new request fits, with who would appeal" {
  set_time_limit(120s)
  size = each((360, 640), (844, 390))
  tab = at_work(touch_screen: size)
  refuse_three(tab)
  tab.tap("On to Tuesday")

  // The page drops a quick second tap in one place.
  wait(1s)
  tab.tap("Start the belt")
  wait(7s)
  for name in ["Otto", "Yuki", "Inés", "Priya"] { pack_by_touch(tab, name, 1) }
  wait(1s)
  buttons = tab.bounding_boxes(css("#box-1 .reasons button"))

  for (reason, who) in [("Taste", "Nobody"), ("Safety", "Priya")] {
    tab.tap(css("#box-1 .reasons button", text: reason))
    expect tab.texts(css(".appellants")) == ["{who} would appeal a NO"]
    expect tab.texts(css("#box-1 .mark")) == ["Appeal", "−2", "Appeal", "−2", "Appeal"]
    expect shows_with_belt(tab, css(controls), size)
    expect are_requests_legible(tab, 1) and are_warnings_legible(tab, 1)
    expect tab.bounding_boxes(css("#box-1 .reasons button")) == buttons
  }
}

test "on a day of appeals and changed worths, every box's marks and warnings are in sight" {
  set_time_limit(120s)
  size = each((360, 640), (844, 390))
  game = busy_thursday(each(1, 7, 35, 41, 42, 54, 57, 71))
  tab = at_work(saved: saved_in_play(game), pace: :gentle, touch_screen: size, is_still: true)
  expect tab.count(css(".cell .mark")) > 0

  // Each box has three requests when its reason is picked, and then gets a fourth.
  for box in 1..=3 { tab.tap(css("#box-{box} .reasons button", text: "Safety")) }
  clear_bench(
    tab,
    box => tab.is_visible(css("#box-{box} .appellants"))
      and shows_with_belt(tab, css(controls), size)
      and are_requests_legible(tab, box)
      and are_warnings_legible(tab, box),
  )
}
