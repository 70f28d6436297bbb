// What fits on a small screen, while a day is played by touch.
import test_tabs { BoundingBox, BrowserTab, css, wait }
import ./support/busy_days { busy_friday, busy_thursday }
import ./support/opening { at_work, open_game, saved_in_play }
import ./support/playing { chosen, pack_by_touch, read_newsletter, refuse_three, senders_in, stamp }
import ./support/screen { is_inside, is_on_screen }

with test_tabs

// What's too wide for main is cut off there, and doesn't show in the page's width.
fn fits(tab: BrowserTab) -> Bool { not tab.overflows_horizontally(css("html, main")) }

fn is_at_top(tab: BrowserTab) -> Bool { tab.bounding_box(css("main")).y == 0.0 }

test "on a phone, a tapped request is shown close up, and a day can be played without scrolling sideways" {
  set_time_limit(120s)
  tab = open_game(touch_screen: (360, 740))
  expect fits(tab) and is_at_top(tab)
  tab.tap("Start the belt")
  tab.tap(css(".rider .from b", text: "Otto"))
  expect tab.texts(css(".close-up .ask")) == ["Fix the steam pipe that screams"]
  tab.tap("Pack into box 3")
  expect senders_in(tab, 3) == ["Otto"] and fits(tab)
  stamp(tab, 3, "yes", "Safety")
  read_newsletter(tab)
  wait(1s)
  expect fits(tab) and is_at_top(tab)
}

// Whether the belt, the chosen request's whole tag and these are all on the screen at once.
fn shows_with_belt(tab: BrowserTab, target: Str, size: (Int, Int)) -> Bool {
  (tag, factory) = (tab.bounding_box(css(".close-up")), tab.bounding_box(css(".factory")))
  belt = tab.bounding_box(css(".conveyor"))

  // A request that's still coming on is partly hidden, wherever the belt begins.
  riders =
    tab.bounding_boxes(css(".rider > *, .rider .mark, .cup")).filter(part => part.x >= belt.x)
  is_on_screen(tab, css(".factory"), size)
    and is_inside(tag, factory)
    and (riders + [belt]).all(part => is_inside(part, factory) and not part.overlaps(tag))
    and is_on_screen(tab, target, size)
}

test "a full box can be stamped with the belt and the next request's tag in sight" {
  set_time_limit(120s)
  size = each((360, 640), (844, 390))
  tab = at_work(touch_screen: size)
  wait(4s)
  for _ in 0..4 {
    expect shows_with_belt(tab, "Pack into box 1", size)
    tab.tap("Pack into box 1")
  }

  wait(7s)
  expect chosen(tab) == ["Greta"]
  for button in [css("#box-1 .reasons button", text: "Safety"), css("#box-1 .rubber.yes")] {
    expect shows_with_belt(tab, button, size)
    tab.tap(button)
  }

  expect tab.texts(css("#box-1 .imprint, #box-1 .feelings b"))
    == ["YES It’s safer", "Priya", "Otto", "Dot", "Yuki"]
}

// Whether each packed request's pro, con, resource and marks are in view, with nothing laid over
// them.
fn are_requests_legible(tab: BrowserTab, box: Int) -> Bool {
  cells = tab.bounding_boxes(css("#box-{box} .cell"))
  parts =
    tab.bounding_boxes(css("#box-{box} :is(.label b, .sender, .side, .resource, .mark, .put-back)"))
  cells.all(cell => is_inside(cell, tab.bounding_box(css("#box-{box} .tray"))))
    and parts.all(part => parts.count(other => is_covering(other, part)) == 1)
    and tab.bounding_boxes(css("#box-{box} :is(.side, .resource, .mark)"))
      .all(fact => cells.any(cell => is_inside(fact, cell)))
    and not tab.overflows_horizontally(css("#box-{box} :is(.tray, .side, .resource, .mark)"))
}

fn is_covering(over: BoundingBox, under: BoundingBox) -> Bool {
  over.overlaps(BoundingBox {
    x: under.x + 2.0,
    y: under.y + 2.0,
    width: under.width - 4.0,
    height: under.height - 4.0,
  })
}

// Fills and stamps each box in turn, and asks `holds` about it before each tap.
fn clear_bench(tab: BrowserTab, holds: fn(Int) -> Bool) {
  for box in 1..=3 {
    for button in [
      "Pack into box {box}",
      css("#box-{box} .reasons button", text: "Money"),
      css("#box-{box} .rubber.yes"),
    ] {
      expect holds(box)
      tab.tap(button)
    }
  }
}

const controls =
  ".factory .hurry, .tools button, .box :is(.pack, .reasons button, .rubber, .appellants)"

test "whatever is in the boxes, all of their buttons and requests are in sight with the belt" {
  set_time_limit(120s)
  size = each((360, 640), (844, 390))
  game = busy_friday(each(1..=8))
  tab = at_work(saved: saved_in_play(game), pace: :gentle, touch_screen: size, is_still: true)
  needing = game.day.requests[1..10].count(request => request.needs is not none)
  expect tab.texts(css(".cell .side")).size == 18
    and tab.texts(css(".cell .resource")).size == needing
  clear_bench(
    tab,
    box => shows_with_belt(tab, css(controls), size) and are_requests_legible(tab, box),
  )
}

test "the boxes' buttons are in sight with the belt on other phones, and on a tablet" {
  set_time_limit(120s)
  size = each((320, 568), (390, 844), (430, 932), (667, 375), (932, 430), (768, 1024))
  game = each(busy_friday(1), busy_thursday(1))
  tab = at_work(saved: saved_in_play(game), pace: :gentle, touch_screen: size, is_still: true)
  clear_bench(tab, _ => shows_with_belt(tab, css(controls), size))
}

// Whether a box's warnings are whole, and lie over none of its buttons or requests, nor each other.
fn are_warnings_legible(tab: BrowserTab, box: Int) -> Bool {
  parts =
    tab.bounding_boxes(css("#box-{box} :is(.pack, .tray, .reasons, .rubber, .clash, .appellants)"))
  parts.all(part => parts.count(other => is_covering(other, part)) == 1)
    and parts.all(part => is_inside(part, tab.bounding_box(css("#box-{box}"))))
}

test "a box of three appeals and one new request fits, with who would appeal" {
  set_time_limit(120s)
  size = each((360, 640), (844, 390))
  tab = at_work(touch_screen: size)
  refuse_three(tab)
  tab.tap("On to Tuesday")

  // The page drops a quick second tap in one place.
  wait(1s)
  tab.tap("Start the belt")
  wait(7s)
  for name in ["Otto", "Yuki", "Inés", "Priya"] { pack_by_touch(tab, name, 1) }
  wait(1s)
  buttons = tab.bounding_boxes(css("#box-1 .reasons button"))

  for (reason, who) in [("Taste", "Nobody"), ("Safety", "Priya")] {
    tab.tap(css("#box-1 .reasons button", text: reason))
    expect tab.texts(css(".appellants")) == ["{who} would appeal a NO"]
    expect tab.texts(css("#box-1 .mark")) == ["Appeal", "−2", "Appeal", "−2", "Appeal"]
    expect shows_with_belt(tab, css(controls), size)
    expect are_requests_legible(tab, 1) and are_warnings_legible(tab, 1)
    expect tab.bounding_boxes(css("#box-1 .reasons button")) == buttons
  }
}

test "on a day of appeals and changed worths, every box's marks and warnings are in sight" {
  set_time_limit(120s)
  size = each((360, 640), (844, 390))
  game = busy_thursday(each(1, 7, 35, 41, 42, 54, 57, 71))
  tab = at_work(saved: saved_in_play(game), pace: :gentle, touch_screen: size, is_still: true)
  expect tab.count(css(".cell .mark")) > 0

  // Each box has three requests when its reason is picked, and then gets a fourth.
  for box in 1..=3 { tab.tap(css("#box-{box} .reasons button", text: "Safety")) }
  clear_bench(
    tab,
    box => tab.is_visible(css("#box-{box} .appellants"))
      and shows_with_belt(tab, css(controls), size)
      and are_requests_legible(tab, box)
      and are_warnings_legible(tab, box),
  )
}
