// A second tap on the spot where a button has just been.
import random
import test_tabs { BoundingBox, BrowserTab, css, wait }
import ./support/opening { at_work, open_game, saved_after }
import ./support/playing { is_at_memo_of, read_newsletter }
import ./support/screen { press_at }

with test_tabs

// Scrolls to the end of the newsletter, and gives the place of its button.
fn read_to_the_end(tab: BrowserTab) -> BoundingBox {
  wait(1s)
  tab.scroll_by(css(".newsletter footer button"), 0.0, 10_000.0)
  wait(1s)
  tab.bounding_box(css(".newsletter footer button"))
}

test "a second tap on Face the board leaves the verdict, and a later one starts the next week" {
  set_time_limit(120s)
  tab = open_game(saved: saved_after(1), touch_screen: (390, 715))
  button = read_to_the_end(tab)
  press_at(tab, button.x + 40.0, button.y + button.height / 2.0)
  wait(500ms)
  press_at(tab, button.x + 40.0, button.y + button.height / 2.0)
  expect tab.texts(css(".verdict, .figures dd")).starts_with(["Dismissed", "−18 of 44", "−71"])

  wait(2s)
  tab.tap("Start week 2")
  expect is_at_memo_of(tab, 2)
  expect tab.is_visible("By Friday, make 53 crates and keep morale at 0 or better.")
}

test "a second tap on On to Tuesday leaves the memo, and starts no belt" {
  set_time_limit(120s)
  tab = at_work(touch_screen: (390, 844))
  read_newsletter(tab)
  button = read_to_the_end(tab)
  press_at(tab, button.x + button.width / 2.0, button.y + button.height - 3.0)
  wait(500ms)
  press_at(tab, button.x + button.width / 2.0, button.y + button.height - 3.0)
  expect tab.texts(css("[aria-current=date]")) == ["Tue"] and tab.count(css(".bench")) == 0
  expect tab.is_visible("Start the belt")
}

// Which screen this is, and what has been saved. Starting a week or a belt changes both.
fn progress(tab: BrowserTab) -> (List<Text>, Text?) {
  (tab.texts(css(".letterhead, [aria-current=date]")), tab.stored(:local, "week"))
}

fn point_in(area: BoundingBox, edit rng: random.Rng) -> (F64, F64) {
  across = 0.1 + 0.8 * rng.float()
  down = 0.1 + 0.8 * rng.float()
  (area.x + across * area.width, area.y + down * area.height)
}

fn shared_part(one: BoundingBox, other: BoundingBox) -> BoundingBox {
  (x, y) = (max(one.x, other.x), max(one.y, other.y))
  right = min(one.x + one.width, other.x + other.width)
  bottom = min(one.y + one.height, other.y + other.height)
  BoundingBox { x, y, width: right - x, height: bottom - y }
}

test "no button that comes up under a finger starts a week or a belt within a second" {
  set_time_limit(240s)
  (width, height) = each((360, 700), (375, 667), (390, 715), (414, 896), (768, 900), (1280, 500))
  var rng = random.new(width)
  var slips = 0
  for days_played in [rng.below(4) + 1, 5, rng.below(4) + 1, 5, 5] {
    tab = open_game(saved: saved_after(1, days: days_played), touch_screen: (width, height))
    spot = read_to_the_end(tab)
    is_mouse = rng.chance(0.5)
    (x, y) = point_in(spot, edit rng)
    press_at(tab, x, y, is_mouse: is_mouse)
    before = progress(tab)

    // The second press may land anywhere on the spot, and may not end until after the second.
    wait(Duration.from_ms(400 + rng.below(580)))
    var beneath = tab.bounding_boxes(css("button")).filter(button => button.overlaps(spot))
    rng.shuffle(edit beneath)
    (next_x, next_y) = point_in(shared_part(spot, beneath.first() else continue), edit rng)
    press_at(tab, next_x, next_y, is_mouse: is_mouse, held: Duration.from_ms(rng.below(400)))
    expect progress(tab) == before
    slips += 1
  }

  expect slips > 0
}

test "nor does a second tap where the handbook was closed" {
  set_time_limit(120s)
  tab = open_game(saved: saved_after(1), touch_screen: (1080, 1920))
  wait(1s)
  tab.tap("Face the board")
  wait(2s)
  before = progress(tab)
  button = tab.bounding_box(each("Start week 2", "Try this week again"))
  tab.tap("Rules")
  for _ in 0..2 {
    wait(600ms)
    press_at(tab, button.x + 20.0, button.y + 5.0)
    expect tab.count(css(".handbook")) == 0 and progress(tab) == before
  }
}

test "a press works at once on another spot or by a key, and on the same spot after a second" {
  set_time_limit(120s)
  way = each("elsewhere", "key", "later")
  height = if way == "elsewhere" { 844 } else { 715 }
  tab = open_game(saved: saved_after(1), touch_screen: (390, height))
  spot = read_to_the_end(tab)
  press_at(tab, spot.x + 40.0, spot.y + 20.0)
  match way {
    "elsewhere" => tab.tap("Start week 2")
    "key" => {
      wait(600ms)
      press_at(tab, spot.x + 40.0, spot.y + 20.0)
      tab.press_in("Start week 2", "enter")
    }
    else => {
      wait(600ms)
      press_at(tab, spot.x + 40.0, spot.y + 20.0)
      wait(450ms)
      press_at(tab, spot.x + 40.0, spot.y + 20.0)
    }
  }

  expect is_at_memo_of(tab, 2)
}
