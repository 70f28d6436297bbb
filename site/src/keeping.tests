// Drawn games, in which nothing that the player has decided may be lost.
import json
import random
import test_tabs { BrowserTab, css, wait }
import ./rules/managers
import ./rules/save { SavedDay, SavedWeek }
import ./rules/shift { BoxId, Shift }
import ./rules/stamp { Answer }
import ./support/opening { open_game }
import ./support/playing { marked_on_belt }

with test_tabs

type Move = pack(BoxId) | put_back(BoxId) | stamp(BoxId, Answer) | dawdle | finish_day | start_over

// A game takes seconds to play, so a few seeds stand in for a test's usual hundreds of inputs.
fn draw_move(edit rng: random.Rng) -> Move {
  box = BoxId(rng.below(3))
  match rng.below(16) {
    0..=4 => :pack(box)
    5..=7 => :put_back(box)
    8..=10 => :stamp(box, Answer.all[rng.below(2)])
    11 | 12 => :dawdle
    13 | 14 => :finish_day
    else => :start_over
  }
}

// Presses whatever stands between the player and the belt.
fn go_to_work(tab: BrowserTab) {
  for button in ["Back to work", "Read the newsletter"] { click_if_there(tab, button) }
  click_if_there(tab, css(".newsletter footer button"))
  for button in ["Start week 2", "Start the belt"] { click_if_there(tab, button) }
}

fn click_if_there(tab: BrowserTab, target: Str) {
  if tab.is_visible(target) { tab.click(target) }
}

fn stamp_if_packed(tab: BrowserTab, box: BoxId, answer: Answer) {
  if tab.count(css("#box-{box + 1} .cell")) > 0 {
    playing.stamp(tab, box + 1, answer.name, "Money")
  }
}

fn make(tab: BrowserTab, move: Move) {
  go_to_work(tab)
  match move {
    :pack(box) => tab.press("{box + 1}")
    :put_back(box) => click_if_there(tab, css("#box-{box + 1} .cell:first-child .put-back"))
    :stamp(box, answer) => stamp_if_packed(tab, box, answer)
    :dawdle => wait(9s)
    :finish_day => {
      for box in 0..3 { stamp_if_packed(tab, box, :yes) }

      // That's long enough for a Tuesday that appeals have brought to fourteen requests.
      wait(56s)
      tab.click("Read the newsletter")
    }
    :start_over => {
      tab.press("p")
      tab.click("Start the week over")
      tab.click("Start over")
    }
  }
}

// The week's standing, what's in each box and on the floor, and the appeals and worths in sight.
fn decided(tab: BrowserTab) -> List<Text> {
  tab.texts(css(".standing b, .numeral, .cell b, .lid .imprint, .feelings b"))
    + tab.texts(css(".cell .mark, .tomorrow"))
    + [marked_on_belt(tab), "{tab.count(css(".fallen"))} fallen"]
}

test "whatever has been decided is still there after a reload" {
  set_time_limit(480s)
  var rng = random.new(each(1..=6))
  tab = open_game(pace: :frantic)
  for _ in 0..20 {
    make(tab, draw_move(edit rng))
    if rng.chance(0.3) { continue }
    before = decided(tab)
    tab.reload()
    expect decided(tab) == before
  }
}

test "two tabs that take turns play one game, and neither loses what the other decided" {
  set_time_limit(480s)
  var rng = random.new(each(7..=10))
  tabs = [open_game(pace: :frantic), open_game(pace: :frantic)]
  for _ in 0..20 {
    turn = rng.below(2)
    (playing_now, waiting) = (tabs[turn], tabs[1 - turn])

    // Half of the time they're side by side, so that both belts could run.
    if rng.chance(0.5) { waiting.hide() }
    make(playing_now, draw_move(edit rng))
    after_move = decided(playing_now)
    waiting.show()
    expect decided(waiting) == after_move
  }

  tabs[0].reload()
  expect decided(tabs[0]) == decided(tabs[1])
}

// A save from the middle of Wednesday.
fn midweek() -> SavedWeek {
  whole = SavedWeek.of(managers.play(1, managers.absent))
  requests = whole.requests else panic("a new save has its requests")
  SavedWeek {
    shifts: whole.shifts[..2],
    requests: requests[..2],
    today: SavedDay { requests: requests[2], shift: Shift(11) },
  }
}

// The one damage that can't be noticed is to the key "today", since a sound save may have none.
test "if a save is spoiled, the player gets all of it back or is told before it's replaced" {
  set_time_limit(120s)
  sound = json.encode(midweek())
  var rng = random.new(each(1..=30))
  at = sound.bytes[..rng.below(sound.size)].find_last('"') else 0
  spoiled = sound[..at] + (if rng.chance(0.5) { `"x` } else { `x"` }) + sound[at + 1..]

  tab = open_game(saved: spoiled)
  click_if_there(tab, css(".newsletter footer button"))
  has_it_all = tab.texts(css("[aria-current=date]")) == ["Wed"] and tab.count(css(".bench")) == 1
  expect tab.count(css(".apology")) == if has_it_all { 0 } else { 1 }
  expect tab.stored(:local, "week") == spoiled
}

test "there's no apology on a first visit, or for a save that's sound" {
  expect open_game().count(css(".apology")) == 0
  tab = open_game(saved: json.encode(SavedWeek { ..midweek(), today: none }))
  tab.click("On to Wednesday")
  expect tab.is_visible("Start the belt") and tab.count(css(".apology")) == 0
}

// These are the only numbers in a save that nothing bounds.
test "a save with any week number, and a belt that has gone any distance, can be played out" {
  number = each(Int.min_value(), -1, 0, Int.max_value())
  whole = SavedWeek.of(managers.play(number, managers.absent))
  requests = whole.requests else panic("a new save has its requests")
  friday = SavedWeek {
    number,
    shifts: whole.shifts[..4],
    requests: requests[..4],
    today: SavedDay { requests: requests[4], shift: whole.shifts[4] },
  }

  travel = each(18_000, Int.max_value())
  tab = open_game(saved: json.encode(friday).replace("{whole.shifts[4].travel}", "{travel}"))
  for key in ["h", "1", "left", "right"] { tab.press(key) }
  for button in ["Read the newsletter", "Face the board", "Try this week again"] {
    tab.click(button)
  }

  expect tab.has_text(css(".letterhead"), "Week {number}")
}
