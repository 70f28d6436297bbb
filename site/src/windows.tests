// Several tabs or windows, which play one game and have only one belt running.
import json
import random
import test_tabs { BrowserTab, css, role, wait }
import ./rules/save { SavedWeek }
import ./support/drawn_moves { decided, draw_move, make }
import ./support/opening { at_verdict, at_work, open_game, saved_after }
import ./support/playing {
  enter, is_at_memo_of, on_belt, pack, play_monday, senders_in, skip_to, stamp,
}

with test_tabs

fn is_running(tab: BrowserTab) -> Bool {
  tab.count(css(".hurry:enabled")) == 1 and tab.count(css(".handbook")) == 0
}

test "with two tabs in sight, the belt runs only in the one that's being played" {
  first = at_work()
  second = open_game()
  second.click("Back to work")
  second.press("1")
  wait(22s)
  expect first.is_visible("Back to work") and not second.is_visible("Back to work")
  for tab in [first, second] {
    expect senders_in(tab, 1) == ["Priya"] and tab.count(css(".fallen")) == 1
  }
}

test "going back to work in one window pauses the other at once, and opening one doesn't" {
  set_time_limit(120s)
  first = at_work()
  wait(2s)
  second = open_game()
  paused = [first, second].map(tab => tab.is_visible("Back to work"))
  expect paused == [false, true]

  second.click("Back to work")
  expect first.is_visible("Back to work")
  wait(5s)
  expect not second.is_visible("Back to work") and second.count(css(".cell")) == 0
  second.click("Pause")
  wait(30s)
  expect first.count(css(".fallen")) == 0 and second.count(css(".fallen")) == 0

  for tab in [second, first] { tab.click("Back to work") }
  wait(5s)
  expect second.is_visible("Back to work") and not first.is_visible("Back to work")
}

test "closing a handbook that was opened over the memo takes the belt from another window" {
  set_time_limit(120s)
  first = open_game()
  first.click("Rules")
  second = at_work()
  wait(2s)
  expect is_running(second) and first.is_visible("Back to work")
  first.click("Back to work")
  expect is_running(first) and second.is_visible("Back to work")
}

// Sets the belt going, in any of the ways that this window offers.
fn set_going(tab: BrowserTab, edit rng: random.Rng) {
  if tab.is_visible("Start the belt") {
    tab.click("Start the belt")
  } else if tab.is_visible("Back to work") {
    match rng.below(3) {
      0 => tab.click("Back to work")
      1 => tab.press("p")
      else => tab.press("escape")
    }
  }
}

// Three windows that are all in sight take drawn turns.
test "the only belt that runs is the one that was last set going, even if nothing can be saved" {
  set_time_limit(240s)
  var rng = random.new(each(1..=3))
  tabs = [open_game(pace: :frantic), open_game(pace: :frantic), open_game(pace: :frantic)]
  set_going(tabs[0], edit rng)
  is_storage_full = each(false, true)
  for tab in tabs { tab.set_storage_full(is_storage_full) }

  // There are too few turns for Monday's belt to run out.
  var runner: Int? = 0
  for _ in 0..24 {
    turn = rng.below(3)
    match rng.below(8) {
      0..=3 => {
        set_going(tabs[turn], edit rng)
        runner = turn
      }
      4 => {
        tabs[turn].reload()
        if runner == turn { runner = none }
      }
      5 if runner == turn => {
        tabs[turn].press("p")
        runner = none
      }
      else => wait(2s)
    }

    expect [0, 1, 2].find_where(i => is_running(tabs[i])) == runner and tabs.count(is_running) <= 1
    wait(600ms)
  }
}

test "a tab that was left open goes on from what has been played in another" {
  set_time_limit(120s)
  left_open = at_work()
  left_open.hide()
  other = open_game()
  other.click("Back to work")
  play_monday(other)
  other.close()

  left_open.show()
  wait(20s)
  expect left_open.texts(css(".standing b")) == ["16", "0"]
  left_open.reload()
  expect left_open.texts(css(".standing b")) == ["16", "0"]
}

test "a tab in the middle of a long day can be taken to the middle of a short one" {
  set_time_limit(120s)
  tab = at_work()
  monday = tab.stored(:local, "week")
  skip_to(tab, "Tuesday")
  wait(35s)
  pack(tab, "Lola", 1)
  tab.store(:local, "week", monday)
  tab.click("Back to work")
  expect on_belt(tab) == ["Priya", "Otto", "Dot"] and tab.count(css(".cell, .fallen")) == 0
}

test "Start over applies to the week that another window has chosen since the question" {
  set_time_limit(120s)
  first = at_work()
  for button in ["Pause", "Start the week over"] { first.click(button) }
  second = open_game()
  for button in ["Start the week over", "Start over"] { second.click(button) }
  enter(second, "7")
  second.click("Start the belt")
  second.press("1")
  stamp(second, 1, "yes", "Money")

  first.click("Start over")
  for tab in [first, second] {
    expect is_at_memo_of(tab, 7)
    expect tab.texts(css(".standing")) == ["Crates 0 of 51", "Morale 0"]
  }
}

fn is_saved_as_judged(tab: BrowserTab) -> Bool {
  json.decode<SavedWeek>(tab.stored(:local, "week") else panic("nothing was saved")).is_judged
}

test "the save says whether the verdict has been seen, and a second tab doesn't disturb it" {
  (tab, other) = (open_game(saved: saved_after(1)), open_game())
  expect not is_saved_as_judged(tab)
  for facing in [tab, other] { facing.click("Face the board") }
  expect is_saved_as_judged(tab) and tab.is_visible("Dismissed") and other.is_visible("Dismissed")

  tab.reload()
  expect tab.is_visible("Friday evening, week 1") and is_saved_as_judged(tab)
  other.click("Try this week again")
  expect not is_saved_as_judged(tab)
}

test "a tab that slept through another's save doesn't write over it" {
  tab = at_work()
  later = saved_after(9)
  tab.store(:local, "week", later, is_heard: false)
  match each("pack", "wait", "start over") {
    "pack" => tab.press("1")
    "wait" => wait(8s)
    else => for button in ["Pause", "Start the week over", "Start over"] { tab.click(button) }
  }

  expect tab.stored(:local, "week") == later and tab.is_visible("Friday evening, week 9")
}

test "a tab that slept through another's play can't choose a week over it" {
  set_time_limit(120s)
  playing_now = open_game(browser: "elsewhere")
  playing_now.click("Start the belt")
  if each(false, true) { play_monday(playing_now) }
  played = playing_now.stored(:local, "week")
  playing_now.close()

  asleep = if each(false, true) { at_verdict(saved_after(1)) } else { open_game() }
  asleep.store(:local, "week", played, is_heard: false)
  enter(asleep, "7")
  expect asleep.stored(:local, "week") == played and asleep.count(role(:field)) == 0
}

test "two tabs that take turns play one game, and neither loses what the other decided" {
  set_time_limit(480s)
  var rng = random.new(each(7..=10))
  tabs = [open_game(pace: :frantic), open_game(pace: :frantic)]
  for _ in 0..20 {
    turn = rng.below(2)
    (playing_now, waiting) = (tabs[turn], tabs[1 - turn])

    // Half of the time they're side by side, so that both belts could run.
    if rng.chance(0.5) { waiting.hide() }
    make(playing_now, draw_move(edit rng))
    after_move = decided(playing_now)
    waiting.show()
    expect decided(waiting) == after_move
  }

  tabs[0].reload()
  expect decided(tabs[0]) == decided(tabs[1])
}
