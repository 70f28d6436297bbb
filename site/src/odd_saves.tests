// Saves that are damaged, out of date or at the limits: how much comes back, and the apology.
import json
import random
import test_tabs { css, role }
import ./rules/save { SavedDay, SavedWeek }
import ./rules/shift { Shift }
import ./support/opening { at_work, open_game, saved_after }
import ./support/playing { click_if_there, is_at_memo_of, on_belt, play_monday }

with test_tabs

test "a save that's damaged, or that breaks the rules, isn't played" {
  five_in_a_box = `{"boxed":0},`.repeat(5)
  tab = open_game(
    saved: each(
      "not JSON",
      `{"shifts":[{"places":["floor"],"stamps":[null,null,null],"travel":99000}]}`,
      `{"shifts":[{"places":[`
        + five_in_a_box
        + `"floor","floor"],"stamps":[{"answer":"yes","reason":"money"},null,null],"travel":99000}]}`,
    )
  )
  for _ in 0..2 {
    expect tab.is_visible("Start the belt") and on_belt(tab) == ["Priya", "Otto", "Dot"]
    tab.reload()
  }
}

// A belt that hasn't moved can't have dropped anything.
test "one broken day costs the whole save and its week's number, but the save isn't erased" {
  sound = saved_after(7)
  tuesday = json.decode<SavedWeek>(sound).shifts[1]
  broken = sound.replace(`"travel":` + "{tuesday.travel}", `"travel":0`)

  tab = open_game(saved: broken)
  expect is_at_memo_of(tab, 1) and tab.count(css(".apology")) == 1 and tab.address() == "/?week=1"
  expect tab.stored(:local, "week") == broken
}

test "stamps that were given to other requests aren't put on today's" {
  set_time_limit(120s)
  tab = at_work()
  play_monday(tab)
  saved = tab.stored(:local, "week") else panic("nothing was saved")
  tab.store(:local, "week", saved.replace("the pipe repair", "the moat"))
  tab.reload()
  expect tab.is_visible("Start the belt") and tab.texts(css(".standing b")) == ["0", "0"]
  expect tab.texts(css(".apology"))
    == ["Sorry: your saved game couldn’t be used from this day on, so it’s played again from here."]
}

test "a save that holds no requests opens at its week's Monday, with an apology if it had a day" {
  monday = `{"places":[{"boxed":0},"floor","floor","floor","floor","floor","floor"],`
    + `"stamps":[{"answer":"yes","reason":"money"},null,null],"travel":11000}`
  (saved, apologies) = each((`{"number":7,"shifts":[` + monday + "]}", 1), (`{"number":7}`, 0))
  tab = open_game(saved: saved)
  expect tab.texts(css(".letterhead")) == ["Pemberton’s Chocolates · Memo · Week 7"]
  expect tab.texts(css("[aria-current=date], .standing")) == ["Mon", "Crates 0 of 51", "Morale 0"]
  expect tab.count(css(".apology")) == apologies
}

// A save from the middle of Wednesday.
fn midweek() -> SavedWeek {
  whole = json.decode<SavedWeek>(saved_after(1))
  requests = whole.requests else panic("a new save has its requests")
  SavedWeek {
    shifts: whole.shifts[..2],
    requests: requests[..2],
    today: SavedDay { requests: requests[2], shift: Shift(11) },
  }
}

// The one damage that can't be noticed is to the key "today", since a sound save may have none.
test "if a save is spoiled, the player gets all of it back or is told before it's replaced" {
  set_time_limit(120s)
  sound = json.encode(midweek())
  var rng = random.new(each(1..=30))
  at = sound.bytes[..rng.below(sound.size)].find_last('"') else 0
  spoiled = sound[..at] + (if rng.chance(0.5) { `"x` } else { `x"` }) + sound[at + 1..]

  tab = open_game(saved: spoiled)
  click_if_there(tab, css(".newsletter footer button"))
  has_it_all = tab.texts(css("[aria-current=date]")) == ["Wed"] and tab.count(css(".bench")) == 1
  expect tab.count(css(".apology")) == if has_it_all { 0 } else { 1 }
  expect tab.stored(:local, "week") == spoiled
}

test "there's no apology on a first visit, or for a save that's sound" {
  expect open_game().count(css(".apology")) == 0
  tab = open_game(saved: json.encode(SavedWeek { ..midweek(), today: none }))
  tab.click("On to Wednesday")
  expect tab.is_visible("Start the belt") and tab.count(css(".apology")) == 0
}

// These are the only numbers in a save that nothing bounds.
test "a save with any week number, and a belt that has gone any distance, can be played out" {
  number = each(Int.min_value(), -1, 0, Int.max_value())
  whole = json.decode<SavedWeek>(saved_after(number))
  requests = whole.requests else panic("a new save has its requests")
  friday = SavedWeek {
    number,
    shifts: whole.shifts[..4],
    requests: requests[..4],
    today: SavedDay { requests: requests[4], shift: whole.shifts[4] },
  }

  travel = each(18_000, Int.max_value())
  tab = open_game(saved: json.encode(friday).replace("{whole.shifts[4].travel}", "{travel}"))
  for key in ["h", "1", "left", "right"] { tab.press(key) }
  for button in ["Read the newsletter", "Face the board", "Try this week again"] {
    tab.click(button)
  }

  expect tab.has_text(css(".letterhead"), "Week {number}")
}

test "settings that can't be read go back to the usual ones, and cost the week nothing" {
  tab = open_game(saved: saved_after(7))
  tab.store(:local, "settings", "not JSON", is_heard: false)
  tab.visit("/")
  expect tab.is_visible("Friday evening, week 7")
  expect tab.count(css(".apology")) == 0 and tab.count(role(:alert)) == 0
  expect tab.attribute("Sound", "aria-pressed") == "true"
  tab.click("Rules")
  expect tab.texts(css(".paces [aria-pressed=true]")) == ["Brisk"]
}
