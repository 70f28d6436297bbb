import json
import test_tabs { BrowserTab, css, role, wait }
import ./rules/save { SavedWeek }
import ./support/opening { at_work, open_game, saved_after }
import ./support/playing { on_belt, pack, play_monday, senders_in, skip_to, stamp }

with test_tabs

test "a reload before the belt starts goes back to the latest newsletter" {
  tab = at_work()
  play_monday(tab)
  paper = tab.texts(css(".newsletter"))
  tab.click("On to Tuesday")
  tab.click("Gentle")

  tab.reload()
  expect tab.texts(css(".newsletter")) == paper and tab.texts(css(".standing b")) == ["16", "0"]
  tab.click("On to Tuesday")
  expect on_belt(tab) == ["Dot", "Priya", "Cedric"]
  expect tab.texts(css(".paces [aria-pressed=true]")) == ["Gentle"]
}

test "a reload takes back no stamp, and the belt waits where it was" {
  tab = at_work()
  pack(tab, "Otto", 1)
  pack(tab, "Dot", 2)
  stamp(tab, 1, "no", "Safety")
  wait(15s)

  tab.reload()
  wait(1m)
  tab.click("Back to work")
  expect tab.texts(css("#box-1 .imprint, #box-1 .feelings b")) == ["NO It isn’t safe", "Otto"]
  expect senders_in(tab, 2) == ["Dot"] and tab.count(css(".fallen")) == 1
  expect on_belt(tab) == ["Yuki", "Greta", "Inés"]
}

test "a day that's over is kept, even if its newsletter hasn't been opened" {
  tab = at_work()
  pack(tab, "Priya", 1)
  stamp(tab, 1, "no", "Tradition")
  wait(80s)

  tab.reload()
  tab.click("Read the newsletter")
  expect tab.texts(css(".imprint")) == ["NO It’s just not done"]
}

fn is_saved_as_judged(tab: BrowserTab) -> Bool {
  json.decode<SavedWeek>(tab.stored(:local, "week") else panic("nothing was saved")).is_judged
}

test "the save says whether the verdict has been seen, and a second tab doesn't disturb it" {
  (tab, other) = (open_game(saved: saved_after(1)), open_game())
  expect not is_saved_as_judged(tab)
  for facing in [tab, other] { facing.click("Face the board") }
  expect is_saved_as_judged(tab) and tab.is_visible("Dismissed") and other.is_visible("Dismissed")

  tab.reload()
  expect tab.is_visible("Friday evening, week 1") and is_saved_as_judged(tab)
  other.click("Try this week again")
  expect not is_saved_as_judged(tab)
}

test "a save that's damaged, or that breaks the rules, isn't played" {
  five_in_a_box = `{"boxed":0},`.repeat(5)
  tab = open_game(
    saved: each(
      "not JSON",
      `{"shifts":[{"places":["floor"],"stamps":[null,null,null],"travel":99000}]}`,
      `{"shifts":[{"places":[`
        + five_in_a_box
        + `"floor","floor"],"stamps":[{"answer":"yes","reason":"money"},null,null],"travel":99000}]}`,
    )
  )
  for _ in 0..2 {
    expect tab.is_visible("Start the belt") and on_belt(tab) == ["Priya", "Otto", "Dot"]
    tab.reload()
  }
}

test "stamps that were given to other requests aren't put on today's" {
  tab = at_work()
  play_monday(tab)
  saved = tab.stored(:local, "week") else panic("nothing was saved")
  tab.store(:local, "week", saved.replace("the pipe repair", "the moat"))
  tab.reload()
  expect tab.is_visible("Start the belt") and tab.texts(css(".standing b")) == ["0", "0"]
  expect tab.texts(css(".apology"))
    == ["Sorry: your saved game couldn’t be used from this day on, so it’s played again from here."]
}

test "a save that holds no requests opens at its week's Monday, with an apology if it had a day" {
  monday = `{"places":[{"boxed":0},"floor","floor","floor","floor","floor","floor"],`
    + `"stamps":[{"answer":"yes","reason":"money"},null,null],"travel":11000}`
  (saved, apologies) = each((`{"number":7,"shifts":[` + monday + "]}", 1), (`{"number":7}`, 0))
  tab = open_game(saved: saved)
  expect tab.texts(css(".letterhead")) == ["Pemberton’s Chocolates · Memo · Week 7"]
  expect tab.texts(css("[aria-current=date], .standing")) == ["Mon", "Crates 0 of 51", "Morale 0"]
  expect tab.count(css(".apology")) == apologies
}

test "with two tabs in sight, the belt runs only in the one that's being played" {
  first = at_work()
  second = open_game()
  second.click("Back to work")
  second.press("1")
  wait(22s)
  expect first.is_visible("Back to work") and not second.is_visible("Back to work")
  for tab in [first, second] {
    expect senders_in(tab, 1) == ["Priya"] and tab.count(css(".fallen")) == 1
  }
}

test "going back to work in one window pauses the other at once, and opening one doesn't" {
  set_time_limit(120s)
  first = at_work()
  wait(2s)
  second = open_game()
  paused = [first, second].map(tab => tab.is_visible("Back to work"))
  expect paused == [false, true]

  second.click("Back to work")
  expect first.is_visible("Back to work")
  wait(5s)
  expect not second.is_visible("Back to work") and second.count(css(".cell")) == 0
  second.click("Pause")
  wait(30s)
  expect first.count(css(".fallen")) == 0 and second.count(css(".fallen")) == 0

  for tab in [second, first] { tab.click("Back to work") }
  wait(5s)
  expect second.is_visible("Back to work") and not first.is_visible("Back to work")
}

test "the game goes on while storage is full, and is saved once there's room" {
  tab = at_work()
  tab.set_storage_full(true)
  pack(tab, "Priya", 1)
  pack(tab, "Otto", 1)
  wait(8s)
  expect senders_in(tab, 1) == ["Priya", "Otto is inspired"] and not tab.is_visible("Back to work")
  expect tab.has_text(role(:alert), "couldn't be saved")

  tab.set_storage_full(false)
  pack(tab, "Dot", 2)
  tab.reload()
  expect senders_in(tab, 1) == ["Priya", "Otto is inspired"] and senders_in(tab, 2) == ["Dot"]
}

test "a tab in the middle of a long day can be taken to the middle of a short one" {
  set_time_limit(120s)
  tab = at_work()
  monday = tab.stored(:local, "week")
  skip_to(tab, "Tuesday")
  wait(35s)
  pack(tab, "Lola", 1)
  tab.store(:local, "week", monday)
  tab.click("Back to work")
  expect on_belt(tab) == ["Priya", "Otto", "Dot"] and tab.count(css(".cell, .fallen")) == 0
}

test "a tab that was left open goes on from what has been played in another" {
  set_time_limit(120s)
  left_open = at_work()
  left_open.hide()
  other = open_game()
  other.click("Back to work")
  play_monday(other)
  other.close()

  left_open.show()
  wait(20s)
  expect left_open.texts(css(".standing b")) == ["16", "0"]
  left_open.reload()
  expect left_open.texts(css(".standing b")) == ["16", "0"]
}

test "a tab that slept through another's save doesn't write over it" {
  tab = at_work()
  later = saved_after(9)
  tab.store(:local, "week", later, is_heard: false)
  match each("pack", "wait", "start over") {
    "pack" => tab.press("1")
    "wait" => wait(8s)
    else => for button in ["Pause", "Start the week over", "Start over"] { tab.click(button) }
  }

  expect tab.stored(:local, "week") == later and tab.is_visible("Friday evening, week 9")
}

test "the week can be started over, but only after a question" {
  set_time_limit(120s)
  tab = at_work()
  play_monday(tab)
  tab.click("Rules")
  tab.click("Start the week over")
  tab.click("Cancel")
  expect tab.texts(css(".standing b")) == ["16", "0"]

  tab.click("Start the week over")
  tab.click("Start over")
  expect tab.count(css("dialog")) == 0 and tab.is_visible("Start the belt")
  tab.reload()
  expect tab.texts(css(".standing b")) == ["0", "0"] and tab.is_visible("Start the belt")
}

test "the sound stays off once it's been turned off, and the game goes on without it" {
  tab = open_game()
  expect tab.attribute("Sound", "aria-pressed") == "true"
  tab.click("Sound")
  tab.reload()
  tab.click("Start the belt")
  pack(tab, "Otto", 1)
  expect tab.attribute("Sound", "aria-pressed") == "false" and senders_in(tab, 1) == ["Otto"]
}

test "starting over in the middle of a longer day leaves nothing of it behind" {
  set_time_limit(120s)
  tab = at_work()
  skip_to(tab, "Tuesday")
  wait(35s)
  pack(tab, "Lola", 1)
  tab.click("Pause")
  tab.click("Start the week over")
  tab.click("Start over")
  wait(30s)
  expect on_belt(tab) == ["Priya", "Otto", "Dot"] and tab.count(css(".fallen")) == 0
  tab.click("Start the belt")
  expect tab.count(css(".gap")) == 12
}
