// What a reload brings back in one tab. Saves that can't be used are in odd_saves.tests, and
// several tabs are in windows.tests.
import random
import test_tabs { css, role, wait }
import ./support/drawn_moves { decided, draw_move, make }
import ./support/opening { at_work, open_game }
import ./support/playing { on_belt, pack, play_monday, senders_in, stamp }

with test_tabs

test "a reload before the belt starts goes back to the latest newsletter" {
  set_time_limit(120s)
  tab = at_work()
  play_monday(tab)
  paper = tab.texts(css(".newsletter"))
  tab.click("On to Tuesday")
  tab.click("Gentle")

  tab.reload()
  expect tab.texts(css(".newsletter")) == paper and tab.texts(css(".standing b")) == ["16", "0"]
  tab.click("On to Tuesday")
  expect on_belt(tab) == ["Dot", "Priya", "Cedric"]
  expect tab.texts(css(".paces [aria-pressed=true]")) == ["Gentle"]
}

test "a reload takes back no stamp, and the belt waits where it was" {
  tab = at_work()
  pack(tab, "Otto", 1)
  pack(tab, "Dot", 2)
  stamp(tab, 1, "no", "Safety")
  wait(15s)

  tab.reload()
  wait(1m)
  tab.click("Back to work")
  expect tab.texts(css("#box-1 .imprint, #box-1 .feelings b")) == ["NO It isn’t safe", "Otto"]
  expect senders_in(tab, 2) == ["Dot"] and tab.count(css(".fallen")) == 1
  expect on_belt(tab) == ["Yuki", "Greta", "Inés"]
}

test "a day that's over is kept, even if its newsletter hasn't been opened" {
  set_time_limit(120s)
  tab = at_work()
  pack(tab, "Priya", 1)
  stamp(tab, 1, "no", "Tradition")
  wait(80s)

  tab.reload()
  tab.click("Read the newsletter")
  expect tab.texts(css(".imprint")) == ["NO It’s just not done"]
}

test "the game goes on while storage is full, and is saved once there's room" {
  tab = at_work()
  tab.set_storage_full(true)
  pack(tab, "Priya", 1)
  pack(tab, "Otto", 1)
  wait(8s)
  expect senders_in(tab, 1) == ["Priya", "Otto is inspired"] and not tab.is_visible("Back to work")
  expect tab.has_text(role(:alert), "couldn't be saved")

  tab.set_storage_full(false)
  pack(tab, "Dot", 2)
  tab.reload()
  expect senders_in(tab, 1) == ["Priya", "Otto is inspired"] and senders_in(tab, 2) == ["Dot"]
}

test "the sound stays off once it's been turned off, and the game goes on without it" {
  tab = open_game()
  expect tab.attribute("Sound", "aria-pressed") == "true"
  tab.click("Sound")
  tab.reload()
  tab.click("Start the belt")
  pack(tab, "Otto", 1)
  expect tab.attribute("Sound", "aria-pressed") == "false" and senders_in(tab, 1) == ["Otto"]
}

test "whatever has been decided is still there after a reload" {
  set_time_limit(480s)
  var rng = random.new(each(1..=6))
  tab = open_game(pace: :frantic)
  for _ in 0..20 {
    make(tab, draw_move(edit rng))
    if rng.chance(0.3) { continue }
    before = decided(tab)
    tab.reload()
    expect decided(tab) == before
  }
}
