// What the handbook says, and starting the week over from it.
import test_tabs { css, wait }
import ../support/opening { at_work, open_game }
import ../support/playing { on_belt, pack, play_monday, skip_to }

with test_tabs

test "the handbook's figures are the ones that the game uses" {
  tab = open_game()
  tab.click("Rules")
  expect tab.texts(css(".tariff .change"))
    == ["+1", "−1", "+2", "−1", "−2", "−2", "+1", "−1", "−2", "−2", "−4", "−2"]
  expect tab.texts(css(".tariff li > span")) == [
    "A yes",
    "A no",
    "Good reason: yes for their pro, or no for their con",
    "Irrelevant reason: neither their pro nor their con",
    "Backwards reason: yes for their con, or no for their pro",
    "Offended: a chore or a grand plan, boxed with a whim",
    "Inspired: boxed with a grand plan, and not offended",
    "Falling off the belt",
    "Being in a clash",
    "An irrelevant reason, on appeal",
    "A backwards reason, on appeal",
    "An appeal falling off. It always goes ahead",
  ]
  expect tab.has_text(css(".handbook"), "each costs 2 crates more")
  expect tab.has_text(css(".handbook"), "for any reason but its con, comes back next day")
  expect tab.has_text(css(".handbook"), "2 crates more, and someone who was offended, 2 fewer")
  expect tab.has_text(css(".handbook"), "starts a day at −3 or lower")
}

test "the week can be started over, but only after a question" {
  set_time_limit(120s)
  tab = at_work()
  play_monday(tab)
  tab.click("Rules")
  tab.click("Start the week over")
  tab.click("Cancel")
  expect tab.texts(css(".standing b")) == ["16", "0"]

  tab.click("Start the week over")
  tab.click("Start over")
  expect tab.count(css("dialog")) == 0 and tab.is_visible("Start the belt")
  tab.reload()
  expect tab.texts(css(".standing b")) == ["0", "0"] and tab.is_visible("Start the belt")
}

test "starting over in the middle of a longer day leaves nothing of it behind" {
  set_time_limit(120s)
  tab = at_work()
  skip_to(tab, "Tuesday")
  wait(35s)
  pack(tab, "Lola", 1)
  tab.click("Pause")
  tab.click("Start the week over")
  tab.click("Start over")
  wait(30s)
  expect on_belt(tab) == ["Priya", "Otto", "Dot"] and tab.count(css(".fallen")) == 0
  tab.click("Start the belt")
  expect tab.count(css(".gap")) == 12
}
