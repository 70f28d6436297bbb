// Saves of week 1, just as the game wrote them before it had appeals and spirits.
import test_tabs { css }
import ./support/opening { open_game }
import ./support/playing { on_belt }

with test_tabs

// Monday went as in `play_monday`, and all of Tuesday fell.
const dot_refused: Str = embed "before_appeals/dot_refused.json"

// Monday had only that day's box 1, and Tuesday is being worked, with one box stamped.
const otto_inspired: Str = embed "before_appeals/otto_inspired.json"

const all_fallen: Str = embed "before_appeals/all_fallen.json"

test "an old day that would now have an appeal is played again, with an apology" {
  tab = open_game(saved: dot_refused)
  expect tab.is_visible("Monday evening, week 1") and tab.texts(css(".standing b")) == ["16", "0"]
  tab.click("On to Tuesday")
  expect tab.count(css(".apology")) == 1 and on_belt(tab) == ["Dot", "Priya", "Cedric"]
  expect tab.texts(css(".rider .ask"))[0] == "Race the milkman, like my dad did"
  expect tab.has_text(css(".appeals"), "Dot (the milk race)")
}

test "so is one that has the same requests, if a worth has changed" {
  tab = open_game(saved: otto_inspired)
  expect tab.is_visible("Monday evening, week 1")
  tab.click("On to Tuesday")
  expect tab.count(css(".apology")) == 1 and on_belt(tab) == ["Priya", "Cedric", "Nigel"]
  expect tab.count(css(".appeals")) == 0
  tab.click("Start the belt")
  expect tab.count(css(".gap")) == 12
}

test "old days that leave nothing for the next come back with their figures, and no apology" {
  tab = open_game(saved: all_fallen)
  expect tab.is_visible("Tuesday evening, week 1")
  expect tab.texts(css(".standing b, .totals dd")) == ["14", "−16", "+4", "−9"]
  tab.click("On to Wednesday")
  expect tab.is_visible("Start the belt") and tab.count(css(".apology")) == 0
}
