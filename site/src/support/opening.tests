// How a page test opens the game. A test names just the things that matter to it.
import json
import test_tabs { BrowserTab, open_blank_tab }
import ../rules/managers
import ../rules/play { Play }
import ../rules/save { SavedWeek }
import ../rules/week { Pace, Week }

// Opens the game in a new tab, which shares its storage with the browser's other tabs.
// - `saved` and `pace` are stored before the page loads.
// - `touch_screen` is a width and a height. Without it there's a mouse, and a window of 1280×800.
// - `is_still` stops the animations that never end, for a test that measures where things are.
pub fn open_game(
  address: Str = "/",
  saved: Str? = none,
  pace: Pace? = none,
  touch_screen: (Int, Int)? = none,
  is_still: Bool = false,
  browser: Str = "tab",
) -> BrowserTab {
  tab = open_blank_tab(browser: browser)
  if saved is not none { tab.store(:local, "week", saved) }
  if pace is some(choice) { tab.store(:local, "settings", settings_with(choice)) }
  if touch_screen is some((width, height)) {
    tab.add_touch_screen()
    tab.resize(width, height)
  }

  if is_still { tab.set_reduced_motion(true) }

  // Fewer frames make a long wait quicker. Under four a second, the belt would lose time.
  tab.set_frame_rate(5)
  tab.visit(address)
  tab
}

// The same, with the belt set going: Monday's, or else that of a day which was `saved` in play.
pub fn at_work(
  saved: Str? = none,
  pace: Pace? = none,
  touch_screen: (Int, Int)? = none,
  is_still: Bool = false,
) -> BrowserTab {
  tab = open_game(saved: saved, pace: pace, touch_screen: touch_screen, is_still: is_still)
  button = if saved is none { "Start the belt" } else { "Back to work" }
  if touch_screen is none { tab.click(button) } else { tab.tap(button) }
  tab
}

// The board's verdict on a week that was `saved` on Friday evening.
pub fn at_verdict(saved: Str) -> BrowserTab {
  tab = open_game(saved: saved)
  tab.click("Face the board")
  tab
}

pub fn settings_with(pace: Pace) -> Text { "\{\"pace\":\"{pace.name}\"}" }

pub fn saved_in_play(game: Play) -> Text { json.encode(SavedWeek.of(game)) }

pub fn saved_at_newsletter(week: Week) -> Text { saved_in_play(Play(week)) }

// The save at a week's newsletter, after this many days on which every request fell.
pub fn saved_after(number: Int, days: Int = 5) -> Text {
  var week = Week(number)
  for _ in 0..days { managers.play_day(edit week, []) }
  saved_at_newsletter(week)
}
