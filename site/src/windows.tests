// Drawn turns at three windows that are all in sight, of which only one may have a belt running.
import random
import test_tabs { BrowserTab, css, wait }
import ./support/opening { open_game }

with test_tabs

fn is_running(tab: BrowserTab) -> Bool {
  tab.count(css(".hurry:enabled")) == 1 and tab.count(css(".handbook")) == 0
}

// Sets the belt going, in any of the ways that this window offers.
fn set_going(tab: BrowserTab, edit rng: random.Rng) {
  if tab.is_visible("Start the belt") {
    tab.click("Start the belt")
  } else if tab.is_visible("Back to work") {
    match rng.below(3) {
      0 => tab.click("Back to work")
      1 => tab.press("p")
      else => tab.press("escape")
    }
  }
}

test "the only belt that runs is the one that was last set going, even if nothing can be saved" {
  set_time_limit(240s)
  var rng = random.new(each(1..=3))
  tabs = [open_game(pace: :frantic), open_game(pace: :frantic), open_game(pace: :frantic)]
  set_going(tabs[0], edit rng)
  is_storage_full = each(false, true)
  for tab in tabs { tab.set_storage_full(is_storage_full) }

  // There are too few turns for Monday's belt to run out.
  var runner: Int? = 0
  for _ in 0..24 {
    turn = rng.below(3)
    match rng.below(8) {
      0..=3 => {
        set_going(tabs[turn], edit rng)
        runner = turn
      }
      4 => {
        tabs[turn].reload()
        if runner == turn { runner = none }
      }
      5 if runner == turn => {
        tabs[turn].press("p")
        runner = none
      }
      else => wait(2s)
    }

    expect [0, 1, 2].find_where(i => is_running(tabs[i])) == runner and tabs.count(is_running) <= 1
    wait(600ms)
  }
}
