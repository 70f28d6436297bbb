// Drawn games, for the tests that nothing which the player has decided is lost.
import random
import test_tabs { BrowserTab, css, wait }
import ../rules/shift { BoxId }
import ../rules/stamp { Answer }
import ./playing { click_if_there, marked_on_belt }

pub type Move =
  | pack(BoxId)
  | put_back(BoxId)
  | stamp(BoxId, Answer)
  | dawdle
  | finish_day
  | start_over

// A game takes seconds to play, so a few seeds stand in for a test's usual hundreds of inputs.
pub fn draw_move(edit rng: random.Rng) -> Move {
  box = BoxId(rng.below(3))
  match rng.below(16) {
    0..=4 => :pack(box)
    5..=7 => :put_back(box)
    8..=10 => :stamp(box, Answer.all[rng.below(2)])
    11 | 12 => :dawdle
    13 | 14 => :finish_day
    else => :start_over
  }
}

// Presses whatever stands between the player and the belt.
fn go_to_work(tab: BrowserTab) {
  for button in ["Back to work", "Read the newsletter"] { click_if_there(tab, button) }
  click_if_there(tab, css(".newsletter footer button"))
  for button in ["Start week 2", "Start the belt"] { click_if_there(tab, button) }
}

fn stamp_if_packed(tab: BrowserTab, box: BoxId, answer: Answer) {
  if tab.count(css("#box-{box + 1} .cell")) > 0 {
    playing.stamp(tab, box + 1, answer.name, "Money")
  }
}

pub fn make(tab: BrowserTab, move: Move) {
  go_to_work(tab)
  match move {
    :pack(box) => tab.press("{box + 1}")
    :put_back(box) => click_if_there(tab, css("#box-{box + 1} .cell:first-child .put-back"))
    :stamp(box, answer) => stamp_if_packed(tab, box, answer)
    :dawdle => wait(9s)
    :finish_day => {
      for box in 0..3 { stamp_if_packed(tab, box, :yes) }

      // That's long enough for a Tuesday that appeals have brought to fourteen requests.
      wait(56s)
      tab.click("Read the newsletter")
    }
    :start_over => {
      tab.press("p")
      tab.click("Start the week over")
      tab.click("Start over")
    }
  }
}

// The week's standing, what's in each box and on the floor, and the appeals and worths in sight.
pub fn decided(tab: BrowserTab) -> List<Text> {
  tab.texts(css(".standing b, .numeral, .cell b, .lid .imprint, .feelings b"))
    + tab.texts(css(".cell .mark, .tomorrow"))
    + [marked_on_belt(tab), "{tab.count(css(".fallen"))} fallen"]
}
