// What holds on every screen.
import test_tabs { BrowserTab, css, wait }
import ./support/opening { open_game, saved_after }
import ./support/playing { play_monday }

with test_tabs

test "nothing that's clicked or typed at random breaks the page" {
  set_time_limit(120s)
  tab = open_game()
  for _ in 0..6 {
    tab.run_random_steps(25)
    wait(10s)
  }
}

// A title shows only under a mouse, and a tooltip reaches the keyboard only on what takes the
// focus.
fn needs_no_mouse(tab: BrowserTab) -> Bool {
  tab.count(css("[title], [data-tip]:not(button):not([tabindex='0'])")) == 0
}

test "no screen tells a mouse anything that it doesn't tell a keyboard" {
  set_time_limit(120s)
  tab = open_game()
  always(
    () => needs_no_mouse(tab),
    () => {
      for button in ["Rules", "Back to work", "Start the belt"] { tab.click(button) }
      play_monday(tab)
      tab.store(:local, "week", saved_after(1))
      tab.click("Face the board")
    },
  )
}
