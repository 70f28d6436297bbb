import test_tabs { BrowserTab, css, wait }
import ./support/opening { open_game, saved_after }
import ./support/playing { play_monday, read_newsletter, senders_in, stamp }

with test_tabs

// What's too wide for main is cut off there, and doesn't show in the page's width.
fn fits(tab: BrowserTab) -> Bool { not tab.overflows_horizontally(css("html, main")) }

fn is_at_top(tab: BrowserTab) -> Bool { tab.bounding_box(css("main")).y == 0.0 }

test "on a phone, a tapped request is shown close up, and a day can be played without scrolling sideways" {
  tab = open_game(touch_screen: (360, 740))
  expect fits(tab) and is_at_top(tab)
  tab.tap("Start the belt")
  tab.tap(css(".rider .from b", text: "Otto"))
  expect tab.texts(css(".close-up .ask")) == ["Fix the steam pipe that screams"]
  tab.tap("Pack into box 3")
  expect senders_in(tab, 3) == ["Otto"] and fits(tab)
  stamp(tab, 3, "yes", "Safety")
  read_newsletter(tab)
  wait(1s)
  expect fits(tab) and is_at_top(tab)
}

test "nothing that's clicked or typed at random breaks the page" {
  set_time_limit(120s)
  tab = open_game()
  for _ in 0..6 {
    tab.run_random_steps(25)
    wait(10s)
  }
}

// A title shows only under a mouse, and a tooltip reaches the keyboard only on what takes the
// focus.
fn needs_no_mouse(tab: BrowserTab) -> Bool {
  tab.count(css("[title], [data-tip]:not(button):not([tabindex='0'])")) == 0
}

test "no screen tells a mouse anything that it doesn't tell a keyboard" {
  set_time_limit(120s)
  tab = open_game()
  always(
    () => needs_no_mouse(tab),
    () => {
      for button in ["Rules", "Back to work", "Start the belt"] { tab.click(button) }
      play_monday(tab)
      tab.store(:local, "week", saved_after(1))
      tab.click("Face the board")
    },
  )
}
