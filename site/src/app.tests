import test_tabs { BrowserTab, css, open_blank_tab, open_tab, wait }
import ./playing { read_newsletter, senders_in, stamp }

with test_tabs

fn fits(tab: BrowserTab) -> Bool { not tab.overflows_horizontally(css("html")) }

fn is_at_top(tab: BrowserTab) -> Bool { tab.bounding_box(css("main")).y == 0.0 }

test "on a phone, a tapped request is shown close up, and a day can be played without scrolling sideways" {
  tab = open_blank_tab()
  tab.add_touch_screen()
  tab.resize(360, 740)
  tab.visit("/")
  tab.set_frame_rate(5)
  expect fits(tab) and is_at_top(tab)
  tab.tap("Start the belt")
  tab.tap(css(".rider .from b", text: "Otto"))
  expect tab.texts(css(".close-up .ask")) == ["Fix the steam pipe that screams"]
  tab.tap("Pack into box 3")
  expect senders_in(tab, 3) == ["Otto"] and fits(tab)
  stamp(tab, 3, "yes", "Safety")
  read_newsletter(tab)
  wait(1s)
  expect fits(tab) and is_at_top(tab)
}

test "nothing that's clicked or typed at random breaks the page" {
  set_time_limit(120s)
  tab = open_tab("/")
  tab.set_frame_rate(5)
  for _ in 0..6 {
    tab.run_random_steps(25)
    wait(10s)
  }
}
