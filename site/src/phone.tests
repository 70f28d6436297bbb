// Playing by touch, on a small screen.
import test_tabs { BrowserTab, css, wait }
import ./playing { phone, senders_in }

with test_tabs

const pipe_wording = "Fix the steam pipe that screams"

fn at_work_on(width: Int, height: Int) -> BrowserTab {
  tab = phone(width, height)
  tab.visit("/")
  tab.tap("Start the belt")
  tab
}

fn pack_by_touch(tab: BrowserTab, name: Str, box: Int) {
  tab.tap(css(".rider .from b", text: name))
  tab.tap("Pack into box {box}")
}

test "a tap on a packed request shows its wording, until a tap elsewhere" {
  set_time_limit(120s)
  tab = at_work_on(360, 640)
  pack_by_touch(tab, "Otto", 1)
  wait(23s)
  expect tab.count(css(".put-back")) == 0 and not tab.is_visible(pipe_wording)

  tab.tap(css("#box-1 .cell"))
  expect tab.is_visible(pipe_wording)
  expect senders_in(tab, 1) == ["Otto"] and tab.count(css(".lid")) == 0

  // The belt goes on, and Dot's request falls after Priya's.
  wait(7s)
  expect tab.is_visible(pipe_wording) and tab.count(css(".fallen")) == 2
  tab.tap(css(".queue"))
  expect not tab.is_visible(pipe_wording)
}
