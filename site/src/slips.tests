// A second tap on the spot where a button has just been.
import test_tabs { BoundingBox, BrowserTab, css, wait }
import ./playing { is_at_memo_of, phone, read_newsletter, saved_after }

with test_tabs

// Whatever is at this point of the window.
fn tap_at(tab: BrowserTab, x: F64, y: F64) {
  page = tab.bounding_box(css("main"))
  tab.finger_down(css("main"), x - page.x, y - page.y)
  tab.finger_up()
}

// Scrolls to the end of the newsletter, and gives the place of its button.
fn read_to_the_end(tab: BrowserTab) -> BoundingBox {
  wait(1s)
  tab.scroll_by(css(".newsletter footer button"), 0.0, 10_000.0)
  wait(1s)
  tab.bounding_box(css(".newsletter footer button"))
}

test "a second tap on Face the board leaves the verdict, and a later one starts the next week" {
  set_time_limit(120s)
  tab = phone(390, 715)
  tab.store(:local, "week", saved_after(1))
  tab.visit("/")
  button = read_to_the_end(tab)
  tap_at(tab, button.x + 40.0, button.y + button.height / 2.0)
  wait(500ms)
  tap_at(tab, button.x + 40.0, button.y + button.height / 2.0)
  expect tab.texts(css(".verdict, .figures dd")).starts_with(["Dismissed", "−18 of 44", "−71"])

  wait(2s)
  tab.tap("Start week 2")
  expect is_at_memo_of(tab, 2)
  expect tab.is_visible("By Friday, make 53 crates and keep morale at 0 or better.")
}

test "a second tap on On to Tuesday leaves the memo, and starts no belt" {
  set_time_limit(120s)
  tab = phone(390, 844)
  tab.visit("/")
  tab.tap("Start the belt")
  read_newsletter(tab)
  button = read_to_the_end(tab)
  tap_at(tab, button.x + button.width / 2.0, button.y + button.height - 3.0)
  wait(500ms)
  tap_at(tab, button.x + button.width / 2.0, button.y + button.height - 3.0)
  expect tab.texts(css("[aria-current=date]")) == ["Tue"] and tab.count(css(".bench")) == 0
  expect tab.is_visible("Start the belt")
}
