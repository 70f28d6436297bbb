// The keyboard's shortcuts.
import test_tabs { css, wait }
import ./support/opening { at_work, open_game }
import ./support/playing { chosen, on_belt, pack, senders_in, stamp }

with test_tabs

test "the arrows choose a request, and the digits pack it" {
  tab = at_work()
  tab.press("right")
  expect chosen(tab) == ["Priya"]
  for _ in 0..3 { tab.press("left") }
  expect chosen(tab) == ["Dot"]
  tab.press("right")
  tab.press("3")
  tab.press("2")
  tab.press("1")
  tab.press("1")
  expect [1, 2, 3].map(box => senders_in(tab, box).join(" ")) == ["Priya", "Dot", "Otto"]
}

test "keys do nothing before the belt starts, or to a stamped box" {
  tab = open_game()
  tab.press("1")
  tab.press("h")
  tab.click("Start the belt")
  expect on_belt(tab) == ["Priya", "Otto", "Dot"]
  pack(tab, "Priya", 1)
  stamp(tab, 1, "yes", "Taste")
  tab.press("1")
  expect on_belt(tab) == ["Otto", "Dot"] and tab.count(css(".reply")) == 1
}

test "the browser's own shortcuts, such as printing the handbook, don't end a pause" {
  tab = at_work()
  tab.press("p")
  tab.press(each("ctrl+p", "meta+p", "alt+p"))
  wait(20s)
  expect tab.is_visible("Back to work") and tab.count(css(".fallen")) == 0
}

test "with Caps Lock on, P both pauses and carries on" {
  tab = at_work()
  for is_paused in [true, false] {
    tab.key_down("P")
    tab.key_up("P")
    expect tab.is_visible("Back to work") == is_paused
  }
}

test "a key that's held down packs just one request" {
  tab = at_work()
  tab.key_down("1")
  tab.key_repeat("1")
  tab.key_up("1")
  expect senders_in(tab, 1) == ["Priya"]
}
