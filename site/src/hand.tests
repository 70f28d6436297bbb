import test_tabs { BrowserTab, css, wait }
import ./support/opening { at_work }
import ./support/playing { chosen, on_belt, pack, senders_in, stamp }

with test_tabs

// Picks up a request, and holds it over something.
fn carry(tab: BrowserTab, name: Str, selector: Str) {
  tab.point_at(css(".rider .from b", text: name), 5.0, 5.0)
  tab.pointer_down()
  tab.point_at(css(selector), 40.0, 20.0)
  tab.point_at(css(selector), 60.0, 30.0)
}

test "a request can be dragged into a box" {
  tab = at_work()
  carry(tab, "Otto", "#box-3")
  expect tab.count(css("#box-3.targeted")) == 1 and tab.count(css(".in-hand")) == 1
  tab.pointer_up()
  expect senders_in(tab, 3) == ["Otto"] and on_belt(tab) == ["Priya", "Dot"]
  expect tab.count(css(".targeted, .in-hand")) == 0
}

test "it stays on the belt if it's dropped on a stamped box, or on no box" {
  tab = at_work()
  pack(tab, "Priya", 1)
  stamp(tab, 1, "yes", "Taste")
  carry(tab, "Otto", each("#box-1", ".top-bar"))
  tab.pointer_up()
  expect on_belt(tab) == ["Otto", "Dot"] and tab.count(css(".cell, .in-hand")) == 0
}

test "a drag that's interrupted packs nothing" {
  tab = at_work()
  carry(tab, "Otto", "#box-2")
  tab.press(each("escape", "p"))
  tab.pointer_up()
  expect tab.count(css(".cell, .in-hand")) == 0
}

test "a drag that ends on an empty place isn't also a click there" {
  tab = at_work()
  carry(tab, "Otto", "#box-3 .gap:last-child")
  tab.pointer_up()
  expect senders_in(tab, 3) == ["Otto"]
  carry(tab, "Dot", "#box-2 .gap:last-child")
  tab.press("escape")
  tab.pointer_up()
  expect senders_in(tab, 2).is_empty() and on_belt(tab) == ["Priya", "Dot"]
}

test "an arrow key during a drag doesn't change what the box forecasts" {
  tab = at_work()
  pack(tab, "Priya", 1)
  carry(tab, "Dot", "#box-1")
  tab.press("right")
  expect tab.texts(css("#box-1 .forecast > *"))
    == ["Pack the milk race", "Offends Priya.", "Inspires Dot."]
  tab.pointer_up()
  expect senders_in(tab, 1) == ["Priya is offended", "Dot is inspired"] and on_belt(tab) == ["Otto"]
}

test "the arrows work again once a drag has ended, or its request has left the belt" {
  tab = at_work()
  carry(tab, "Otto", "#box-1")
  tab.press("right")
  (key, next) = each(("escape", "Otto"), ("2", "Dot"))
  tab.press(key)
  expect chosen(tab) == [next]
  tab.press("right")
  expect chosen(tab) == ["Priya"]
  tab.pointer_up()
  expect senders_in(tab, 1).is_empty()
}

test "a request that falls while it's held is gone, and no other is packed in its place" {
  tab = at_work()
  carry(tab, "Priya", "#box-2")
  wait(15s)
  expect tab.count(css(".in-hand")) == 0
  tab.pointer_up()
  expect tab.count(css(".cell")) == 0 and tab.count(css(".fallen")) == 1
}

// A tooltip that was showing would keep Escape for itself.
test "Escape cancels a drag that has come to rest on a packed request" {
  tab = at_work()
  pack(tab, "Priya", 2)
  carry(tab, "Otto", "#box-2 .cell")
  wait(1s)
  tab.press("escape")
  tab.pointer_up()
  expect senders_in(tab, 2) == ["Priya"]
}
