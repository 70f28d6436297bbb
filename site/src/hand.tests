// Dragging a request from the belt to a box.
import random
import test_tabs { BrowserTab, css, wait }
import ./support/forecasts { expect_forecast_to_come_true }
import ./support/opening { at_work }
import ./support/playing { chosen, hurry, on_belt, pack, put_one_back, senders_in, stamp }

with test_tabs

// Picks up a request, and holds it over something.
fn carry(tab: BrowserTab, name: Str, selector: Str) {
  tab.point_at(css(".rider .from b", text: name), 5.0, 5.0)
  tab.pointer_down()
  tab.point_at(css(selector), 40.0, 20.0)
  tab.point_at(css(selector), 60.0, 30.0)
}

test "a request can be dragged into a box" {
  tab = at_work()
  carry(tab, "Otto", "#box-3")
  expect tab.count(css("#box-3.targeted")) == 1 and tab.count(css(".in-hand")) == 1
  tab.pointer_up()
  expect senders_in(tab, 3) == ["Otto"] and on_belt(tab) == ["Priya", "Dot"]
  expect tab.count(css(".targeted, .in-hand")) == 0
}

test "it stays on the belt if it's dropped on a stamped box, or on no box" {
  tab = at_work()
  pack(tab, "Priya", 1)
  stamp(tab, 1, "yes", "Taste")
  carry(tab, "Otto", each("#box-1", ".top-bar"))
  tab.pointer_up()
  expect on_belt(tab) == ["Otto", "Dot"] and tab.count(css(".cell, .in-hand")) == 0
}

test "a drag that's interrupted packs nothing" {
  tab = at_work()
  carry(tab, "Otto", "#box-2")
  tab.press(each("escape", "p"))
  tab.pointer_up()
  expect tab.count(css(".cell, .in-hand")) == 0
}

test "a drag that ends on an empty place isn't also a click there" {
  tab = at_work()
  carry(tab, "Otto", "#box-3 .gap:last-child")
  tab.pointer_up()
  expect senders_in(tab, 3) == ["Otto"]
  carry(tab, "Dot", "#box-2 .gap:last-child")
  tab.press("escape")
  tab.pointer_up()
  expect senders_in(tab, 2).is_empty() and on_belt(tab) == ["Priya", "Dot"]
}

test "an arrow key during a drag doesn't change what the box forecasts" {
  tab = at_work()
  pack(tab, "Priya", 1)
  carry(tab, "Dot", "#box-1")
  tab.press("right")
  expect tab.texts(css("#box-1 .forecast > *"))
    == ["Pack the milk race", "Offends Priya.", "Inspires Dot."]
  tab.pointer_up()
  expect senders_in(tab, 1) == ["Priya is offended", "Dot is inspired"] and on_belt(tab) == ["Otto"]
}

test "the arrows work again once a drag has ended, or its request has left the belt" {
  tab = at_work()
  carry(tab, "Otto", "#box-1")
  tab.press("right")
  (key, next) = each(("escape", "Otto"), ("2", "Dot"))
  tab.press(key)
  expect chosen(tab) == [next]
  tab.press("right")
  expect chosen(tab) == ["Priya"]
  tab.pointer_up()
  expect senders_in(tab, 1).is_empty()
}

test "a request that falls while it's held is gone, and no other is packed in its place" {
  tab = at_work()
  carry(tab, "Priya", "#box-2")
  wait(15s)
  expect tab.count(css(".in-hand")) == 0
  tab.pointer_up()
  expect tab.count(css(".cell")) == 0 and tab.count(css(".fallen")) == 1
}

// A tooltip that was showing would keep Escape for itself.
test "Escape cancels a drag that has come to rest on a packed request" {
  tab = at_work()
  pack(tab, "Priya", 2)
  carry(tab, "Otto", "#box-2 .cell")
  wait(1s)
  tab.press("escape")
  tab.pointer_up()
  expect senders_in(tab, 2) == ["Priya"]
}

fn rider(name: Str) -> Text { css(".rider .from b", text: name) }

// The last request is still coming on, and may be off the screen.
fn draw_rider(tab: BrowserTab, edit rng: random.Rng) -> Text {
  riders = on_belt(tab)
  riders[rng.below(riders.size - 1)]
}

// Something that a player's other hand might do in the middle of a drag.
fn interfere(tab: BrowserTab, edit rng: random.Rng) {
  other = draw_rider(tab, edit rng)
  match rng.below(8) {
    0 | 1 => tab.press("left")
    2 | 3 => tab.press("right")
    4 => tab.press_in(css(".rider", showing: other), "enter")
    5 => {
      tab.finger_down(rider(other), 3.0, 3.0, finger: 2)
      tab.finger_up(finger: 2)
    }
    6 => put_one_back(tab, rng.below(3) + 1)
    else => {
      // Another tab's save pauses this one, which then takes up the game afresh.
      saved = tab.stored(:local, "week") else panic("nothing was saved")
      tab.store(:local, "week", saved + " ")
      expect tab.is_visible("Back to work")
      tab.press("p")
    }
  }
}

test "a held request stays the chosen one whatever else is done, and lands as forecast" {
  set_time_limit(240s)
  is_by_finger = each(false, true)
  var rng = random.new(each(1..=3))
  tab = at_work(pace: :gentle, touch_screen: (1280, 800), is_still: true)
  hurry(tab)
  for _ in 0..4 {
    name = draw_rider(tab, edit rng)
    box = rng.below(3) + 1
    if is_by_finger {
      tab.finger_down(rider(name), 3.0, 3.0)
      tab.finger_move(css("#box-{box}"), 100.0, 150.0)
    } else {
      tab.point_at(rider(name), 3.0, 3.0)
      tab.pointer_down()
      tab.point_at(css("#box-{box}"), 100.0, 150.0)
    }

    for _ in 0..5 {
      interfere(tab, edit rng)
      expect tab.texts(css(".rider.lifted .from b")) == [name] and chosen(tab) == [name]
    }

    expect_forecast_to_come_true(tab, box, () => if is_by_finger {
      tab.finger_up()
    } else {
      tab.pointer_up()
    })

    wait(600ms)
  }
}
