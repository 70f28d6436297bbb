// How the belt keeps time: its speed, hurrying it, and when it waits.
import test_tabs { BrowserTab, css, wait }
import ./support/opening { at_work, open_game }
import ./support/playing { chosen, on_belt, read_newsletter, skip_to, stamp }

with test_tabs

// Whether the day's first request falls after this long, give or take half a second.
fn first_falls_in(tab: BrowserTab, time: Duration) -> Bool {
  wait(time - 500ms)
  had_fallen = tab.count(css(".fallen"))
  wait(1s)
  had_fallen == 0 and tab.count(css(".fallen")) == 1
}

test "the pace sets how soon the first request falls" {
  (pace, time) = each(("Gentle", 28_700ms), ("Brisk", 14_350ms), ("Frantic", 8610ms))
  tab = open_game()
  tab.set_frame_rate(10)
  tab.click(pace)
  tab.click("Start the belt")
  wait(time - 300ms)
  expect tab.count(css(".fallen")) == 0
  wait(600ms)
  expect tab.count(css(".fallen")) == 1
}

// Priya's request has 2.05 gaps to go. The first takes 7 seconds, and the rest 14.7.
test "a change of pace in the middle of a day counts from then on" {
  set_time_limit(120s)
  tab = at_work()
  wait(7s)
  for button in ["Pause", "Gentle", "Back to work"] { tab.click(button) }
  wait(14s)
  expect tab.count(css(".fallen")) == 0
  wait(1500ms)
  expect tab.count(css(".fallen")) == 1
  expect tab.is_visible("Unanswered, Priya goes ahead with the salted caramel.")
}

test "the belt waits while the tab is hidden, and goes on from where it was" {
  set_time_limit(120s)
  tab = at_work()
  tab.set_frame_rate(20)
  wait(4s)
  tab.hide()
  wait(each(2s, 10m))
  tab.show()

  // Monday's first request falls after 14.35 seconds, and the gap counts as a quarter of one.
  expect first_falls_in(tab, 10_100ms)
}

test "a belt that's hurrying waits too" {
  tab = at_work()
  tab.press("h")
  wait(200ms)
  tab.hide()
  wait(10m)
  tab.show()
  wait(1s)
  expect on_belt(tab) == ["Priya", "Otto", "Dot", "Yuki", "Greta"]
    and tab.count(css(".fallen")) == 0
}

// At this rate the gentle belt moves less than one step in a frame.
test "the belt is no slower on a fast screen" {
  set_time_limit(120s)
  tab = at_work(pace: :gentle)
  wait(26s)
  tab.set_frame_rate(120)
  expect first_falls_in(tab, 2700ms)
}

// The first request has 2.05 gaps to go, and Monday's gap of 7 seconds is a second less each day.
test "the belt is faster each day" {
  set_time_limit(480s)
  tab = at_work()
  for (weekday, time) in [
    ("Tuesday", 12_300ms),
    ("Wednesday", 10_250ms),
    ("Thursday", 8200ms),
    ("Friday", 6150ms),
  ] {
    skip_to(tab, weekday)
    expect first_falls_in(tab, time)
  }
}

test "nothing moves or is packed during a pause" {
  tab = at_work()
  tab.press("p")
  tab.press("1")
  wait(5m)
  tab.press(each("escape", "p"))
  expect on_belt(tab) == ["Priya", "Otto", "Dot"]
  wait(15s)
  expect tab.count(css(".fallen")) == 1
}

test "hurrying moves the belt along by one place" {
  tab = at_work()
  tab.press("h")
  wait(2s)
  expect on_belt(tab) == ["Priya", "Otto", "Dot", "Yuki", "Greta"]
  tab.click("Hurry")
  wait(2s)
  expect on_belt(tab) == ["Otto", "Dot", "Yuki", "Greta", "Inés"]
}

test "once every box is stamped, the rest of the day goes by quickly" {
  tab = at_work()
  for box in 1..=3 {
    tab.press("{box}")
    stamp(tab, box, "yes", "Money")
  }

  wait(6s)
  expect tab.is_visible("Read the newsletter") and tab.count(css(".fallen")) == 4
}

test "yesterday's choice and hurry don't carry over" {
  set_time_limit(120s)
  tab = at_work()
  tab.press("left")
  tab.press("h")
  read_newsletter(tab)
  tab.click("On to Tuesday")
  tab.click("Start the belt")
  wait(2s)
  expect chosen(tab) == ["Priya"] and on_belt(tab).size == 4
}
