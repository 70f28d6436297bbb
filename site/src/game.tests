// How the belt keeps time, and what can't disturb a day.
import test_tabs { BrowserTab, css, wait }
import ./support/opening { at_work }
import ./support/playing { on_belt, skip_to, stamp }

with test_tabs

// Whether the day's first request falls after this long, give or take half a second.
fn first_falls_in(tab: BrowserTab, time: Duration) -> Bool {
  wait(time - 500ms)
  had_fallen = tab.count(css(".fallen"))
  wait(1s)
  had_fallen == 0 and tab.count(css(".fallen")) == 1
}

test "the belt waits while the tab is hidden, and goes on from where it was" {
  set_time_limit(120s)
  tab = at_work()
  tab.set_frame_rate(20)
  wait(4s)
  tab.hide()
  wait(each(2s, 10m))
  tab.show()

  // Monday's first request falls after 14.35 seconds, and the gap counts as a quarter of one.
  expect first_falls_in(tab, 10_100ms)
}

test "a belt that's hurrying waits too" {
  tab = at_work()
  tab.press("h")
  wait(200ms)
  tab.hide()
  wait(10m)
  tab.show()
  wait(1s)
  expect on_belt(tab) == ["Priya", "Otto", "Dot", "Yuki", "Greta"]
    and tab.count(css(".fallen")) == 0
}

// At this rate the gentle belt moves less than one step in a frame.
test "the belt is no slower on a fast screen" {
  set_time_limit(120s)
  tab = at_work(pace: :gentle)
  wait(26s)
  tab.set_frame_rate(120)
  expect first_falls_in(tab, 2700ms)
}

// The first request has 2.05 gaps to go, and Monday's gap of 7 seconds is a second less each day.
test "the belt is faster each day" {
  set_time_limit(120s)
  tab = at_work()
  for (weekday, time) in [
    ("Tuesday", 12_300ms),
    ("Wednesday", 10_250ms),
    ("Thursday", 8200ms),
    ("Friday", 6150ms),
  ] {
    skip_to(tab, weekday)
    expect first_falls_in(tab, time)
  }
}

test "no other control or key takes back a stamp, or brings back a fallen request" {
  tab = at_work()
  playing.pack(tab, "Otto", 1)
  stamp(tab, 1, "no", "Money")
  wait(15s)
  always(
    () => has_refused_otto_and_dropped_one(tab),
    () => {
      for key in ["1", "left", "right", "right", "escape", "p", "escape", "2"] { tab.press(key) }
      for control in [
        "Put back the milk race",
        "Sound",
        "Pause",
        "Gentle",
        "Start the week over",
        "Cancel",
        "Back to work",
      ] {
        tab.click(control)
      }
    },
  )
}

fn has_refused_otto_and_dropped_one(tab: BrowserTab) -> Bool {
  tab.texts(css("#box-1 .imprint, #box-1 .feelings b")) == ["NO We can’t afford it", "Otto"]
    and tab.count(css(".fallen")) == 1
}
