import test_tabs { BrowserTab, css, wait }
import ../rules/managers { play_day }
import ../rules/week { Week }
import ../support/opening { at_work, open_game, saved_at_newsletter }
import ../support/playing { pack, play_monday, senders_in, stamp, stamp_two_boxes_alike }

with test_tabs

test "a stamp needs something in the box, and a reason" {
  tab = at_work()
  yes = css("#box-1 .rubber.yes")
  expect tab.is_disabled(yes) and tab.is_disabled(css("#box-1 .reasons button", text: "Taste"))
  pack(tab, "Priya", 1)
  expect tab.is_disabled(yes)
  tab.click(css("#box-1 .reasons button", text: "Taste"))
  expect tab.texts(css("#box-1 .rubber")) == ["YES It’ll taste better", "NO It’d spoil the taste"]
  expect tab.texts(css(".lit")) == ["Pro Taste"] and not tab.is_disabled(yes)
  tab.click(css("#box-1 .reasons button", text: "Tradition"))
  expect tab.texts(css(".lit")) == ["Con Tradition"]

  tab.click("Put back the salted caramel")
  expect tab.is_disabled(yes)
}

test "one stamp answers everyone in the box, and each judges it by their own request" {
  tab = at_work()
  for name in ["Priya", "Otto", "Dot"] { pack(tab, name, 2) }
  stamp(tab, 2, "no", "Safety")
  expect tab.texts(css("#box-2 .imprint")) == ["NO It isn’t safe"]
  expect tab.texts(css(".feelings")) == [
    "Priya irrelevant reason, offended",
    "Otto backwards reason, offended",
    "Dot good reason, inspired",
  ]
  expect tab.texts(css(".reply .change")) == ["−4", "−5", "+2"]
  expect tab.texts(css(".reply q")) == [
    "I have a doctorate, and I was put with the milk race.",
    "Boxed with the milk race. I need to go and hit a pipe.",
    "Riding with the salted caramel! I’m taking the fast road home.",
  ]
}

test "a stamped box is closed for good, and the others stay open" {
  tab = at_work()
  pack(tab, "Priya", 1)
  pack(tab, "Otto", 2)
  stamp(tab, 2, "no", "Safety")
  expect tab.texts(css(".reply q")) == ["Safety was the whole point of the pipe repair!"]
  expect tab.count(css("#box-2 button")) == 0
  wait(1s)
  pack(tab, "Dot", 1)
  expect senders_in(tab, 1) == ["Priya is offended", "Dot is inspired"]
}

test "a lid lists just its own box's people, even if another box got the same stamp" {
  tab = at_work()
  stamp_two_boxes_alike(tab)
  expect tab.texts(css(".lid .imprint")) == ["YES It’s safer", "YES It’s safer", "NO It isn’t safe"]
  expect [1, 2, 3].map(box => tab.texts(css("#box-{box} .feelings b")).join(" "))
    == ["Otto", "Priya Dot", "Yuki"]
}

// What a box says of appeals, with each reason picked in turn.
fn forecasts(tab: BrowserTab, box: Int) -> List<Text> {
  ["Safety", "Money", "Taste", "Tradition"].flat_map(reason => {
    tab.click(css("#box-{box} .reasons button", text: reason))
    tab.texts(css(".appellants"))
  })
}

test "once a reason is picked, the box says who would appeal against a no" {
  tab = at_work()
  pack(tab, "Dot", 2)
  wait(11s)
  pack(tab, "Greta", 2)
  expect tab.count(css(".appellants")) == 0
  expect forecasts(tab, 2) == [
    "Greta would appeal a NO",
    "Dot and Greta would appeal a NO",
    "Dot would appeal a NO",
    "Dot and Greta would appeal a NO",
  ]

  tab.click("Put back the kippers")
  expect tab.texts(css(".appellants")) == ["Dot would appeal a NO"]
  tab.click("Put back the milk race")
  expect tab.count(css(".appellants")) == 0
}

test "an appeal is never said to appeal again, and a poor reason for it costs more" {
  set_time_limit(120s)
  tab = at_work()
  play_monday(tab)
  for button in ["On to Tuesday", "Start the belt"] { tab.click(button) }
  pack(tab, "Dot", 1)
  expect forecasts(tab, 1) == List<Text>.filled(4, "Nobody would appeal a NO")
  stamp(tab, 1, "no", "Tradition")
  expect tab.texts(css(".feelings, .reply q, .reply .change")) == [
    "Dot backwards reason on appeal",
    "Second lap for this one. Not done? My grandmother swore by the milk race!",
    "−5",
  ]
}

test "a lid with four long replies about appeals doesn't move the other boxes' stamps" {
  var week = Week(7)
  play_day(edit week, [([:lola, :mabel, :jun, :otto], :no, :taste)])
  tab = open_game(saved: saved_at_newsletter(week), pace: :frantic)
  tab.resize(1280, 720)
  for button in ["On to Tuesday", "Start the belt"] { tab.click(button) }
  wait(1s)
  for _ in 0..4 { tab.press("1") }
  before = tab.bounding_boxes(css("#box-2 .rubber"))
  stamp(tab, 1, "yes", "Taste")
  wait(1s)
  expect tab.count(css(".reply")) == 4 and tab.bounding_boxes(css("#box-2 .rubber")) == before
}
