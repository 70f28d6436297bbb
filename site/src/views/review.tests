import test_tabs { css }
import ../rules/managers { Plan, aiming, play, play_day }
import ../rules/stamp { Stamp }
import ../rules/week { Week, deal }
import ../support/opening { at_verdict, at_work, saved_after, saved_at_newsletter }
import ../support/playing { on_belt, play_monday, read_newsletter, skip_to }
import ../support/screen { is_inside }

with test_tabs

// The save of a week in which Monday went as in `play_monday`, and the other days were ignored.
fn one_day_answered() -> Text {
  monday = Plan {
    stamps: [Stamp { answer: :yes, reason: :safety }, Stamp { answer: :no, reason: :taste }],
    boxes: [0, 0, 1, none, 1, none, none],
  }

  week = play(1, day => if day.requests.size == 7 { monday } else { managers.absent(day) })
  saved_at_newsletter(week)
}

test "after a whole week, the board gives its verdict and the week's figures" {
  set_time_limit(480s)
  tab = at_work()
  play_monday(tab)
  tab.click("On to Tuesday")
  tab.click("Start the belt")
  skip_to(tab, "Friday")
  read_newsletter(tab)
  tab.click("Face the board")
  expect tab.texts(css(".verdict")) == ["Dismissed"]

  // The days make 16, -1, -12, 8 and -28 crates. After Monday, 46 are ignored and 9 of them clash.
  expect tab.texts(css(".figures dd")) == ["−17 of 44", "−65", "4 of 53", "9"]
}

// The save of a week of aiming for these crates and this morale each day.
fn aimed_at(crates: Int, mood: Int) -> Text {
  saved_at_newsletter(play(1, day => aiming(day, crates, mood)))
}

// The week's crates and morale, and what the board says of them.
fn hearing(crates: Int, mood: Int) -> List<Text> {
  tab = at_verdict(aimed_at(crates, mood))
  tab.texts(css(".figures dd"))[..2] + tab.texts(css(".verdict, .finding"))
}

test "with the quota made and morale below 0, the staff walk out" {
  expect hearing(10, -5) == [
    "50 of 44",
    "−25",
    "Staff walk out",
    "You made the quota. The staff have marked the occasion by leaving, and taking the ladder.",
  ]
}

test "with the quota missed and morale up, the manager is loved but broke" {
  expect hearing(0, 5) == [
    "1 of 44",
    "+24",
    "Loved, but broke",
    "You missed the quota, but everyone has signed your leaving card, some of them twice.",
  ]
}

test "with both goals met, the manager is kept on" {
  expect hearing(10, 1) == [
    "49 of 44",
    "+3",
    "Kept on",
    "The chocolate got made, and people still say good morning. With 25 crates to spare and morale at 25, you’d be a legend.",
  ]
}

test "with both met by 25 or more, the manager is a legend" {
  expect hearing(99, 99) == [
    "81 of 44",
    "+73",
    "A legend",
    "The vans are full and the staff are whistling. A praline is to be named after you.",
  ]
}

test "with both missed, the manager is dismissed" {
  expect hearing(0, -5) == [
    "1 of 44",
    "−25",
    "Dismissed",
    "Too little chocolate and too many grudges. The board put your case in a box with some others, and the answer was no.",
  ]
}

test "none of the five verdicts is cut off on a phone" {
  set_time_limit(120s)
  (crates, mood) = each((10, -5), (0, 5), (10, 1), (99, 99), (0, -5))
  tab = at_verdict(aimed_at(crates, mood))
  for (width, height) in [(360, 640), (390, 844), (844, 390)] {
    tab.resize(width, height)
    expect not tab.overflows_horizontally(css("html, main, .review"))
  }
}

test "the top bar marks whichever of the two goals is being missed" {
  (crates, mood, missed) = each((10, -5, "Morale −25"), (0, 5, "Crates 1 of 44"))
  expect at_verdict(aimed_at(crates, mood)).texts(css(".standing.short")) == [missed]
}

test "the ledger has each request's answer and result, and can be sorted" {
  tab = at_verdict(one_day_answered())
  expect tab.texts(css("tbody td"))[7..14]
    == ["The pipe repair", "Monday", "Otto", "Yes. It’s safer", "Good reason, inspired", "+4", "+4"]
  expect tab.texts(css("tbody td"))[14..28] == [
    "The milk race", "Monday", "Dot", "No. It’d spoil the taste", "Irrelevant reason", "0", "−2",
    "The rabbit mold", "Monday", "Yuki", "None. Gave up", "Ignored", "0", "−1",
  ]
  tab.click("Crates")
  expect tab.texts(css("tbody td"))[..7] == [
    "The delivery cannon",
    "Friday",
    "Dot",
    "None. Went ahead",
    "Ignored, in a clash",
    "−10",
    "−3",
  ]
}

// The save of a week in which three of Monday's requests came back.
fn three_appeals() -> Text {
  var week = Week(1)
  play_day(edit week, [([:otto, :yuki, :ines], :no, :safety)])
  play_day(edit week, [([:otto, :lola], :yes, :safety), ([:yuki], :no, :tradition)])
  for _ in 0..3 { play_day(edit week, []) }
  saved_at_newsletter(week)
}

test "an appeal has a marked row of its own in the ledger, and counts as a request" {
  tab = at_verdict(three_appeals())
  expect tab.texts(css(".figures dd"))[2] == "6 of 55"
  expect tab.texts(css("tbody td"))
      .chunks(7)
      .filter(row => row[0].starts_with("The pipe repair"))
      .map(row => row.join(" | "))
    == [
      "The pipe repair | Monday | Otto | No. It isn’t safe | Backwards reason, offended | 0 | −5",
      "The pipe repair (appeal) | Tuesday | Otto | Yes. It’s safer | Good reason on appeal, in a clash | −2 | +1",
    ]
}

test "a ledger that's full of appeals still has its last column in sight" {
  tab = at_verdict(saved_at_newsletter(play(7, day => managers.always(:no, day))))
  tab.resize(1280, 800)
  expect is_inside(tab.bounding_box(css("table")), tab.bounding_box(css(".review")))
}

// Friday's box inspires Cedric and offends Lola, and would bring two appeals on any other day.
test "no appeal or changed worth carries into another week" {
  var week = Week(1)
  for _ in 0..4 { play_day(edit week, []) }
  play_day(edit week, [([:cedric, :lola], :no, :safety)])
  tab = at_verdict(each(three_appeals(), saved_at_newsletter(week)))
  (button, number) = each(("Try this week again", 1), ("Start week 2", 2))
  tab.click(button)
  expect tab.is_visible("7 requests.") and tab.count(css(".mark, .appeals")) == 0
  expect Week(number).next_day()?.requests == deal(number, :monday)
}

test "a week starts afresh, with the same requests or with the next week's" {
  (button, number, senders) =
    each(("Try this week again", 1, "Priya Otto Dot"), ("Start week 2", 2, "Dot Jun Priya"))
  tab = at_verdict(one_day_answered())
  tab.click(button)
  expect tab.has_text(css(".letterhead"), "Week {number}")
  expect on_belt(tab).join(" ") == senders and tab.texts(css(".standing b")) == ["0", "0"]
  expect tab.texts(css("[aria-current=date]")) == ["Mon"]
  tab.reload()
  expect tab.has_text(css(".letterhead"), "Week {number}") and on_belt(tab).join(" ") == senders
}

test "the board meets after the last week that there is, and offers only to try it again" {
  tab = at_verdict(saved_after(Int.max_value()))
  expect tab.texts(css(".again button")) == ["Try this week again"]
}
