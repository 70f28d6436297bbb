import test_tabs { BrowserTab, becomes_true, css, wait }
import ../support/opening { at_work, open_game }
import ../support/playing { chosen }
import ../support/screen { is_inside }

with test_tabs

test "the first requests wait on the belt until it's started, and their tags say what they are" {
  tab = open_game()
  wait(1m)
  expect tab.texts(css(".rider .from b")) == ["Priya", "Otto", "Dot"]
  expect tab.texts(css(".rider .kind")) == ["Grand plan", "Chore", "Whim"]
  expect tab.texts(css(".rider .pro")) == ["Pro Taste", "Pro Safety", "Pro Tradition"]
  expect tab.texts(css(".rider .con")) == ["Con Tradition", "Con Money", "Con Safety"]
  expect tab.texts(css(".rider .resource")) == ["vat", "ladder", "van"]
  expect tab.is_visible("4 more to come")
}

test "a request falls off the end, and its sender does as the tag said" {
  set_time_limit(120s)
  tab = at_work()
  tab.set_frame_rate(10)
  wait(13s)
  expect tab.count(css(".fallen")) == 0
  expect tab.texts(css(".rider .from b")) == ["Priya", "Otto", "Dot", "Yuki", "Greta"]
  expect tab.texts(css(".rider .temper"))[2..4] == ["If ignored: does it", "If ignored: drops it"]
  wait(2s)
  expect tab.is_visible("Unanswered, Priya goes ahead with the salted caramel.")
  expect tab.texts(css(".queue")) == ["1 more to come"]
  wait(21s)
  expect tab.texts(css(".queue")) == ["No more today"]
  expect tab.is_visible("Unanswered, Yuki gives up on the rabbit mold.")
  expect tab.count(css(".fallen")) == 4
}

test "a chocolate is drawn at the end of the belt when it's about to fall" {
  tab = at_work()
  tab.resize(1280, 720)
  tab.set_frame_rate(10)
  wait(14s)
  lane = tab.bounding_box(css(".lane"))
  sweet = tab.bounding_box(css(".teetering .chocolate"))
  expect (sweet.x + sweet.width / 2.0 - (lane.x + lane.width)).abs() < 25.0
}

test "a chocolate's foil shows its pro, and only a grand plan wears gold" {
  tab = open_game()
  expect tab.count(css(".rider .chocolate.reason-taste .gold")) == 2
  expect tab.count(css(".rider .chocolate.reason-safety .cocoa")) == 1
  expect tab.count(css(".rider .chocolate.reason-tradition .stripe")) == 1
  expect tab.count(css(".rider .chocolate .gold")) == 2
}

fn is_chosen_tag_whole(tab: BrowserTab) -> Bool {
  tag = tab.bounding_box(css(".rider[aria-pressed=true] .tag"))
  is_inside(tag, tab.bounding_box(css(".factory")))
}

test "on a wide screen, all of the chosen tag is in sight from when it arrives until it falls" {
  set_time_limit(120s)
  (width, height) = each((1280, 800), (1000, 700), (2560, 1080))
  tab = at_work()
  tab.resize(width, height)
  for _ in 0..3 { tab.press("1") }
  expect becomes_true(2s, () => chosen(tab) == ["Yuki"])
  while chosen(tab) == ["Yuki"] {
    expect is_chosen_tag_whole(tab)
    wait(2s)
  }
}

test "an arriving tag that's chosen comes into sight, and the request ahead can still be chosen" {
  tab = at_work()
  tab.resize(1280, 800)
  wait(600ms)
  for _ in 0..3 { tab.press("left") }
  expect chosen(tab) == ["Yuki"] and is_chosen_tag_whole(tab)
  tab.click(css(".rider:nth-child(3) .sweet"))
  expect chosen(tab) == ["Dot"] and is_chosen_tag_whole(tab)
}
