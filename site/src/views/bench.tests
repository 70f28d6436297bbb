import test_tabs { css, wait }
import ../support/opening { at_work }
import ../support/playing { chosen, on_belt, pack, senders_in }

with test_tabs

test "a box's button packs the chosen request, and the one behind it is chosen next" {
  tab = at_work()
  expect chosen(tab) == ["Priya"]
  pack(tab, "Otto", 2)
  expect senders_in(tab, 2) == ["Otto"] and on_belt(tab) == ["Priya", "Dot"]
  expect tab.texts(css("#box-2 .side")) == ["Pro Safety", "Con Money"]
  expect chosen(tab) == ["Dot"]

  // The choice stays put when another request appears.
  tab.click("Pack into box 3")
  wait(5s)
  expect on_belt(tab) == ["Priya", "Yuki"] and chosen(tab) == ["Priya"]
}

test "a box says beforehand who would be inspired or offended, and is right" {
  tab = at_work()
  pack(tab, "Priya", 1)
  expect tab.texts(css(".forecast small")) == ["Inspires Otto."]
  tab.click("Pack into box 1")
  expect senders_in(tab, 1) == ["Priya", "Otto is inspired"]
  expect tab.texts(css(".forecast small")) == ["Offends Priya and Otto.", "Inspires Dot."]
  tab.click("Pack into box 1")
  expect senders_in(tab, 1) == ["Priya is offended", "Otto is offended", "Dot is inspired"]
  expect tab.is_disabled("Pack into box 2")

  // Those who are already offended aren't named again.
  wait(4s)
  expect tab.texts(css(".forecast small")) == ["Offends Yuki."]
}

test "a full box takes no more" {
  tab = at_work()
  wait(11s)
  for _ in 0..4 { tab.click("Pack into box 1") }
  expect tab.is_disabled("Pack into box 1") and not tab.is_disabled("Pack into box 2")
  expect on_belt(tab) == ["Greta"]
}

test "a request can be put back until its cup goes over the end" {
  tab = at_work()
  pack(tab, "Priya", 1)
  pack(tab, "Otto", 1)
  tab.click("Put back the pipe repair")
  expect senders_in(tab, 1) == ["Priya"] and chosen(tab) == ["Otto"]
  expect tab.is_visible("Put back the salted caramel")
  wait(18s)
  expect not tab.is_visible("Put back the salted caramel") and senders_in(tab, 1) == ["Priya"]
}
