import json
import test_tabs { BrowserTab, css, open_tab }
import ./playing { enter, is_at_memo_of, on_belt }
import ./rules/managers
import ./rules/save { SavedWeek }

with test_tabs

fn saved_after(number: Int) -> Text {
  json.encode(SavedWeek.of(managers.play(number, managers.absent)))
}

// The quota, and the first request on the belt.
fn opening(tab: BrowserTab) -> List<Text> {
  [tab.texts(css(".standing"))[0], on_belt(tab)[0], tab.texts(css(".rider .ask"))[0]]
}

test "the address follows the week that's entered, and is the same after a reload" {
  tab = open_tab("/")
  expect is_at_memo_of(tab, 1) and tab.address() == "/?week=1"
  enter(tab, "12")
  for _ in 0..2 {
    expect is_at_memo_of(tab, 12) and tab.address() == "/?week=12"
    expect opening(tab) == ["Crates 0 of 55", "Otto", "Heat the place by burning spare cocoa husks"]
    tab.reload()
  }
}

// A test's tab can't come from another site, so an earlier visit stands in for one. The handbook
// would stay open if Back only undid a change of address.
test "however many weeks have been chosen, one press of Back leaves the page" {
  tab = open_tab("/")
  tab.visit("/")
  for entry in ["12", "7"] { enter(tab, entry) }
  tab.click("Rules")
  expect tab.is_visible("Back to work")
  tab.back()
  expect not tab.is_visible("Back to work")
}

test "the address follows a week that's chosen in another tab, even while it's hidden" {
  (waiting, tab) = (open_tab("/"), open_tab("/"))
  if each(false, true) { waiting.hide() }
  enter(tab, "7")
  expect waiting.address() == "/?week=7"
}

test "the address is put right if Back brings up one that named an earlier week" {
  tab = open_tab("/")
  tab.visit("/?week=1#top")
  enter(tab, "7")
  tab.back()
  expect is_at_memo_of(tab, 7) and tab.address() == "/?week=7"
}

test "the address names no week that a link couldn't choose" {
  number = each(10_000, 0, -1, Int.max_value())
  tab = open_tab("/")
  tab.store(:local, "week", saved_after(number))
  expect tab.is_visible("Friday evening, week {number}") and tab.address() == "/"
}
