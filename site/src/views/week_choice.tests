import json
import test_tabs { BrowserTab, css, open_tab, role, wait }
import ../playing { enter, is_at_memo_of, on_belt, play_monday, read_newsletter }
import ../rules/managers
import ../rules/save { SavedWeek }

with test_tabs

fn after_week_one() -> BrowserTab {
  tab = open_tab("/")
  tab.store(:local, "week", json.encode(SavedWeek.of(managers.play(1, managers.absent))))
  tab.click("Face the board")
  tab
}

test "a week that's chosen on a first visit has its own requests and quota, in every tab" {
  (already_open, tab) = (open_tab("/"), open_tab("/"))
  enter(tab, "7")
  expect is_at_memo_of(tab, 7) and tab.is_focused("Start the belt")
  tab.reload()
  for shown in [tab, already_open] {
    expect is_at_memo_of(shown, 7) and on_belt(shown) == ["Lola", "Mabel", "Jun"]
    expect shown.texts(css(".rider .ask")) == [
      "Sell our misshapes at the busy market",
      "Bring back the 1926 violet cream",
      "Let people order from us online",
    ]
    expect shown.is_visible("By Friday, make 51 crates and keep morale at 0 or better.")
  }
}

test "no week can be entered once the belt has started, nor on Tuesday's memo" {
  set_time_limit(120s)
  tab = open_tab("/")
  tab.set_frame_rate(5)
  enter(tab, "7")
  expect tab.count(role(:field)) == 1
  tab.click("Start the belt")
  always(
    () => tab.count(role(:field)) == 0,
    () => {
      for button in ["Pause", "Back to work"] { tab.click(button) }
      read_newsletter(tab)
      tab.click("On to Tuesday")
    },
  )
}

test "an entry that isn't a week is refused with the range, and changes nothing" {
  set_time_limit(120s)
  is_on_verdict = each(true, false)
  tab = if is_on_verdict { after_week_one() } else { open_tab("/") }
  shown = css(".letterhead, .verdict, tbody td, .rider")
  (before, saved) = (tab.texts(shown), tab.stored(:local, "week"))
  expect tab.count(role(:alert)) == 0

  enter(tab, each("0", "10000", "-3", "−3", "2.5", "seven", ""))
  expect tab.texts(role(:alert)) == ["Enter a whole number from 1 to 9999."]
  expect tab.texts(shown) == before and tab.stored(:local, "week") == saved
  tab.reload()
  if is_on_verdict { tab.click("Face the board") }
  expect tab.texts(shown) == before
}

test "a week that's chosen on the verdict begins afresh" {
  tab = after_week_one()
  enter(tab, "10000")
  tab.type("Go to week", "9999")
  tab.press("enter")
  expect is_at_memo_of(tab, 9999) and tab.count(role(:alert)) == 0
  expect tab.texts(css(".standing")) == ["Crates 0 of 52", "Morale 0"]
  expect on_belt(tab)[0] == "Inés"
    and tab.texts(css(".rider .ask"))[0] == "Tie a giant bow on the chimney"
}

test "a refusal goes once a week is opened, even the one that was showing" {
  tab = open_tab("/")
  enter(tab, "seven")
  number = each(1, 7)
  enter(tab, "{number}")
  expect is_at_memo_of(tab, number)
    and tab.count(role(:alert)) == 0
    and tab.value("Go to week") == ""
}

test "a tab that slept through another's play can't choose a week over it" {
  set_time_limit(120s)
  playing_now = open_tab("/", browser: "elsewhere")
  playing_now.set_frame_rate(5)
  playing_now.click("Start the belt")
  if each(false, true) { play_monday(playing_now) }
  played = playing_now.stored(:local, "week")
  playing_now.close()

  asleep = if each(false, true) { after_week_one() } else { open_tab("/") }
  asleep.store(:local, "week", played, is_heard: false)
  enter(asleep, "7")
  expect asleep.stored(:local, "week") == played and asleep.count(role(:field)) == 0
}

test "on a phone, the chosen week's memo is shown from the top" {
  tab = open_tab("/")
  tab.resize(360, 640)
  enter(tab, "7")
  wait(1s)
  expect is_at_memo_of(tab, 7) and tab.bounding_box(css("main")).y == 0.0
  expect not tab.overflows_horizontally(css("html, main"))
}
