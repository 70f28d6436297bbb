import test_tabs { css, role, wait }
import ../support/opening { at_verdict, open_game, saved_after }
import ../support/playing { enter, is_at_memo_of, on_belt, read_newsletter }

with test_tabs

test "a week that's chosen on a first visit has its own requests and quota, in every tab" {
  (already_open, tab) = (open_game(), open_game())
  enter(tab, "7")
  expect is_at_memo_of(tab, 7) and tab.is_focused("Start the belt")
  tab.reload()
  for shown in [tab, already_open] {
    expect is_at_memo_of(shown, 7) and on_belt(shown) == ["Lola", "Mabel", "Jun"]
    expect shown.texts(css(".rider .ask")) == [
      "Sell our misshapes at the busy market",
      "Bring back the 1926 violet cream",
      "Let people order from us online",
    ]
    expect shown.is_visible("By Friday, make 51 crates and keep morale at 0 or better.")
  }
}

test "no week can be entered once the belt has started, nor on Tuesday's memo" {
  set_time_limit(120s)
  tab = open_game()
  enter(tab, "7")
  expect tab.count(role(:field)) == 1
  tab.click("Start the belt")
  always(
    () => tab.count(role(:field)) == 0,
    () => {
      for button in ["Pause", "Back to work"] { tab.click(button) }
      read_newsletter(tab)
      tab.click("On to Tuesday")
    },
  )
}

test "an entry that isn't a week is refused with the range, and changes nothing" {
  set_time_limit(120s)
  is_on_verdict = each(true, false)
  tab = if is_on_verdict { at_verdict(saved_after(1)) } else { open_game() }
  shown = css(".letterhead, .verdict, tbody td, .rider")
  (before, saved) = (tab.texts(shown), tab.stored(:local, "week"))
  expect tab.count(role(:alert)) == 0

  enter(tab, each("0", "10000", "-3", "−3", "2.5", "seven", ""))
  expect tab.texts(role(:alert)) == ["Enter a whole number from 1 to 9999."]
  expect tab.texts(shown) == before and tab.stored(:local, "week") == saved
  tab.reload()
  if is_on_verdict { tab.click("Face the board") }
  expect tab.texts(shown) == before
}

test "a week that's chosen on the verdict begins afresh" {
  tab = at_verdict(saved_after(1))
  enter(tab, "10000")
  tab.type("Go to week", "9999")
  tab.press("enter")
  expect is_at_memo_of(tab, 9999) and tab.count(role(:alert)) == 0
  expect tab.texts(css(".standing")) == ["Crates 0 of 52", "Morale 0"]
  expect on_belt(tab)[0] == "Inés"
    and tab.texts(css(".rider .ask"))[0] == "Tie a giant bow on the chimney"
}

test "a refusal goes once a week is opened, even the one that was showing" {
  tab = open_game()
  enter(tab, "seven")
  number = each(1, 7)
  enter(tab, "{number}")
  expect is_at_memo_of(tab, number)
    and tab.count(role(:alert)) == 0
    and tab.value("Go to week") == ""
}

test "on a phone, the chosen week's memo is shown from the top" {
  tab = open_game()
  tab.resize(360, 640)
  enter(tab, "7")
  wait(1s)
  expect is_at_memo_of(tab, 7) and tab.bounding_box(css("main")).y == 0.0
  expect not tab.overflows_horizontally(css("html, main"))
}
