import test_tabs { BrowserTab, css, open_blank_tab }
import ./support/opening { at_work, open_game, saved_after }
import ./support/playing { enter, is_at_memo_of, on_belt, pack, read_newsletter, stamp }

with test_tabs

// The quota, and the first request on the belt.
fn opening(tab: BrowserTab) -> List<Text> {
  [tab.texts(css(".standing"))[0], on_belt(tab)[0], tab.texts(css(".rider .ask"))[0]]
}

test "the address follows the week that's entered, and is the same after a reload" {
  tab = open_game()
  expect is_at_memo_of(tab, 1) and tab.address() == "/?week=1"
  enter(tab, "12")
  for _ in 0..2 {
    expect is_at_memo_of(tab, 12) and tab.address() == "/?week=12"
    expect opening(tab) == ["Crates 0 of 55", "Otto", "Heat the place by burning spare cocoa husks"]
    tab.reload()
  }
}

// A test's tab can't come from another site, so an earlier visit stands in for one. The handbook
// would stay open if Back only undid a change of address.
test "however many weeks have been chosen, one press of Back leaves the page" {
  tab = open_game()
  tab.visit("/")
  for entry in ["12", "7"] { enter(tab, entry) }
  tab.click("Rules")
  expect tab.is_visible("Back to work")
  tab.back()
  expect not tab.is_visible("Back to work")
}

test "the address follows a week that's chosen in another tab, even while it's hidden" {
  (waiting, tab) = (open_game(), open_game())
  if each(false, true) { waiting.hide() }
  enter(tab, "7")
  expect waiting.address() == "/?week=7"
}

test "the address is put right if Back brings up one that named an earlier week" {
  tab = open_game()
  tab.visit("/?week=1#top")
  enter(tab, "7")
  tab.back()
  expect is_at_memo_of(tab, 7) and tab.address() == "/?week=7"
}

test "the address names no week that a link couldn't choose" {
  number = each(10_000, 0, -1, Int.max_value())
  tab = open_game()
  tab.store(:local, "week", saved_after(number))
  expect tab.is_visible("Friday evening, week {number}") and tab.address() == "/"
}

test "a link opens its week's memo, which the plain address then opens too" {
  linked = open_game(address: "/?week=7")
  expect is_at_memo_of(linked, 7) and on_belt(linked) == ["Lola", "Mabel", "Jun"]
  expect linked.texts(css(".orders b, .goal, .rider .ask")) == [
    "Sell our misshapes at the busy market",
    "Bring back the 1926 violet cream",
    "Let people order from us online",
    "7 requests.",
    "3 boxes of 4.",
    "By Friday, make 51 crates and keep morale at 0 or better.",
  ]
  shown = linked.screen()
  linked.close()

  plain = open_game()
  expect plain.screen() == shown and plain.address() == "/?week=7"
}

test "a link gives all that entering its number does" {
  number = each(1, 2, 12, 500, 9999)
  (linked, entered) = (open_game(address: "/?week={number}"), open_game(browser: "a friend's"))
  enter(entered, "{number}")
  expect linked.screen() == entered.screen()
  expect linked.stored(:local, "week") == entered.stored(:local, "week")
}

test "a link that's followed in a second tab takes the first one with it" {
  for tab in [open_game(address: "/?week=12"), open_game(address: "/?week=2")] {
    expect is_at_memo_of(tab, 2) and tab.address() == "/?week=2"
    expect opening(tab) == ["Crates 0 of 53", "Dot", "Have the van play our old jingle"]
  }
}

test "a link's number is read as an entry is, and the rest of the query is ignored" {
  tab = open_game(
    address: each("/?week=007", "/?week=%207", "/?from=chat&week=7", "/?week=7&week=8#top")
  )
  expect is_at_memo_of(tab, 7) and tab.address() == "/?week=7"
  tab.visit("/?week=9999")
  expect opening(tab) == ["Crates 0 of 52", "Inés", "Tie a giant bow on the chimney"]
}

test "a link takes back nothing of a week that's under way, in any tab" {
  set_time_limit(120s)
  playing_now = at_work(pace: :frantic)
  pack(playing_now, "Otto", 1)
  stamp(playing_now, 1, "no", "Money")
  if each(false, true) { read_newsletter(playing_now) }
  saved = playing_now.stored(:local, "week")

  linked = open_game(address: each("/?week=7", "/?week=1"))
  for tab in [playing_now, linked] {
    expect tab.texts(css(".imprint")) == ["NO We can’t afford it"] and tab.address() == "/?week=1"
    expect tab.stored(:local, "week") == saved
  }
}

test "a link waits for the verdict to be seen, and then begins its week, even the same one" {
  number = each(1, 7)
  tab = open_game(saved: saved_after(1))
  expect open_game(address: "/?week={number}").is_visible("Friday evening, week 1")
  tab.click("Face the board")
  for shown in [open_game(address: "/?week={number}"), tab] {
    expect is_at_memo_of(shown, number) and shown.address() == "/?week={number}"
  }
}

test "a reload isn't a link, so it doesn't start a judged week again" {
  tab = open_game(saved: saved_after(1))
  tab.click("Face the board")
  for _ in 0..2 {
    tab.reload()
    expect tab.is_visible("Friday evening, week 1") and tab.address() == "/?week=1"
  }
}

test "a tab that slept through a change of week opens the saved game, by a reload or by Back" {
  tab = open_game(address: "/?week=7")
  if each(false, true) {
    tab.store(:local, "week", `{"number":12}`, is_heard: false)
    tab.reload()
  } else {
    tab.visit("/?week=12")
    tab.back()
  }

  expect is_at_memo_of(tab, 12) and tab.address() == "/?week=12"
}

test "a link works in a browser that can't save, and so does a reload of it" {
  tab = open_blank_tab()
  tab.set_storage_full(true)
  tab.visit("/?week=7")
  expect is_at_memo_of(tab, 7) and tab.stored(:local, "week") is none
  tab.reload()
  expect is_at_memo_of(tab, 7) and tab.address() == "/?week=7"
}

test "a link doesn't replace a spoiled save before the memo has apologized for it" {
  spoiled = each("not JSON", saved_after(1).replace("the pipe repair", "the moat"))
  tab = open_game(address: each("/?week=1", "/?week=7"), saved: spoiled)
  expect is_at_memo_of(tab, 1) and tab.count(css(".apology")) == 1
  expect tab.stored(:local, "week") == spoiled and tab.address() == "/?week=1"
}
