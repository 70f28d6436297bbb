import test_tabs { BrowserTab, css, role, wait }
import ../support/opening { at_work, open_game, saved_after }
import ../support/playing { enter, is_at_memo_of, read_newsletter, skip_to }
import ../support/screen { is_on_screen }

with test_tabs

const not_a_week = "That link isn’t to a week. Weeks go from 1 to 9999."

const must_wait =
  "That link is to week 7. Finish week 1 or start it over, and then follow the link again."

fn alerts(tab: BrowserTab) -> List<Text> { tab.texts(role(:alert)) }

test "a link that isn't to a week opens the saved game, with a line in sight until the belt starts" {
  set_time_limit(120s)
  tab = open_game(address: "/?week=2", touch_screen: (360, 640))
  expect alerts(tab).is_empty()
  for entry in ["0", "10000", "2.5", "seven", "", "-3", "%FF%", "9".repeat(2000)] {
    tab.visit("/?week={entry}")
    wait(1s)
    expect is_at_memo_of(tab, 2) and tab.address() == "/?week=2"
    expect alerts(tab) == [not_a_week] and is_on_screen(tab, role(:alert), (360, 640))
  }

  tab.tap("Start the belt")
  expect alerts(tab).is_empty()
}

test "there's no line for the plain address, another query, or a link to the week in play" {
  tab = open_game(address: each("/", "/?from=chat", "/?weeks=7", "/?week=1"), saved: saved_after(1))
  expect tab.is_visible("Friday evening, week 1") and alerts(tab).is_empty()
}

test "the line goes when a week is chosen, even the same one, and not for a look at the rules" {
  tab = open_game(address: "/?week=seven")
  for button in ["Gentle", "Rules", "Back to work"] {
    tab.click(button)
    expect alerts(tab) == [not_a_week]
  }

  enter(tab, each("1", "7"))
  expect alerts(tab).is_empty()
}

test "the line goes when the player moves on in another tab" {
  (tab, other) = (open_game(address: "/?week=seven"), open_game())
  expect alerts(tab) == [not_a_week]
  if each(false, true) { enter(other, "7") } else { other.click("Start the belt") }
  expect alerts(tab).is_empty()
}

test "on a newsletter, the line goes when the page is turned" {
  (link, line) = each(("/?week=seven", not_a_week), ("/?week=7", must_wait))
  tab = open_game(address: link, saved: saved_after(1))
  expect tab.is_visible("Friday evening, week 1") and alerts(tab) == [line]
  tab.click("Face the board")
  expect alerts(tab).is_empty()
}

test "over a paused belt, the line is in the handbook until the belt goes on" {
  set_time_limit(120s)
  (link, line) = each(("/?week=seven", not_a_week), ("/?week=7", must_wait))
  tab = at_work(touch_screen: (360, 640))
  tab.visit(link)
  wait(1s)
  expect alerts(tab) == [line] and tab.texts(css("dialog [role=alert]")) == [line]
  expect is_on_screen(tab, role(:alert), (360, 640))
  tab.tap("Back to work")
  expect alerts(tab).is_empty()
}

test "at closing time the line takes no room from a phone's boxes, and goes with the newsletter" {
  set_time_limit(120s)
  size = each((360, 640), (844, 390))
  tab = at_work(touch_screen: size)
  wait(80s)
  boxes = tab.bounding_boxes(css(".box"))
  tab.visit("/?week=7")
  wait(1s)
  expect alerts(tab) == [must_wait] and tab.bounding_boxes(css(".box")) == boxes
  expect not tab.bounding_box(role(:alert)).overlaps(tab.bounding_box(css(".closing")))
  expect is_on_screen(tab, css("[role=alert], .closing, .box"), size)
  tab.tap("Read the newsletter")
  expect alerts(tab).is_empty()
}

test "once the week has been started over, the line points to where its number goes" {
  tab = open_game(address: "/?week=7", saved: saved_after(1))
  for button in ["Rules", "Start the week over", "Start over"] { tab.click(button) }
  expect alerts(tab)
    == ["That link is to week 7. To play it in place of this one, enter it beside “Go to week”."]
  tab.visit("/?week=7")
  expect is_at_memo_of(tab, 7) and alerts(tab).is_empty()
}

const hint = "This page’s address is a link to this week."

fn speaks_of_link(tab: BrowserTab) -> Bool {
  tab.has_text(css("main"), "a link") or tab.count(css(".link-hint")) > 0
}

// Lets every request fall, from Monday's memo to the board's verdict.
fn ignore_week(tab: BrowserTab) {
  tab.click("Start the belt")
  skip_to(tab, "Friday")
  read_newsletter(tab)
  tab.click("Face the board")
}

test "the address names a week on all of its screens, and its memo and verdict say so" {
  set_time_limit(120s)
  tab = open_game(address: "/?week=7", pace: :frantic)
  expect tab.is_visible(hint)
  always(() => tab.address() == "/?week=7", () => ignore_week(tab))
  expect tab.texts(css(".verdict, .figures dd"))[..3] == ["Dismissed", "−10 of 51", "−69"]
  expect tab.is_visible(hint)

  tab.click("Start week 8")
  expect tab.address() == "/?week=8" and tab.is_visible(hint)
  expect tab.is_visible("By Friday, make 48 crates and keep morale at 0 or better.")
}

test "past week 9999 the address names no week, and nothing speaks of a link" {
  set_time_limit(120s)
  tab = open_game(address: "/?week=9999", pace: :frantic)
  ignore_week(tab)
  expect speaks_of_link(tab)
  tab.click("Start week 10000")
  for _ in 0..2 {
    expect is_at_memo_of(tab, 10_000) and tab.address() == "/" and not speaks_of_link(tab)
    tab.reload()
  }

  ignore_week(tab)
  expect tab.is_visible("Start week 10001") and tab.address() == "/" and not speaks_of_link(tab)
}

test "only Monday's memo speaks of the link" {
  tab = open_game(pace: :frantic)
  expect speaks_of_link(tab)
  tab.click("Start the belt")
  read_newsletter(tab)
  tab.click("On to Tuesday")
  expect not speaks_of_link(tab)
}
