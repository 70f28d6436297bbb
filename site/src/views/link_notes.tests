import test_tabs { BrowserTab, css, role, wait }
import ../rules/managers
import ../rules/play { Play }
import ../rules/week { Week }
import ../support/opening { at_work, open_game, saved_after, saved_in_play }
import ../support/playing { enter, is_at_memo_of, read_newsletter, senders_in, skip_to }
import ../support/screen { is_on_screen }

with test_tabs

const not_a_week = "That link isn’t to a week. Weeks go from 1 to 9999."

const must_wait =
  "That link is to week 7. Finish week 1 or start it over, and then follow the link again."

fn alerts(tab: BrowserTab) -> List<Text> { tab.texts(role(:alert)) }

test "a link that isn't to a week opens the saved game, with a line in sight until the belt starts" {
  set_time_limit(120s)
  tab = open_game(address: "/?week=2", touch_screen: (360, 640))
  expect alerts(tab).is_empty()
  for entry in ["0", "10000", "2.5", "seven", "", "-3", "%FF%", "9".repeat(2000)] {
    tab.visit("/?week={entry}")
    wait(1s)
    expect is_at_memo_of(tab, 2) and tab.address() == "/?week=2"
    expect alerts(tab) == [not_a_week] and is_on_screen(tab, role(:alert), (360, 640))
  }

  tab.tap("Start the belt")
  expect alerts(tab).is_empty()
}

test "there's no line for the plain address, another query, or a link to the week in play" {
  tab = open_game(address: each("/", "/?from=chat", "/?weeks=7", "/?week=1"), saved: saved_after(1))
  expect tab.is_visible("Friday evening, week 1") and alerts(tab).is_empty()
}

test "the line goes when a week is chosen, even the same one, and not for a look at the rules" {
  tab = open_game(address: "/?week=seven")
  for button in ["Gentle", "Rules", "Back to work"] {
    tab.click(button)
    expect alerts(tab) == [not_a_week]
  }

  enter(tab, each("1", "7"))
  expect alerts(tab).is_empty()
}

test "the line goes when the player moves on in another tab" {
  (tab, other) = (open_game(address: "/?week=seven"), open_game())
  expect alerts(tab) == [not_a_week]
  if each(false, true) { enter(other, "7") } else { other.click("Start the belt") }
  expect alerts(tab).is_empty()
}

test "the line stays while another tab plays on in the same day" {
  set_time_limit(120s)
  other = at_work()
  tab = open_game(address: "/?week=7")
  other.press("1")
  expect senders_in(tab, 1) == ["Priya"] and alerts(tab) == [must_wait]
}

test "the line stays if Start the belt only finds that another tab has got there first" {
  set_time_limit(120s)
  tab = open_game(address: "/?week=seven")
  var started = Play(Week(1))
  started.start_belt()
  tab.store(:local, "week", saved_in_play(started), is_heard: false)
  tab.click("Start the belt")
  expect tab.is_visible("Back to work") and alerts(tab) == [not_a_week]
}

test "the line goes at a turn of the page, even if another tab's save turns it back" {
  tab = open_game(address: "/?week=seven", saved: saved_after(1))
  var judged = Play(managers.play(1, managers.absent))
  judged.turn_page()
  tab.store(:local, "week", saved_in_play(judged), is_heard: false)
  expect alerts(tab) == [not_a_week]
  tab.click("Face the board")
  expect tab.is_visible("Friday evening, week 1") and alerts(tab).is_empty()
}

test "on a newsletter, the line goes when the page is turned" {
  (link, line) = each(("/?week=seven", not_a_week), ("/?week=7", must_wait))
  tab = open_game(address: link, saved: saved_after(1))
  expect tab.is_visible("Friday evening, week 1") and alerts(tab) == [line]
  tab.click("Face the board")
  expect alerts(tab).is_empty()
}

test "over a paused belt, the line is in the handbook until the belt goes on" {
  set_time_limit(120s)
  (link, line) = each(("/?week=seven", not_a_week), ("/?week=7", must_wait))
  tab = at_work(touch_screen: (360, 640))
  tab.visit(link)
  wait(1s)
  expect alerts(tab) == [line] and tab.texts(css("dialog [role=alert]")) == [line]
  expect is_on_screen(tab, role(:alert), (360, 640))
  tab.tap("Back to work")
  expect alerts(tab).is_empty()
}

test "at closing time the line takes no room from a phone's boxes, and goes with the newsletter" {
  set_time_limit(120s)
  size = each((360, 640), (844, 390))
  tab = at_work(touch_screen: size)
  wait(80s)
  boxes = tab.bounding_boxes(css(".box"))
  tab.visit("/?week=7")
  wait(1s)
  expect alerts(tab) == [must_wait] and tab.bounding_boxes(css(".box")) == boxes
  expect not tab.bounding_box(role(:alert)).overlaps(tab.bounding_box(css(".closing")))
  expect is_on_screen(tab, css("[role=alert], .closing, .box"), size)
  tab.tap("Read the newsletter")
  expect alerts(tab).is_empty()
}

test "at closing time the line is on the page once, whether or not the handbook is open" {
  set_time_limit(120s)
  tab = at_work()
  wait(80s)
  tab.visit("/?week=7")
  for (button, in_handbook) in [("Rules", 1), ("Back to work", 0)] {
    expect alerts(tab) == [must_wait]
    tab.click(button)
    expect tab.texts(css(".unfollowed")) == [must_wait] and tab.count(css(".unfollowed")) == 1
    expect tab.count(css(".handbook .unfollowed")) == in_handbook
  }

  tab.click("Read the newsletter")
  expect tab.count(css(".unfollowed")) == 0
}

test "once the week has been started over, the line points to where its number goes" {
  tab = open_game(address: "/?week=7", saved: saved_after(1))
  for button in ["Rules", "Start the week over", "Start over"] { tab.click(button) }
  expect alerts(tab)
    == ["That link is to week 7. To play it in place of this one, enter it beside “Go to week”."]
  tab.visit("/?week=7")
  expect is_at_memo_of(tab, 7) and alerts(tab).is_empty()
}

const hint = "This page’s address is a link to this week."

fn speaks_of_link(tab: BrowserTab) -> Bool {
  tab.has_text(css("main"), "a link") or tab.count(css(".link-hint")) > 0
}

// Lets every request fall, from Monday's memo to the board's verdict.
fn ignore_week(tab: BrowserTab) {
  tab.click("Start the belt")
  skip_to(tab, "Friday")
  read_newsletter(tab)
  tab.click("Face the board")
}

test "the address names a week on all of its screens, and its memo and verdict say so" {
  set_time_limit(480s)
  tab = open_game(address: "/?week=7", pace: :frantic)
  expect tab.is_visible(hint)
  always(() => tab.address() == "/?week=7", () => ignore_week(tab))
  expect tab.texts(css(".verdict, .figures dd"))[..3] == ["Dismissed", "−10 of 51", "−69"]
  expect tab.is_visible(hint)

  tab.click("Start week 8")
  expect tab.address() == "/?week=8" and tab.is_visible(hint)
  expect tab.is_visible("By Friday, make 48 crates and keep morale at 0 or better.")
}

test "past week 9999 the address names no week, and nothing speaks of a link" {
  set_time_limit(480s)
  tab = open_game(address: "/?week=9999", pace: :frantic)
  ignore_week(tab)
  expect speaks_of_link(tab)
  tab.click("Start week 10000")
  for _ in 0..2 {
    expect is_at_memo_of(tab, 10_000) and tab.address() == "/" and not speaks_of_link(tab)
    tab.reload()
  }

  ignore_week(tab)
  expect tab.is_visible("Start week 10001") and tab.address() == "/" and not speaks_of_link(tab)
}

test "only Monday's memo speaks of the link" {
  set_time_limit(120s)
  tab = open_game(pace: :frantic)
  expect speaks_of_link(tab)
  tab.click("Start the belt")
  read_newsletter(tab)
  tab.click("On to Tuesday")
  expect not speaks_of_link(tab)
}
