import test_tabs { BoundingBox, BrowserTab, css, open_blank_tab, open_tab, role, wait }
import ../playing { enter, is_at_memo_of, is_inside, phone, quiet_tab, saved_after }

with test_tabs

const not_a_week = "That link isn’t to a week. Weeks go from 1 to 9999."

const must_wait =
  "That link is to week 7. Finish week 1 or start it over, and then follow the link again."

fn alerts(tab: BrowserTab) -> List<Text> { tab.texts(role(:alert)) }

fn is_in_sight(tab: BrowserTab, target: Str, width: Int, height: Int) -> Bool {
  screen = BoundingBox { x: 0.0, y: 0.0, width: F64(width), height: F64(height) }
  tab.bounding_boxes(target).all(box => is_inside(box, screen))
}

test "a link that isn't to a week opens the saved game, with a line in sight until the belt starts" {
  set_time_limit(120s)
  tab = phone(360, 640)
  tab.visit("/?week=2")
  expect alerts(tab).is_empty()
  for entry in ["0", "10000", "2.5", "seven", "", "-3", "%FF%", "9".repeat(2000)] {
    tab.visit("/?week={entry}")
    wait(1s)
    expect is_at_memo_of(tab, 2) and tab.address() == "/?week=2"
    expect alerts(tab) == [not_a_week] and is_in_sight(tab, role(:alert), 360, 640)
  }

  tab.tap("Start the belt")
  expect alerts(tab).is_empty()
}

test "there's no line for the plain address, another query, or a link to the week in play" {
  tab = open_blank_tab()
  tab.store(:local, "week", saved_after(1))
  tab.visit(each("/", "/?from=chat", "/?weeks=7", "/?week=1"))
  expect tab.is_visible("Friday evening, week 1") and alerts(tab).is_empty()
}

test "the line goes when a week is chosen, even the same one, and not for a look at the rules" {
  tab = open_tab("/?week=seven")
  for button in ["Gentle", "Rules", "Back to work"] {
    tab.click(button)
    expect alerts(tab) == [not_a_week]
  }

  enter(tab, each("1", "7"))
  expect alerts(tab).is_empty()
}

test "the line goes when the player moves on in another tab" {
  (tab, other) = (open_tab("/?week=seven"), quiet_tab())
  expect alerts(tab) == [not_a_week]
  if each(false, true) { enter(other, "7") } else { other.click("Start the belt") }
  expect alerts(tab).is_empty()
}

test "on a newsletter, the line goes when the page is turned" {
  (link, line) = each(("/?week=seven", not_a_week), ("/?week=7", must_wait))
  tab = open_blank_tab()
  tab.store(:local, "week", saved_after(1))
  tab.visit(link)
  expect tab.is_visible("Friday evening, week 1") and alerts(tab) == [line]
  tab.click("Face the board")
  expect alerts(tab).is_empty()
}

test "over a paused belt, the line is in the handbook until the belt goes on" {
  set_time_limit(120s)
  (link, line) = each(("/?week=seven", not_a_week), ("/?week=7", must_wait))
  tab = phone(360, 640)
  tab.visit("/")
  tab.tap("Start the belt")
  tab.visit(link)
  wait(1s)
  expect alerts(tab) == [line] and tab.texts(css("dialog [role=alert]")) == [line]
  expect is_in_sight(tab, role(:alert), 360, 640)
  tab.tap("Back to work")
  expect alerts(tab).is_empty()
}

test "at closing time the line leaves a phone's boxes in sight, and goes with the newsletter" {
  set_time_limit(120s)
  (width, height) = each((360, 640), (844, 390))
  tab = phone(width, height)
  tab.visit("/")
  tab.tap("Start the belt")
  wait(80s)
  tab.visit("/?week=7")
  wait(1s)
  expect alerts(tab) == [must_wait]
  expect is_in_sight(tab, css("[role=alert], .closing, .box"), width, height)
  tab.tap("Read the newsletter")
  expect alerts(tab).is_empty()
}

test "once the week has been started over, the line points to where its number goes" {
  tab = open_blank_tab()
  tab.store(:local, "week", saved_after(1))
  tab.visit("/?week=7")
  for button in ["Rules", "Start the week over", "Start over"] { tab.click(button) }
  expect alerts(tab)
    == ["That link is to week 7. To play it in place of this one, enter it beside “Go to week”."]
  tab.visit("/?week=7")
  expect is_at_memo_of(tab, 7) and alerts(tab).is_empty()
}
