// Steps that the page tests share.
//
// Week 1's Monday brings these, seven seconds apart. The first is 2.95 gaps along a belt of 5.
//
//   Priya  the salted caramel  grand  pro taste      con tradition  vat     +9  headstrong
//   Otto   the pipe repair     chore  pro safety     con money      ladder  +4  headstrong
//   Dot    the milk race       whim   pro tradition  con safety     van     -3  headstrong
//   Yuki   the rabbit mold     chore  pro money      con tradition          +3
//   Greta  the kippers         whim   pro tradition  con taste      oven    -3  headstrong
//   Inés   the love notes      whim   pro tradition  con money              +2
//   Jun    the slicer lesson   chore  pro safety     con money              +3  headstrong
import test_tabs { BrowserTab, css, wait }

pub fn enter(tab: BrowserTab, entry: Str) {
  tab.type("Go to week", entry)
  tab.click("Open")
}

pub fn is_at_memo_of(tab: BrowserTab, number: Int) -> Bool {
  tab.texts(css(".letterhead, [aria-current=date]"))
    == ["Mon", "Pemberton’s Chocolates · Memo · Week {number}"]
}

pub fn choose(tab: BrowserTab, name: Str) { tab.click(css(".rider .from b", text: name)) }

pub fn pack(tab: BrowserTab, name: Str, box: Int) {
  choose(tab, name)
  tab.click("Pack into box {box}")
}

pub fn pack_by_touch(tab: BrowserTab, name: Str, box: Int) {
  tab.tap(css(".rider .from b", text: name))
  tab.tap("Pack into box {box}")
}

// By the keyboard, whose click comes up through the tray with no press before it.
pub fn put_one_back(tab: BrowserTab, box: Int) {
  button = css("#box-{box} .cell:first-child .put-back")
  if tab.count(button) == 0 { return }
  packed = tab.count(css(".cell"))
  tab.press_in(button, "enter")
  expect tab.count(css(".cell")) == packed - 1
}

// Moves the belt up a place, which brings more requests into sight.
pub fn hurry(tab: BrowserTab) {
  tab.press("h")
  wait(1s)
}

pub fn on_belt(tab: BrowserTab) -> List<Text> { tab.texts(css(".rider .from b")) }

pub fn chosen(tab: BrowserTab) -> List<Text> { tab.texts(css(".rider[aria-pressed=true] .from b")) }

// Each marked request on the belt, as in "Otto Appeal −2".
pub fn marked_on_belt(tab: BrowserTab) -> Text {
  tab.texts(css(".rider:has(.mark) :is(.from b, .mark)")).join(" ")
}

pub fn senders_in(tab: BrowserTab, box: Int) -> List<Text> { tab.texts(css("#box-{box} .sender")) }

// `answer` is "yes" or "no".
pub fn stamp(tab: BrowserTab, box: Int, answer: Str, reason: Str) {
  tab.click(css("#box-{box} .reasons button", text: reason))
  tab.click(css("#box-{box} .rubber.{answer}"))
}

// Box 1 approves Priya and Otto for safety, and box 2 refuses Dot and Greta for taste. Yuki, Inés
// and Jun fall off. That makes 16 crates, and changes morale by 0. It's the Monday that README.md
// works through, and views/newsletter.tests has its figures.
pub fn play_monday(tab: BrowserTab) {
  pack(tab, "Priya", 1)
  pack(tab, "Otto", 1)
  pack(tab, "Dot", 2)
  stamp(tab, 1, "yes", "Safety")
  wait(11s)
  pack(tab, "Greta", 2)
  stamp(tab, 2, "no", "Taste")
  read_newsletter(tab)
}

// Box 1 refuses Otto, Yuki and Inés for safety, so all three appeal, and the whim offends the other
// two. The rest fall off.
pub fn refuse_three(tab: BrowserTab) {
  pack(tab, "Otto", 1)
  wait(20s)
  for name in ["Yuki", "Inés"] { pack(tab, name, 1) }
  stamp(tab, 1, "no", "Safety")
  read_newsletter(tab)
}

// Box 1 has Otto, and box 2 has Priya and Dot. Both are approved for safety. Box 3 has Yuki, who's
// refused for the same reason.
pub fn stamp_two_boxes_alike(tab: BrowserTab) {
  wait(4s)
  for (name, box) in [("Priya", 2), ("Otto", 1), ("Dot", 2), ("Yuki", 3)] { pack(tab, name, box) }
  stamp(tab, 1, "yes", "Safety")
  stamp(tab, 2, "yes", "Safety")
  stamp(tab, 3, "no", "Safety")
}

// Lets the rest of the day's requests fall.
pub fn read_newsletter(tab: BrowserTab) {
  wait(80s)
  tab.click("Read the newsletter")
}

// Ignores every request from today until that day, and starts its belt.
pub fn skip_to(tab: BrowserTab, weekday: Str) {
  loop {
    read_newsletter(tab)
    has_arrived = tab.is_visible("On to {weekday}")
    tab.click(css(".newsletter footer button"))
    tab.click("Start the belt")
    if has_arrived { return }
  }
}

pub fn click_if_there(tab: BrowserTab, target: Str) {
  if tab.is_visible(target) { tab.click(target) }
}
