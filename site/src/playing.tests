// Steps that the page tests share.
//
// Week 1's Monday brings these, seven seconds apart. The first is 2.6 gaps along a belt of 5.
//
//   Priya  the salted caramel  grand  pro taste      con tradition  vat     +9  headstrong
//   Otto   the pipe repair     chore  pro safety     con money      ladder  +4  headstrong
//   Dot    the milk race       whim   pro tradition  con safety     van     -3  headstrong
//   Yuki   the rabbit mold     chore  pro money      con tradition          +3
//   Greta  the kippers         whim   pro tradition  con taste      oven    -3  headstrong
//   Inés   the love notes      whim   pro tradition  con money              +2
//   Jun    the slicer lesson   chore  pro safety     con money              +3  headstrong
import test_tabs { BrowserTab, css, open_tab }

// A tab whose belt has just been started.
pub fn at_work() -> BrowserTab {
  tab = open_tab("/")
  tab.set_frame_rate(5)
  tab.click("Start the belt")
  tab
}

pub fn choose(tab: BrowserTab, name: Str) { tab.click(css(".rider .from b", text: name)) }

pub fn pack(tab: BrowserTab, name: Str, box: Int) {
  choose(tab, name)
  tab.click("Pack into box {box}")
}

pub fn on_belt(tab: BrowserTab) -> List<Text> { tab.texts(css(".rider .from b")) }

pub fn chosen(tab: BrowserTab) -> List<Text> { tab.texts(css(".rider[aria-pressed=true] .from b")) }

pub fn senders_in(tab: BrowserTab, box: Int) -> List<Text> { tab.texts(css("#box-{box} .sender")) }

// `answer` is "yes" or "no".
pub fn stamp(tab: BrowserTab, box: Int, answer: Str, reason: Str) {
  tab.click(css("#box-{box} .reasons button", text: reason))
  tab.click(css("#box-{box} .rubber.{answer}"))
}
