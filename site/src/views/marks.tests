import test_tabs { BrowserTab, css, wait }
import ../support/opening { at_work, open_game }
import ../support/playing { marked_on_belt, pack, play_monday, refuse_three }

with test_tabs

// Lets the day go by, and gives each request's sender and marks as it comes to the front.
fn whole_belt(tab: BrowserTab) -> List<Text> {
  var seen = List<Text>()
  while tab.count(css(".rider")) > 0 {
    first = tab.texts(css(".rider:first-child :is(.from b, .mark)")).join(" ")
    if seen.last() != first { seen.push(first) }
    wait(2s)
  }

  seen
}

test "the belt marks just the appeals and the changed worths, after a reload and in a second tab too" {
  set_time_limit(120s)
  tab = at_work()
  play_monday(tab)
  how = each("straight on", "reload", "second tab")
  if how == "reload" { tab.reload() }
  shown = if how == "second tab" { open_game() } else { tab }
  for button in ["On to Tuesday", "Frantic", "Start the belt"] { shown.click(button) }
  expect shown.texts(css(".rider .ask"))[0] == "Race the milkman, like my dad did"
  expect whole_belt(shown)
    == ["Dot Appeal", "Priya", "Cedric", "Nigel", "Jun", "Greta", "Hugo", "Otto +2", "Lola"]
}

test "a request keeps its marks in a box, and its tag says that an appeal goes ahead if ignored" {
  set_time_limit(120s)
  tab = at_work()
  expect tab.count(css(".mark")) == 0
  refuse_three(tab)
  tab.click("On to Tuesday")
  expect marked_on_belt(tab) == "Otto Appeal −2 Yuki Appeal −2 Inés Appeal"

  // Inés isn't headstrong, and isn't fed up.
  expect tab.texts(css(".staff li")).has("Inés −2")
  expect tab.texts(css(".rider .temper"))[2] == "If ignored: does it"

  tab.click("Start the belt")
  wait(4s)
  for (name, box) in [("Otto", 1), ("Inés", 2), ("Priya", 3)] { pack(tab, name, box) }
  for _ in 0..2 {
    expect [1, 2, 3].map(box => tab.texts(css("#box-{box} .mark")).join(" "))
      == ["Appeal −2", "Appeal", ""]
    expect marked_on_belt(tab) == "Yuki Appeal −2"
    tab.reload()
  }
}
