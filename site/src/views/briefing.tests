import test_tabs { css, wait }
import ../support/opening { at_work, open_game }
import ../support/playing { pack, play_monday, read_newsletter, refuse_three, stamp }

with test_tabs

// Week 1's good requests add up to 110 crates, of which the board wants 40%.
test "the memo and the top bar give the goal and the standing" {
  set_time_limit(120s)
  tab = open_game()
  expect tab.texts(css(".orders b")) == ["7 requests.", "3 boxes of 4."]
  expect tab.is_visible("By Friday, make 44 crates and keep morale at 0 or better.")
  expect tab.texts(css(".standing")) == ["Crates 0 of 44", "Morale 0"]
  tab.click("Start the belt")
  play_monday(tab)
  tab.click("On to Tuesday")
  expect tab.texts(css(".standing")) == ["Crates 16 of 44", "Morale 0"]
  expect tab.texts(css(".appeals, .orders b, .goal")) == [
    "Back on appeal, and first on the belt: Dot (the milk race).",
    "9 requests.",
    "3 boxes of 4.",
    "By Friday, make 44 crates and keep morale at 0 or better.",
  ]
  expect (tab.attribute(css(".meter span"), "style") else "").contains("36%")
  expect tab.texts(css("[aria-current=date]")) == ["Tue"]
  expect tab.texts(css(".staff li")).filter(text => not text.ends_with(" 0"))
    == ["Otto +4", "Dot −2", "Greta +1", "Inés −1", "Jun −1", "Yuki −1"]

  // Of Tuesday's nine, these go ahead: -3 -8 +7 +4 -4 +3. The first is Dot's appeal, and Otto is in
  // good spirits.
  tab.click("Start the belt")
  read_newsletter(tab)
  expect tab.texts(css(".standing")) == ["Crates 15 of 44", "Morale −10"]
}

test "the memo counts a belt that appeals have lengthened, and names them for that day alone" {
  set_time_limit(120s)
  tab = at_work()
  refuse_three(tab)
  tab.click("On to Tuesday")
  expect tab.is_visible("11 requests.") and tab.is_visible("8 more to come")
  expect tab.texts(css(".appeals")) == [
    "Back on appeal, and first on the belt: Otto (the pipe repair), Yuki (the rabbit mold) and Inés (the love notes).",
  ]
  tab.click("Start the belt")
  read_newsletter(tab)
  tab.click("On to Wednesday")
  expect tab.is_visible("11 requests.") and tab.count(css(".appeals")) == 0
}

test "someone who's fed up is named in the memo, and stops waiting for an answer" {
  set_time_limit(120s)
  tab = at_work()
  wait(4s)
  pack(tab, "Yuki", 1)
  stamp(tab, 1, "no", "Money")
  read_newsletter(tab)
  tab.click("On to Tuesday")
  expect tab.is_visible("Fed up, and will go ahead if ignored: Yuki.")

  // Of the first three on the belt, Yuki is back on appeal, and Priya was ignored on Monday.
  expect tab.count(css(".rider .scowl")) == 2
  tab.click("Start the belt")
  read_newsletter(tab)
  tab.click("On to Wednesday")
  expect tab.texts(css(".rider .from b"))[1] == "Yuki"
  expect tab.texts(css(".rider .temper"))
    == ["If ignored: does it", "If ignored: does it", "If ignored: drops it"]

  // Yuki's is the second to fall, after 3.05 gaps of five seconds.
  tab.click("Start the belt")
  wait(17s)
  expect tab.has_text(css(".mutter"), "Unanswered, Yuki goes ahead")
}
