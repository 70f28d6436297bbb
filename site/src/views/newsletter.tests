import test_tabs { BrowserTab, css, wait }
import ../rules/managers { play_day }
import ../rules/week { Week }
import ../support/opening { at_work, open_game, saved_at_newsletter }
import ../support/playing {
  on_belt, pack, play_monday, read_newsletter, refuse_three, skip_to, stamp, stamp_two_boxes_alike,
}

with test_tabs

test "the newsletter reports every request, and its figures add up" {
  set_time_limit(120s)
  tab = at_work()
  play_monday(tab)
  expect tab.texts(css(".headline")) == ["Three cheers for the salted caramel"]
  expect tab.count(css(".photo .reason-taste")) == 1 and tab.count(css(".photo .scowl")) == 0
  expect tab.texts(css(".story small"))
    == ["Priya, approved in box 1", "Otto, approved in box 1", "Jun, went ahead unanswered"]
  expect tab.has_text(
    css(".story", showing: "The pipe repair"),
    "The pipe has stopped screaming. Several staff have learned each other’s names.",
  )
  expect tab.texts(css(".story .change")) == ["+9", "+4", "+3"]
  expect tab.texts(css(".shelved")) == [
    "The milk race would have cost 3 crates. Dot, refused in box 2",
    "The rabbit mold would have made 3 crates. Yuki, gave up unanswered",
    "The kippers would have cost 3 crates. Greta, refused in box 2",
    "The love notes would have made 2 crates. Inés, gave up unanswered",
  ]
  expect tab.texts(css(".imprint")) == ["YES It’s safer", "NO It’d spoil the taste"]
  expect tab.texts(css(".quote small")) == [
    "Priya, food chemist: irrelevant reason",
    "Otto, boilerman: good reason, inspired",
    "Dot, van driver: irrelevant reason",
    "Greta, roaster: good reason",
    "Yuki, mold maker: ignored",
    "Inés, wrapper: ignored",
    "Jun, apprentice: ignored",
  ]
  expect tab.texts(css(".quote .change")) == ["0", "+4", "−2", "+1", "−1", "−1", "−1"]
  expect tab.texts(css(".quote q")) == [
    "Safer? Who are we protecting with the salted caramel?",
    "Right answer, right reason. Hmph. Good. Hearing about the salted caramel has got my steam up.",
    "Taste? Nobody was asked to lick the milk race.",
    "True. I’ll let that one cool.",
    "I suppose the rabbit mold will never take shape now.",
    "It was probably silly of me to ask about the love notes.",
    "I heard a thud, and thought it was a stamp for the slicer lesson.",
  ]
  expect tab.texts(css(".totals dd")) == ["+16", "0"]
  expect tab.texts(css(".tomorrow")) == ["Stop press. Dot (the milk race) will appeal tomorrow."]
}

test "each person is quoted once, under their own box, even if two boxes got the same stamp" {
  set_time_limit(120s)
  tab = at_work()
  stamp_two_boxes_alike(tab)
  read_newsletter(tab)
  expect tab.texts(css(".gossip h4, .gossip .imprint, .gossip .quote small")) == [
    "Box 1",
    "YES It’s safer",
    "Otto, boilerman: good reason",
    "Box 2",
    "YES It’s safer",
    "Priya, food chemist: irrelevant reason, offended",
    "Dot, van driver: backwards reason, inspired",
    "Box 3",
    "NO It isn’t safe",
    "Yuki, mold maker: irrelevant reason",
    "Off the end of the belt",
    "Greta, roaster: ignored",
    "Inés, wrapper: ignored",
    "Jun, apprentice: ignored",
  ]
  expect tab.texts(css(".story small"))[..2]
    == ["Priya, approved in box 2", "Otto, approved in box 1"]
}

test "there's no newsletter until the last packed box is stamped" {
  set_time_limit(120s)
  tab = at_work()
  pack(tab, "Priya", 3)
  wait(2m)
  expect tab.is_visible("The belt has stopped.") and not tab.is_visible("Read the newsletter")
  stamp(tab, 3, "yes", "Taste")
  expect tab.is_focused("Read the newsletter")
}

test "the next day has new requests and empty boxes" {
  set_time_limit(120s)
  tab = at_work()
  play_monday(tab)
  tab.click("On to Tuesday")
  expect on_belt(tab) == ["Dot", "Priya", "Cedric"] and tab.count(css(".fallen")) == 0
  tab.click("Start the belt")
  expect tab.count(css(".gap")) == 12
}

// On Wednesday, Greta's fast roast (-5), Jun's pretzel bar (+3) and Priya's popping candy (-4) all
// need the oven. Priya is headstrong.
test "everyone who's approved for the oven clashes, and the manager is warned" {
  set_time_limit(120s)
  tab = at_work()
  skip_to(tab, "Wednesday")
  wait(13s)
  pack(tab, "Greta", 1)
  expect tab.count(css(".clash")) == 0 and tab.count(css(".taken")) == 0
  stamp(tab, 1, "yes", "Money")
  expect tab.texts(css(".rider .taken")) == ["oven taken"]
  pack(tab, "Jun", 2)
  expect tab.texts(css(".rubber.yes .clash")) == ["Clash: the oven"]
  expect tab.texts(css(".cell .taken")) == ["oven taken"]
  stamp(tab, 2, "yes", "Taste")
  expect tab.texts(css(".feelings"))
    == ["Greta good reason, in a clash", "Jun good reason, in a clash"]

  read_newsletter(tab)
  expect tab.texts(css(".headline"))
    == ["The fast roast, the pretzel bar and the ton of popping candy go into same oven"]
  expect tab.is_visible("Wednesday evening, week 1")
  expect tab.texts(css(".clash p b")) == ["Clash over the oven."]
  expect tab.has_text(css(".clash"), "Jun was promised it for the pretzel bar. Priya just took it")
  expect tab.texts(css(".clash .change")) == ["−15"]
  expect tab.texts(css(".quote .change"))[..2] == ["+1", "+1"]
}

test "a request that was turned down isn't said to have been worth crates if it would have clashed" {
  set_time_limit(120s)
  tab = at_work()
  skip_to(tab, "Wednesday")
  wait(13s)
  pack(tab, "Jun", 1)
  stamp(tab, 1, "no", "Tradition")
  read_newsletter(tab)
  expect tab.texts(css(".shelved", showing: "The pretzel bar")) == [
    "The pretzel bar would have clashed over the oven, or made 3 crates without the clash. Jun, refused in box 1",
  ]
}

test "a figure that has today's spirits in it isn't promised for another day" {
  set_time_limit(120s)
  tab = at_work()
  refuse_three(tab)
  for button in ["On to Tuesday", "Start the belt"] { tab.click(button) }
  pack(tab, "Otto", 1)
  stamp(tab, 1, "no", "Money")
  read_newsletter(tab)
  expect tab.texts(css(".shelved", showing: "The pipe repair")) == [
    "The pipe repair would have clashed over the ladder, or made 2 crates without the clash. That includes −2 for Otto’s bad spirits. Otto, refused in box 1, on appeal",
  ]
}

test "a fallen appeal goes ahead, spirits are credited, and each fallen request is named" {
  set_time_limit(120s)
  tab = at_work()
  play_monday(tab)
  for button in ["On to Tuesday", "Start the belt"] { tab.click(button) }
  read_newsletter(tab)
  expect tab.texts(css(".totals dd")) == ["−1", "−10"] and tab.count(css(".tomorrow")) == 0
  expect tab.texts(css(".story .change")) == ["−8", "+7", "+4", "−4", "−3", "+3"]
  expect tab.texts(css(".story small"))[4] == "Dot, went ahead unanswered, on appeal"
  expect tab.texts(css(".spirits-note")) == ["That includes +2 for Otto’s good spirits."]
  expect tab.has_text(css(".story", showing: "The taped valve"), "Otto’s good spirits")
  expect tab.texts(css(".quote .change"))[0] == "−2"
  expect tab.texts(css(".quote q")) == [
    "Second lap for this one. No red light for the milk race, so I put my foot down.",
    "Hearing no objection to the turnip bar, I began the experiment.",
    "I have written off the blinking scheme.",
    "I waited up all day for news of the ghost’s wages.",
    "I heard a thud, and thought it was a stamp for the website.",
    "I wasn’t going to let the toasted almonds go cold.",
    "Being ignored about the end of the sprout cream leaves a long, flat aftertaste.",
    "Nobody said I couldn’t, so that was the taped valve settled.",
    "No comment on the sign means yes, darling.",
  ]
}

test "an appeal clashes like any request, and what would have happened uses the changed worth" {
  set_time_limit(120s)
  tab = at_work()
  refuse_three(tab)
  expect tab.texts(css(".totals dd")) == ["+6", "−15"]
  expect tab.texts(css(".tomorrow")) == [
    "Stop press. Otto (the pipe repair), Yuki (the rabbit mold) and Inés (the love notes) will appeal tomorrow.",
  ]
  for button in ["On to Tuesday", "Start the belt"] { tab.click(button) }
  pack(tab, "Otto", 1)
  pack(tab, "Yuki", 2)
  stamp(tab, 2, "no", "Tradition")
  wait(44s)
  pack(tab, "Lola", 1)
  stamp(tab, 1, "yes", "Safety")
  read_newsletter(tab)

  expect tab.texts(css(".clash p b, .clash .change")) == ["Clash over the ladder.", "−4"]
  expect tab.texts(css(".shelved", showing: "The rabbit mold")) == [
    "The rabbit mold would have made 1 crate. That includes −2 for Yuki’s bad spirits. Yuki, refused in box 2, on appeal",
  ]

  // The clash would have cost the same whatever Otto's spirits.
  expect tab.count(css(".spirits-note")) == 1
  expect tab.has_text(css(".story", showing: "The love notes"), "+2")
  expect tab.has_text(css(".quote", showing: "Inés, wrapper: ignored on appeal"), "−2")
  expect tab.texts(css(".totals dd")) == ["+5", "−9"]
}

test "on Friday nothing speaks of an appeal, and a worth of 0 would have made no difference" {
  set_time_limit(120s)
  var week = Week(1)
  play_day(edit week, [([:priya, :yuki], :yes, :taste)])
  for _ in 0..2 { play_day(edit week, []) }

  // Thursday's box inspires Cedric.
  play_day(edit week, [([:otto, :cedric], :yes, :money)])
  tab = open_game(saved: saved_at_newsletter(week))
  for button in ["On to Friday", "Start the belt"] { tab.click(button) }
  wait(30s)
  pack(tab, "Cedric", 1)
  tab.click(css("#box-1 .reasons button", text: "Safety"))
  expect tab.texts(css(".cell .mark")) == ["+2"] and not speaks_of_appeal(tab)
  tab.click(css("#box-1 .rubber.no"))
  expect not speaks_of_appeal(tab)
  read_newsletter(tab)
  expect tab.has_text(css(".shelved", showing: "The swan quill"), "would have made no difference.")
  expect not speaks_of_appeal(tab) and tab.texts(css(".standing b")) == ["−11", "−57"]
}

fn speaks_of_appeal(tab: BrowserTab) -> Bool { tab.screen().lower_ascii().contains("appeal") }
