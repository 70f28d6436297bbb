import crc
import ./managers { Plan, absent, always, carry_out, play, thoughtful }

type WeekNumber = Int where 1 <= it <= 100_000

test "no request comes twice in a week, and nobody sends two in a day" (number: WeekNumber) {
  days = Weekday.all.map(weekday => deal(number, weekday))
  expect days.map(day => Set.of(day.map(request => request.sender)).size) == [7, 9, 11, 12, 14]
  expect Set.of(days.flat_map(day => day.map(request => request.topic))).size == 53
}

expect deal(1, :monday) != deal(2, :monday)

fn dealt_in(number: Int) -> List<Text> {
  Weekday.all.flat_map(weekday => deal(number, weekday)).map(request => request.topic)
}

// Friends compare weeks by number, and a saved day is played again if its deal has changed.
test "the first twenty weeks keep their quotas, and their first and last requests" {
  expect List.filled_by(20, i => (Week(i + 1).quota(), dealt_in(i + 1)[0], dealt_in(i + 1)[52]))
    == [
      (44, "the salted caramel", "the seaside trip"),
      (53, "the jingle", "the locked door"),
      (53, "the sign", "the chimney bow"),
      (54, "the truffle blimp", "the garlic toffee"),
      (57, "the bean deal", "the market stall"),
      (47, "the musket salute", "the husk boiler"),
      (51, "the market stall", "the world tour"),
      (48, "the wax Santas", "the brakes"),
      (51, "the battery", "the violet cream"),
      (52, "the turnip bar", "the turbo belt"),
      (51, "the scrubbing", "the turbo belt"),
      (55, "the husk boiler", "the bath"),
      (52, "the lost recipe", "the oven door"),
      (48, "the tiny helmets", "the jar labels"),
      (56, "the love notes", "the single wrapper"),
      (42, "the jar labels", "the prize batch"),
      (50, "the ton of popping candy", "the invoices"),
      (49, "the glass of water", "the taped valve"),
      (49, "the ghost’s wages", "the pretzel bar"),
      (44, "the battery", "the slicer lesson"),
    ]
}

// All that's dealt, apart from how a tag or a story is worded. A topic is a request's name.
fn facts_of(number: Int) -> Text {
  var lines = List<Text>()
  for weekday in Weekday.all {
    for it in deal(number, weekday) {
      tag = "{it.kind.name} {it.merit.name} {it.snag.name} {it.needs?.name else "nothing"}"
      lines.push("{weekday.name} {it.topic} {it.sender.name} {tag} {it.crates}")
    }
  }

  lines.join("\n")
}

// If you change the deal on purpose, put the new sums here.
test "the first twenty weeks deal the same requests in the same order, in every detail but wording" {
  expect List.filled_by(20, i => crc.crc32(0, facts_of(i + 1))) == [
    0x1766dce0, 0x44407aab, 0x27bcdb31, 0x0b647694, 0x96d3c03b,
    0xb4dc845a, 0xfa0c48de, 0x77dcdaa6, 0x10565640, 0x270c7e31,
    0xa0813058, 0xb3082a5c, 0x45104030, 0xd2787f33, 0xb0d2631a,
    0xe7951f40, 0x29d6d71c, 0x02f02be0, 0x53446a3e, 0xa59889cf,
  ]
}

test "the first twenty weeks between them have every request" {
  expect Set.of(List.filled_by(20, i => i + 1).flat_map(dealt_in)).size == 70
}

test "each week from 1 to 9999 can be chosen, and nothing else" {
  for number in 1..=9999 { expect read_choice("{number}") == number }
  expect read_choice(" 7 ") == 7 and read_choice("007") == 7
  for entry in [
    "",
    " ",
    "0",
    "10000",
    "-3",
    "−3",
    "2.5",
    "1e3",
    "0x10",
    "7 7",
    "7th",
    "9".repeat(30),
  ] {
    expect read_choice(entry) is none
  }
}

expect judge(25, 25) == :legend and judge(24, 99) == :kept_on and judge(99, 24) == :kept_on
expect judge(0, 0) == :kept_on and judge(0, -1) == :feared
expect judge(-1, 0) == :loved and judge(-1, -1) == :dismissed

test "care can make a legend of anyone, and ignoring or rubber-stamping it all gets them dismissed" {
  number = each(1..=8)
  expect play(number, thoughtful).verdict() == :legend
  expect play(number, absent).verdict() == :dismissed
  expect play(number, day => always(:yes, day)).verdict() == :dismissed
  expect play(number, day => always(:no, day)).verdict() == :dismissed
}

test "morale is the sum of everyone's moods" (number: WeekNumber) {
  week = play(number, day => always(:yes, day))
  expect week.morale() == Worker.all.sum(worker => week.mood_of(worker))
}

test "those who are badly treated are fed up the next morning" {
  // Priya, Otto, Dot and Yuki share a box, and are told that they can't be afforded. That's apt
  // only for Otto, and backwards for Yuki. Dot's whim offends the other three, and Priya inspires
  // Dot.
  var week = Week(1)
  monday = week.next_day() else panic("the week has no Monday")
  expect week.finish_day(carry_out(always(:no, monday)))
  expect [Worker.priya, :otto, :dot, :yuki].map(worker => week.mood_of(worker)) == [-4, -1, -1, -5]
  expect week.next_day()?.fed_up == [:priya, :yuki]
}

test "a day goes on the record only if it's finished, and is the right one" {
  var week = Week(1)
  expect not week.finish_day(Shift(7))
  expect not week.finish_day(carry_out(Plan { stamps: [], boxes: List.filled(9, none) }))
  expect week.weekday() == :monday
}

test "the record has each day as it was played, and takes no sixth" {
  var week = Week(1), played = List<Day>()
  while week.next_day() is some(day) {
    played.push(Day { ..day, shift: carry_out(always(:no, day)) })
    expect week.finish_day(carry_out(always(:no, day)))
  }

  expect played.size == 5 and not played[4].fed_up.is_empty()
  expect not week.finish_day(played[4].shift) and week.days == played
}
