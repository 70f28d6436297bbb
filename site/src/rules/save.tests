import ./managers { always, play }
import ./stamp { Stamp }

fn refused_week(number: Int) -> Week { play(number, day => always(:no, day)) }

test "a week comes back from its JSON just as it was, with the same workers fed up" (number: u16) {
  week = refused_week(number)
  expect json.decode<SavedWeek>(json.encode(SavedWeek.of(Play(week)))).usable_week() == week
}

test "a day whose requests have changed is played again, and so are the days after it" {
  week = refused_week(1)
  var played = week.days.map(day => gist(day.requests))
  edit wednesday = played[2]
  match each("order", "topic", "merit", "crates", "resource", "appeal", "spirits", "count") {
    "order" => wednesday.swap(9, 10)
    "topic" => wednesday[0].topic = "the moat"
    "merit" => wednesday[0] = Request {
      ..wednesday[0],
      merit: wednesday[0].snag,
      snag: wednesday[0].merit,
    }
    "crates" => wednesday[0].crates = 0
    "resource" => wednesday[0].needs = if wednesday[0].needs is none { :van } else { none }
    "appeal" => wednesday[0].is_appeal = not wednesday[0].is_appeal
    "spirits" => wednesday[0].spirits = if wednesday[0].spirits == :good { :bad } else { :good }
    else => wednesday.truncate(10)
  }

  expect SavedWeek { ..SavedWeek.of(Play(week)), requests: played }.usable_week().days
    == week.days[..2]
}

test "a save with no requests keeps its week's number, and none of its days" (number: u16) {
  expect SavedWeek { ..SavedWeek.of(Play(refused_week(number))), requests: none }.usable_week()
    == Week(number)
}

test "a save doesn't depend on how a tag or a story is worded" {
  text = json.encode(SavedWeek.of(Play(refused_week(1))))
  pipe = week.deal(1, :monday)[1]
  expect text.contains(pipe.topic) and not text.contains(pipe.ask) and not text.contains(pipe.story)
}

// Monday has been refused, and Tuesday's first request has just been approved.
fn on_tuesday() -> Play {
  var week = Week(1)
  expect week.finish_day(refused_week(1).days[0].shift)
  var game = Play(week)
  game.turn_page()
  game.start_belt()
  expect game.pack(0, 2) and game.seal(2, Stamp { answer: :yes, reason: :taste })
  game
}

test "a day that's being worked comes back from its JSON, with the same appeals, spirits and tempers" {
  game = on_tuesday()
  expect game.day.fed_up == [:priya, :yuki]
  expect game.day.requests[0].is_appeal and game.day.requests[0].spirits == :bad
  expect json.decode<SavedWeek>(json.encode(SavedWeek.of(game))).to_game() == game
}

test "a day that's being worked is played again if its requests, or an earlier day's, have changed" {
  game = on_tuesday()
  saved = SavedWeek.of(game)
  reordered = SavedDay { requests: gist(game.day.requests).reversed(), shift: game.day.shift }
  too_short = SavedDay { requests: gist(game.day.requests), shift: Shift(3) }
  expect SavedWeek { ..saved, today: each(reordered, too_short) }.to_game() == Play(game.week)
  expect SavedWeek { ..saved, requests: [] }.to_game() == Play(Week(1))
}
