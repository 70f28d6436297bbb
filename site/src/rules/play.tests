import ./managers { absent, play }
import ./shift { spacing }

const safe_yes = Stamp { answer: :yes, reason: :safety }

test "a day takes moves only between its memo and its newsletter" {
  var game = Play(Week(1))
  game.advance(60_000)
  expect not game.pack(0, 0) and not game.open_newsletter() and game.day.shift.is_riding(0)

  game.start_belt()
  expect game.pack(0, 0) and game.seal(0, safe_yes) and not game.open_newsletter()
  game.advance(60_000)
  expect game.open_newsletter() and not game.open_newsletter()
  game.start_belt()
  expect game.phase == :newsletter and game.weekday() == :monday and game.week.days == [game.day]
}

test "a day that's being worked can't be left by turning the page or starting a week" {
  var game = Play(Week(1))
  game.start_belt()
  expect game.pack(0, 0) and game.seal(0, safe_yes)
  game.turn_page()
  expect not game.start_week(2)
  expect game.phase == :working and game.day.shift.fate(0) == :answered(0, safe_yes)
}

test "after Friday's newsletter comes the board, and then a new week" {
  var game = Play(play(7, absent))
  expect game.weekday() == :friday and not game.start_week(8)
  game.turn_page()
  expect game.phase == :review and game.start_week(8)
  expect game == Play(Week(8))
}

test "a week can be chosen on Monday's memo, and then not until the board has met" {
  var game = Play(Week(1))
  expect game.start_week(7) and game == Play(Week(7))
  for weekday in Weekday.all {
    if weekday != :monday { expect game.phase == :briefing and not game.start_week(2) }
    game.start_belt()
    expect not game.start_week(2)
    game.advance(60_000)
    expect game.open_newsletter() and not game.start_week(2)
    game.turn_page()
  }

  expect game.week.number == 7 and game.week.days.size == 5 and game.start_week(2)
}

test "those who a box says would appeal are just those who do, on every day of the week" (
  number: u16,
  days: [([Bool; 14], Reason); 5],
) {
  var game = Play(Week(number))
  for (is_packed, reason) in days {
    game.start_belt()
    for ticket in 0..game.day.requests.size {
      if is_packed[ticket] { _ = game.pack(ticket, 1) }
      game.advance(spacing)
    }

    forecast = game.appellants_if_refused(1, reason)
    _ = game.seal(1, Stamp { answer: :no, reason })
    game.advance(60_000)
    expect game.open_newsletter()
    tomorrow = game.week.next_day()
    expect forecast == tomorrow?.appeals().map(it => it.sender)
    game.turn_page()
  }
}
