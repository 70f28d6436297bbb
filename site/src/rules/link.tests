import ./managers { absent, play }
import ./week { Week, Weekday }

// Whether a link to week 7 is followed, by a page that opens on this save.
fn gives_way(saved: SavedWeek) -> Bool {
  var game = saved.to_game()
  is_followed = follow(edit game, saved, 7)
  expect game == if is_followed { Play(Week(7)) } else { saved.to_game() }
  is_followed
}

test "a link is followed from Monday's memo, and then not until the board has met" {
  var game = Play(Week(each(1, 7)))
  expect gives_way(SavedWeek.of(game))
  for weekday in Weekday.all {
    if weekday != :monday { expect not gives_way(SavedWeek.of(game)) }
    game.start_belt()
    expect not gives_way(SavedWeek.of(game))
    game.advance(60_000)
    expect game.open_newsletter() and not gives_way(SavedWeek.of(game))
    game.turn_page()
  }

  expect gives_way(SavedWeek.of(game))
}

test "a link doesn't replace days that couldn't be used, or a save that couldn't be read" {
  whole = SavedWeek { ..SavedWeek.of(Play(play(1, absent))), is_judged: each(false, true) }
  requests = whole.requests else panic("a new save has its requests")
  expect not gives_way(SavedWeek { ..whole, requests: requests[..each(0..5)] })

  var game = Play(Week(1))
  expect not follow(edit game, none, 7) and game == Play(Week(1))
}
