// Choosing a week by a link, which may arrive at any point in the saved game.
import ./play { Play }
import ./save { SavedWeek }

// Begins a week in place of the game that has just been loaded from `saved`, which is none if it
// couldn't be read. Returns false if that would cost the player anything.
pub fn follow(edit game: Play, saved: SavedWeek?, number: Int) -> Bool {
  claim if result { game.is_at_start_of(number) } else { identical(game, old game) }

  // A save goes only if it has no day in it, not even one that couldn't be used, or has been
  // judged.
  claim if result {
    saved is some(it)
      and ((it.shifts.is_empty() and it.today is none)
        or (it.is_judged and old game.week.days.size == 5))
  }

  kept = saved else return false
  if kept.is_judged and game.week.days.size == 5 {
    // A judged week reopens at its last newsletter.
    game.turn_page()
  } else if kept.holds_a_day() {
    return false
  }

  game.start_week(number)
}

// Wherever a game was left, a link is followed just when an entry would have been taken there, and
// gives the same game.
pub proof fn is_like_an_entry(game: Play, number: Int) {
  spec saved = SavedWeek.of(game)
  spec linked = after_link(saved, number)
  claim linked == after_entry(game, number)

  save.comes_back(game)
}

spec fn after_link(saved: SavedWeek, number: Int) -> Play? {
  var game = saved.to_game()
  if follow(edit game, saved, number) { game } else { none }
}

spec fn after_entry(before: Play, number: Int) -> Play? {
  var game = before
  if game.start_week(number) { game } else { none }
}
