// What the browser keeps between visits. All of its tabs play the one saved game.
import json { Json }
import storage
import ./game
import ./rules/play { Play }
import ./rules/save { SavedWeek }
import ./rules/week { Pace }

data Settings { pace: Pace = :brisk, is_muted: Bool = false }
Settings is Json

live saved_week = storage.slot("week", SavedWeek {}, on.outside_change: game.catch_up())
live settings = storage.slot("settings", Settings {})

pub live has_week = @saved_week.found is not none or @saved_week.is_unreadable

pub live readable_week: SavedWeek? = if @saved_week.is_unreadable {
  none
} else {
  @saved_week.value
}

// At a memo, this means that the morning is being played again, since the save can't be read or got
// further than the game that came back from it.
pub live owes_apology =
  @saved_week.is_unreadable or @saved_week.value.holds_a_day(after: game.week.days.size)

pub live pace = @settings.value.pace
pub live is_muted = @settings.value.is_muted

pub fn set_pace(choice: Pace) { @settings.change(it => it.pace = choice) }

pub fn toggle_sound() { @settings.change(it => it.is_muted = not it.is_muted) }

type Overtaken {}

// A tab that was frozen may not have heard of another's save. If so it hears of it now, and its own
// move is dropped.
pub fn save(current: Play) {
  (seen, next) = (@saved_week.value, SavedWeek.of(current))
  @saved_week.change(newest => {
    if newest != seen { fail Overtaken {} }
    newest = next
  }) catch _ {
    @saved_week.read_again()
  }
}

pub fn load() -> Play { @saved_week.value.to_game() }
