// What the browser keeps between visits. A week is saved as its number and its finished shifts,
// since everything else follows from those. Each tab plays its own game, and the latest save wins.
import json { Json }
import storage
import ./rules/shift { Shift }
import ./rules/week { Pace, Week }

data SavedWeek { number: Int = 1, shifts: List<Shift> = [] }
SavedWeek is Json

data Settings { pace: Pace = :brisk, is_muted: Bool = false }
Settings is Json

live saved_week = storage.slot("week", SavedWeek {})
live settings = storage.slot("settings", Settings {})

pub live pace = @settings.value.pace
pub live is_muted = @settings.value.is_muted

pub fn set_pace(choice: Pace) { @settings.change(it => it.pace = choice) }

pub fn toggle_sound() { @settings.change(it => it.is_muted = not it.is_muted) }

pub fn save(current: Week) {
  @saved_week.set(SavedWeek { number: current.number, shifts: current.days.map(day => day.shift) })
}

// If a saved shift couldn't have been its day's, the week goes on from that morning.
pub fn restore() -> Week {
  var restored = Week(@saved_week.value.number)
  for finished in @saved_week.value.shifts {
    if not restored.finish_day(finished) { break }
  }

  restored
}
