// What the browser keeps between visits. Each tab plays its own game, and the latest save wins.
import json { Json }
import storage
import ./rules/play { Play }
import ./rules/save { SavedWeek, is_deal_original }
import ./rules/week { Pace }

data Settings { pace: Pace = :brisk, is_muted: Bool = false }
Settings is Json

live saved_week = storage.slot("week", SavedWeek {})
live settings = storage.slot("settings", Settings {})

pub live pace = @settings.value.pace
pub live is_muted = @settings.value.is_muted

pub fn set_pace(choice: Pace) { @settings.change(it => it.pace = choice) }

pub fn toggle_sound() { @settings.change(it => it.is_muted = not it.is_muted) }

pub fn save(current: Play) { @saved_week.set(SavedWeek.of_game(current)) }

pub fn restore() -> Play { @saved_week.value.resume(is_deal_original) }
