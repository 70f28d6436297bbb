// Moves the belt as time goes by, at the day's speed or in a hurry.
import ./game
import ./rules/shift { belt_length, spacing }
import ./saving
import ./windows

const hurried_steps_per_ms = 2.0

// The belt hurries until it has traveled this far.
var hurry_until = 0

live usual_steps_per_ms = F64(spacing) / (F64(game.weekday.gap.ms()) * saving.pace.stretch)

pub fn hurry() {
  if game.is_belt_running { @hurry_until = game.day.shift.travel + spacing }
}

pub fn stop_hurrying() { @hurry_until = 0 }

fn steps_per_ms() -> F64 {
  is_out_of_boxes = game.day.shift.stamps.all(given => given is not none)
  if is_out_of_boxes or game.day.shift.travel < @hurry_until {
    hurried_steps_per_ms
  } else {
    @usual_steps_per_ms
  }
}

task run_belt {
  run while game.is_belt_moving

  windows.pause_others()
  var last_frame = await Window.next_frame()
  var steps_owed = 0.0
  loop {
    now = await Window.next_frame()

    // A hidden tab gets no frames, so a long gap counts as a short one.
    steps_owed += min(now - last_frame, 250.0) * steps_per_ms()
    last_frame = now
    steps = steps_owed.floor()
    steps_owed -= steps
    game.advance(u32(steps.to_int_clamped(0, belt_length)))
  }
}
