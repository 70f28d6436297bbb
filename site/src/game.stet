// The state of the game, and everything that the player can do to it.
import ./rules/day { Day }
import ./rules/shift { spacing }
import ./rules/week { Week, Weekday }
import ./rules/worker { Worker }

pub type Phase = briefing | working

// The first three requests are out before the belt starts, so there's something to read.
const head_start = 2600

pub var week = Week(1)
pub var day = morning_of(Week(1))
pub var phase = Phase.briefing

pub live weekday = @week.weekday() else Weekday.friday
pub live moods = Map.of(Worker.all, worker => (worker, @week.mood_of(worker)))
pub live riding = @day.shift.tickets_at(:belt).filter(ticket => @day.shift.is_riding(ticket))
pub live still_to_come = @day.shift.tickets_at(:belt).size - @riding.size
pub live is_belt_running = @phase == :working and @day.shift.places.has(:belt)

fn morning_of(current: Week) -> Day {
  var next = current.next_day() else panic("the week is over")
  next.shift.advance(head_start)
  next
}

// How a worker felt when today began.
pub fn mood_of(worker: Worker) -> Int { @moods.get(worker) else panic("everyone has a mood") }

pub fn start_belt() { @phase = :working }

task run_belt {
  run while @is_belt_running

  var last_frame = await Window.next_frame()
  var steps_owed = 0.0
  loop {
    now = await Window.next_frame()

    // A hidden tab gets no frames, so a long gap counts as a short one.
    steps_owed += min(now - last_frame, 250.0) * F64(spacing) / F64(@weekday.gap.ms())
    last_frame = now
    steps = steps_owed.floor()
    steps_owed -= steps
    @day.shift.advance(u32(steps.to_int_clamped(0, shift.belt_length)))
  }
}
