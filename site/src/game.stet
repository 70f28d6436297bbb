// The state of the game, and everything that the player can do to it.
import ./rules/day { Day }
import ./rules/shift { BoxId, spacing }
import ./rules/stamp { Stamp }
import ./rules/week { Pace, Week, Weekday }
import ./rules/worker { Worker }

pub type Phase = briefing | working | newsletter | review

// The first three requests are out before the belt starts, so there's something to read.
const head_start = 2950

pub var week = Week(1)
pub var weekday = Weekday.monday
pub var day = morning_of(Week(1))
pub var phase = Phase.briefing
pub var pace = Pace.brisk
var cursor = 0

pub live quota = @week.quota()
live steps_per_ms = F64(spacing) / (F64(@weekday.gap.ms()) * @pace.stretch)
live moods = Map.of(Worker.all, worker => (worker, @week.mood_of(worker)))
pub live riding = @day.shift.tickets_at(:belt).filter(ticket => @day.shift.is_riding(ticket))
pub live still_to_come = @day.shift.tickets_at(:belt).size - @riding.size
pub live is_belt_running = @phase == :working and @day.shift.places.has(:belt)

// The request that a box's button would pack. If it falls, the one behind it is chosen.
pub live chosen: Int? = if @riding.first_where(ticket => ticket >= @cursor) is some(ticket) {
  ticket
} else {
  @riding.first()
}

fn morning_of(current: Week) -> Day {
  var next = current.next_day() else panic("the week is over")
  next.shift.advance(head_start)
  next
}

// How a worker feels after the days that have been in the newsletter.
pub fn mood_of(worker: Worker) -> Int { @moods.get(worker) else panic("everyone has a mood") }

pub fn set_pace(choice: Pace) { @pace = choice }

pub fn start_belt() { @phase = :working }

pub fn choose(ticket: Int) { @cursor = ticket }

pub fn pack(ticket: Int, box: BoxId) {
  if not @day.shift.pack(ticket, box) { return }

  // Settle on a request that's already in sight, or the choice would jump when the next one
  // appears.
  @cursor = @riding.first_where(other => other > ticket) else (@riding.first() else 0)
}

pub fn pack_chosen(box: BoxId) { pack(@chosen else return, box) }

pub fn unpack(ticket: Int) {
  if @day.shift.unpack(ticket) { choose(ticket) }
}

pub fn seal(box: BoxId, given: Stamp) { _ = @day.shift.seal(box, given) }

pub fn open_newsletter() {
  if @phase == :working and @week.finish_day(@day.shift) { @phase = :newsletter }
}

// Goes on to the next morning, or after Friday to the board's verdict.
pub fn turn_page() {
  @weekday = @week.weekday() else {
    @phase = :review
    return
  }

  @day = morning_of(@week)
  @cursor = 0
  @phase = :briefing
}

pub fn start_week(number: Int) {
  @week = Week(number)
  turn_page()
}

task run_belt {
  run while @is_belt_running

  var last_frame = await Window.next_frame()
  var steps_owed = 0.0
  loop {
    now = await Window.next_frame()

    // A hidden tab gets no frames, so a long gap counts as a short one.
    steps_owed += min(now - last_frame, 250.0) * @steps_per_ms
    last_frame = now
    steps = steps_owed.floor()
    steps_owed -= steps
    @day.shift.advance(u32(steps.to_int_clamped(0, shift.belt_length)))
  }
}
