// The state of the game, and everything that the player can do to it.
import ./hand
import ./rules/link
import ./rules/shift { BoxId, spacing }
import ./rules/stamp { Reason, Stamp }
import ./rules/worker { Worker }
import ./saving
import ./sound
import ./windows

const hurried_steps_per_ms = 2.0

// Change this only by its methods. No claim would notice an earlier copy being put back, so
// stamps_are_final.tests tries every control for that.
var session = saving.restore()
var cursor = 0

// Whether the player has turned a page or chosen a week since this tab opened, or another tab has
// taken it to another screen.
pub var has_moved_on = false

// The belt hurries until it has traveled this far.
var hurry_until = 0

pub live week = @session.week
pub live weekday = @session.weekday()
pub live day = @session.day
pub live phase = @session.phase
pub live quota = @week.quota()
live usual_steps_per_ms = F64(spacing) / (F64(@weekday.gap.ms()) * saving.pace.stretch)
live moods = Map.of(Worker.all, worker => (worker, @week.mood_of(worker)))
pub live riding = @day.shift.tickets_at(:belt).filter(ticket => @day.shift.is_riding(ticket))
pub live still_to_come = @day.shift.tickets_at(:belt).size - @riding.size
pub live is_belt_running = @phase == :working and @day.shift.places.has(:belt)

// A belt that was running when the page was closed waits for the player.
pub var is_paused = @is_belt_running
pub live is_belt_moving = @is_belt_running and not @is_paused

// The request that the boxes forecast, and the only one that can be packed. If it falls, the one
// behind it is chosen.
pub live chosen: Int? = if hand.held is some(ticket) {
  ticket
} else if @riding.first_where(ticket => ticket >= @cursor) is some(ticket) {
  ticket
} else {
  @riding.first()
}

// How a worker feels after the days that have been in the newsletter.
pub fn mood_of(worker: Worker) -> Int { @moods.get(worker) else panic("everyone has a mood") }

pub fn appellants_if_refused(box: BoxId, reason: Reason) -> List<Worker>? {
  @session.appellants_if_refused(box, reason)
}

pub fn start_belt() {
  @session.start_belt()
  sound.play(:whistle)
  save()
}

pub fn pause() { @is_paused = true }

pub fn resume() { @is_paused = false }

pub fn hurry() {
  if @is_belt_running { @hurry_until = @day.shift.travel + spacing }
}

// A choice that's made during a drag is dropped, and not kept for when the drag is canceled.
pub fn choose(ticket: Int) { @cursor = hand.held else ticket }

pub fn choose_behind() {
  current = @chosen else return
  choose(@riding.first_where(ticket => ticket > current) else current)
}

pub fn choose_ahead() {
  current = @chosen else return
  choose(@riding.last_where(ticket => ticket < current) else current)
}

pub fn pack_chosen(box: BoxId) {
  ticket = @chosen else return
  if not @session.pack(ticket, box) { return }
  sound.play(:packed)

  // Settle on a request that's already in sight, or the choice would jump when the next one
  // appears.
  @cursor = @riding.first_where(other => other > ticket) else (@riding.first() else 0)
  save()
}

pub fn unpack(ticket: Int) {
  if not @session.unpack(ticket) { return }
  sound.play(:put_back)
  choose(ticket)
  save()
}

pub fn seal(box: BoxId, given: Stamp) {
  if not @session.seal(box, given) { return }
  sound.play(:stamped)
  save()
}

pub fn open_newsletter() {
  if not @session.open_newsletter() { return }
  move_on()
  save()
}

// Goes on to the next morning, or after Friday to the board's verdict.
pub fn turn_page() {
  @session.turn_page()
  move_on()
  if @phase == :review { save() }
}

pub fn start_week(number: Int) {
  if not @session.start_week(number) { return }
  move_on()
  save()
}

// This is for a page that has just opened, whose game is the saved one. Returns false if that game
// has to be kept.
pub fn start_linked_week(number: Int) -> Bool {
  if not link.follow(edit @session, saving.readable_week, number) { return false }
  save()
  true
}

pub fn start_over() {
  @session.start_over()
  clear_desk()
  resume()
  save()
}

// Takes up the game as another tab has saved it. That tab has the belt until this one is resumed.
pub fn catch_up() {
  screen = (@week.number, @phase)
  @session = saving.restore()
  if (@week.number, @phase) != screen { move_on() } else { clear_desk() }
  if @is_belt_running { pause() }
}

fn save() { saving.save(@session) }

fn move_on() {
  @has_moved_on = true
  clear_desk()
}

fn clear_desk() {
  @cursor = 0
  @hurry_until = 0
}

fn steps_per_ms() -> F64 {
  is_out_of_boxes = @day.shift.stamps.all(given => given is not none)
  if is_out_of_boxes or @day.shift.travel < @hurry_until {
    hurried_steps_per_ms
  } else {
    @usual_steps_per_ms
  }
}

task run_belt {
  run while @is_belt_moving

  windows.pause_others()
  var last_frame = await Window.next_frame()
  var steps_owed = 0.0
  loop {
    now = await Window.next_frame()

    // A hidden tab gets no frames, so a long gap counts as a short one.
    steps_owed += min(now - last_frame, 250.0) * steps_per_ms()
    last_frame = now
    steps = steps_owed.floor()
    steps_owed -= steps
    advance(u32(steps.to_int_clamped(0, shift.belt_length)))
  }
}

fn advance(steps: u32) {
  had_fallen = @day.shift.tickets_at(:floor).size
  places_moved = @day.shift.travel / spacing
  @session.advance(steps)
  if @day.shift.tickets_at(:floor).size > had_fallen { sound.play(:fell) }

  // Requests appear and fall, and cups go over the end, only as the belt moves up a whole place.
  if @day.shift.travel / spacing > places_moved { save() }
}
