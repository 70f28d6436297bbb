// The state of the game, and the moves that change it.
import ./clock
import ./cursor
import ./rules/link
import ./rules/shift { BoxId, spacing }
import ./rules/stamp { Reason, Stamp }
import ./rules/worker { Worker }
import ./saving
import ./sound

// Change this only by its methods. No claim would notice an earlier copy being put back, so
// stamps_are_final.tests tries every control for that.
var session = saving.load()

// Whether the player has turned a page or chosen a week since this tab opened, or another tab has
// taken it to another screen.
pub var has_moved_on = false

pub live week = @session.week
pub live weekday = @session.weekday()
pub live day = @session.day
pub live phase = @session.phase
pub live quota = @week.quota()
live moods = Map.of(Worker.all, worker => (worker, @week.mood_of(worker)))
pub live riding = @day.shift.tickets_at(:belt).filter(ticket => @day.shift.is_riding(ticket))
pub live still_to_come = @day.shift.tickets_at(:belt).size - @riding.size

// This stays true during a pause, which `is_belt_moving` doesn't.
pub live is_belt_running = @phase == :working and @day.shift.places.has(:belt)

// A belt that was running when the page was closed waits for the player.
pub var is_paused = @is_belt_running
pub live is_belt_moving = @is_belt_running and not @is_paused

// How a worker feels after the days that have been in the newsletter.
pub fn mood_of(worker: Worker) -> Int { @moods.get(worker) else panic("everyone has a mood") }

pub fn appellants_if_refused(box: BoxId, reason: Reason) -> List<Worker>? {
  @session.appellants_if_refused(box, reason)
}

pub fn start_belt() {
  @session.start_belt()
  sound.play(:whistle)
  save()
}

pub fn pause() { @is_paused = true }

pub fn resume() { @is_paused = false }

pub fn advance(steps: u32) {
  had_fallen = @day.shift.tickets_at(:floor).size
  places_moved = @day.shift.travel / spacing
  @session.advance(steps)
  if @day.shift.tickets_at(:floor).size > had_fallen { sound.play(:fell) }

  // Requests appear and fall, and cups go over the end, only as the belt moves up a whole place.
  if @day.shift.travel / spacing > places_moved { save() }
}

pub fn pack_chosen(box: BoxId) {
  ticket = cursor.chosen else return
  if not @session.pack(ticket, box) { return }
  sound.play(:packed)
  cursor.move_past(ticket)
  save()
}

pub fn unpack(ticket: Int) {
  if not @session.unpack(ticket) { return }
  sound.play(:put_back)
  cursor.choose(ticket)
  save()
}

pub fn seal(box: BoxId, given: Stamp) {
  if not @session.seal(box, given) { return }
  sound.play(:stamped)
  save()
}

pub fn open_newsletter() {
  if not @session.open_newsletter() { return }
  move_on()
  save()
}

// Goes on to the next morning, or after Friday to the board's verdict.
pub fn turn_page() {
  @session.turn_page()
  move_on()
  if @phase == :review { save() }
}

pub fn start_week(number: Int) {
  if not @session.start_week(number) { return }
  move_on()
  save()
}

// This is for a page that has just opened, whose game is the saved one. Returns false if that game
// has to be kept.
pub fn start_linked_week(number: Int) -> Bool {
  if not link.follow(edit @session, saving.readable_week, number) { return false }
  save()
  true
}

pub fn start_over() {
  @session.start_over()
  clear_desk()
  resume()
  save()
}

// Takes up the game as another tab has saved it. That tab has the belt until this one is resumed.
pub fn catch_up() {
  screen = (@week.number, @phase)
  @session = saving.load()
  if (@week.number, @phase) != screen { move_on() } else { clear_desk() }
  if @is_belt_running { pause() }
}

fn save() { saving.save(@session) }

fn move_on() {
  @has_moved_on = true
  clear_desk()
}

fn clear_desk() {
  cursor.reset()
  clock.stop_hurrying()
}
