// A game in progress: the week's record, the day that's on the screen, and how far it has got.
import ./day { Day }
import ./overnight { prompts_appeal }
import ./shift { BoxId, Shift }
import ./stamp { Reason, Stamp }
import ./week { Week, Weekday }
import ./worker { Worker }

pub type Phase = briefing | working | newsletter | review

// The first three requests are out before the belt starts, so there's something to read.
const head_start = 2950

// Other files can't write these fields, so the methods here are all that a page can do to a game.
pub type Play { pub readonly week: Week, pub readonly day: Day, pub readonly phase: Phase }
  // The day on the screen is the next one until its newsletter is opened, and then the latest.
  claim if @phase is :briefing | :working { @week.is_next(@day) } else { @week.days.last() == @day }
  // Each day begins untouched, and the board meets only after Friday.
  claim if @phase == :briefing { is_untouched(@day) }
  claim if @phase == :review { @week.days.size == 5 }
  // Once the belt has started, the day keeps its requests and its answers until it's on the record.
  claim every method except [start_over] {
    if old @phase == :working {
      @phase is :working | :newsletter
        and @day.requests == old @day.requests
        and @day.fed_up == old @day.fed_up
        and @day.shift.honors(old @day.shift)
    }
  }
  // The record lasts until the board has met.
  claim every method except [start_over] {
    if old @phase != :review {
      @week.days.size >= old @week.days.size
        and every i, earlier in old @week.days { @week.days[i] == earlier }
    }
  }
  // No week is left for another between the start of its first belt and the board's verdict.
  claim every method {
    if @week.number != old @week.number {
      old @phase == :review or (old @phase == :briefing and old @week.days.is_empty())
    }
  }

spec fn is_untouched(day: Day) -> Bool {
  day.shift.places.all(place => place == :belt) and day.shift.stamps.all(given => given is none)
}

// A week that was left half done opens in the shift that was `under_way`, if that could be the next
// day's, or else at its latest newsletter.
pub fn Play.new(take week: Week, take under_way: Shift? = none) -> Play {
  claim result.week == week
  claim if under_way is some(shift) and week.could_be_next(shift) {
    result.phase == :working and result.day.shift == shift
  } else {
    result.phase == if week.days.is_empty() { Phase.briefing } else { Phase.newsletter }
  }

  if under_way is some(shift)
      and week.next_day() is some(next)
      and shift.places.size == next.requests.size {
    return Play { week, day: Day { ..next, shift }, phase: :working }
  }

  day = week.days.last() else return fresh(week.number)
  Play { week, day, phase: :newsletter }
}

fn fresh(number: Int) -> Play {
  Play { week: Week(number), day: morning_of(Week(number)), phase: :briefing }
}

fn morning_of(week: Week) -> Day {
  var next = week.next_day() else panic("the week is over")
  next.shift.advance(head_start)
  next
}

pub fn Play.weekday(self) -> Weekday {
  claim @day.requests == week.line_up(@week.number, result, @week.days)

  Weekday.all[if @phase is :briefing | :working { @week.days.size } else { @week.days.size - 1 }]
}

// Who would appeal if this box were refused for this reason. It's none on Friday, when nobody can.
pub fn Play.appellants_if_refused(self, box: BoxId, reason: Reason) -> List<Worker>? {
  claim (result is none) == (@weekday() == :friday)
  claim if result is some(workers) {
    every worker: Worker {
      workers.has(worker) == any ticket, request in @day.requests {
        request.sender == worker
          and @day.shift.places[ticket] == :boxed(box)
          and not request.is_appeal
          and request.snag != reason
      }
    }
  }

  if @weekday() == :friday { return none }
  @day.shift.tickets_at(:boxed(box))
    .filter(ticket => prompts_appeal(@day.requests[ticket], Stamp { answer: :no, reason }))
    .map(ticket => @day.requests[ticket].sender)
}

pub fn Play.start_belt(edit self) {
  claim @phase == if old @phase == :briefing { Phase.working } else { old @phase }
  claim @day == old @day

  if @phase == :briefing { @phase = :working }
}

// The next four are the shift's own moves, which can be made only while the day is being worked.
pub fn Play.advance(edit self, steps: u32) {
  claim @phase == old @phase
  claim if @phase == :working {
    @day.shift.advanced_by(old @day.shift, steps)
  } else {
    @day == old @day
  }

  if @phase == :working { @day.shift.advance(steps) }
}

pub fn Play.pack(edit self, ticket: Int, box: BoxId) -> Bool {
  spec before = old @day.shift
  claim result == (@phase == :working and before.is_riding(ticket) and before.has_room(box))
  claim if result { @day.shift.moved_only(before, ticket, :boxed(box)) } else { @day == old @day }
  claim @phase == old @phase

  @phase == :working and @day.shift.pack(ticket, box)
}

pub fn Play.unpack(edit self, ticket: Int) -> Bool {
  spec before = old @day.shift
  claim result == (@phase == :working and before.can_unpack(ticket))
  claim if result { @day.shift.moved_only(before, ticket, :belt) } else { @day == old @day }
  claim @phase == old @phase

  @phase == :working and @day.shift.unpack(ticket)
}

pub fn Play.seal(edit self, box: BoxId, stamp: Stamp) -> Bool {
  spec before = old @day.shift
  claim result == (@phase == :working and before.needs_stamp(box))
  claim if result { @day.shift.stamped_only(before, box, stamp) } else { @day == old @day }
  claim @phase == old @phase

  @phase == :working and @day.shift.seal(box, stamp)
}

// Puts the day on the record. Returns false if it isn't over.
pub fn Play.open_newsletter(edit self) -> Bool {
  claim result == (old @phase == :working and old @day.shift.is_over())
  claim @phase == if result { Phase.newsletter } else { old @phase }
  claim @week.days.size == old @week.days.size + (if result { 1 } else { 0 })
  claim @day == old @day

  if @phase != :working or not @week.finish_day(@day.shift) { return false }
  @phase = :newsletter
  true
}

// Goes on from a newsletter to the next morning, or after Friday to the board's verdict.
pub fn Play.turn_page(edit self) {
  claim @week == old @week
  claim if old @phase == :newsletter {
    @phase == if @week.days.size == 5 { Phase.review } else { Phase.briefing }
  } else {
    @phase == old @phase and @day == old @day
  }

  if @phase != :newsletter { return }
  if @week.weekday() is none {
    @phase = :review
    return
  }

  @day = morning_of(@week)
  @phase = :briefing
}

// Begins a week, from Monday's memo or the board's verdict. Returns false anywhere else.
pub fn Play.start_week(edit self, number: Int) -> Bool {
  claim result == (old @phase == :review or (old @phase == :briefing and old @weekday() == :monday))
  claim if result { @is_at_start_of(number) } else { identical(self, old self) }

  // All that's thrown away is a week that has been judged, or one in which nothing has been done.
  claim if result and old @phase != :review { old @week.days.is_empty() and is_untouched(old @day) }

  is_between_weeks = @phase == :review or (@phase == :briefing and @week.days.is_empty())
  if not is_between_weeks { return false }
  self = fresh(number)
  true
}

// Throws away all of the week so far.
pub fn Play.start_over(edit self) {
  claim @is_at_start_of(old @week.number)

  self = fresh(@week.number)
}

pub spec fn Play.is_at_start_of(self, number: Int) -> Bool {
  @week.number == number and @week.days.is_empty() and @phase == :briefing
}
