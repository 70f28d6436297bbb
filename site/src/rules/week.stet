// A game is a working week. Its number decides which requests come, and in what order.
import random
import ../words/catalog
import ./day { Day, Outcome }
import ./overnight
import ./request { Request, one_each }
import ./shift { Shift }
import ./worker { Worker }

// `gap` is the time between one request and the next.
pub table Weekday | label: Str  | request_count: Size | gap: Duration {
  monday          | "Monday"    | 7                   | 7s
  tuesday         | "Tuesday"   | 9                   | 6s
  wednesday       | "Wednesday" | 11                  | 5s
  thursday        | "Thursday"  | 12                  | 4s
  friday          | "Friday"    | 14                  | 3s
}

// The player's choice of pace stretches or shrinks the gaps.
pub table Pace | label: Str | stretch: F64 {
  gentle       | "Gentle"   | 2.0
  brisk        | "Brisk"    | 1.0
  frantic      | "Frantic"  | 0.6
}

// A worker whose mood has sunk this low stops waiting for permission.
pub const fed_up_mood = -3

// The board wants this percentage of what all the week's good requests would make.
const quota_percent = 40

pub type Week { pub readonly number: Int, pub readonly days: List<Day> }
  // Only finished days are on the record.
  claim @days.size <= 5 and @days.all(day => day.shift.is_over())
  // Each has the requests that were dealt for it, as changed by the day before.
  claim every i, day in @days { day.requests == line_up(@number, Weekday.all[i], @days) }
  claim every day in @days { one_each(day.requests) }
  // What's on the record stays there, as it was.
  claim every method { @number == old @number and @days.size >= old @days.size }
  claim every method {
    every i, earlier in old @days { @days[i] == earlier }
  }

pub fn Week.new(number: Int) -> Week {
  claim result.number == number and result.days.is_empty()

  Week { number, days: [] }
}

pub const last_choosable = 9999

pub fn is_choosable(number: Int) -> Bool { 1 <= number <= last_choosable }

// The week that a player means by what they've entered, if it's one that can be chosen.
pub fn read_choice(entry: Str) -> Int? {
  claim every number: Int {
    (result == number) == (entry.trim().to_int() == number and 1 <= number <= 9999)
  }

  number = try entry.trim().to_int()
  if is_choosable(number) { number } else { none }
}

// A day's new requests. None is dealt twice in a week, and no worker is dealt two in a day.
pub fn deal(number: Int, weekday: Weekday) -> List<Request> {
  claim result.size == weekday.request_count
  claim one_each(result)
  claim result.all(is_new)

  // Every day shuffles each worker's requests in the same way, and takes a different one of them.
  prove catalog.requests.all(is_new)
  var weekly = random.stream(number, 0)
  var requests = List<Request>()
  for at, worker in Worker.all {
    invariant every sender: Worker {
      requests.count(request => request.sender == sender) == if Int(sender) < at { 1 } else { 0 }
    }

    invariant requests.all(is_new)

    var own = catalog.requests.filter(request => request.sender == worker)
    weekly.shuffle(edit own)
    requests.push(own[Int(weekday)])
  }

  var daily = random.stream(number, 1 + Int(weekday))
  daily.shuffle(edit requests)
  requests.truncate(weekday.request_count)
  requests
}

spec fn is_new(request: Request) -> Bool { not request.is_appeal and request.spirits == :usual }

// What rides the belt on a day, given the days that the week has on its record.
pub fn line_up(number: Int, weekday: Weekday, days: [Day]) -> List<Request> {
  require Int(weekday) <= days.size

  dealt = deal(number, weekday)
  if weekday == :monday { dealt } else { overnight.carry_over(days[Int(weekday) - 1], dealt) }
}

// The day that's to be played next, or none after Friday.
pub fn Week.weekday(self) -> Weekday? { Weekday.all.get(@days.size) }

pub fn Week.next_day(self) -> Day? {
  claim (result is none) == (@days.size == 5)
  claim if result is some(day) {
    @is_next(day)
      and one_each(day.requests)
      and day.shift.places.all(place => place == :belt)
      and day.shift.stamps.all(given => given is none)
      and day.shift.travel == 0
  }

  requests = line_up(@number, try @weekday(), @days)
  fed_up = Worker.all.filter(worker => @mood_of(worker) <= fed_up_mood)
  Day { requests, fed_up, shift: Shift(requests.size) }
}

// Whether a day has the requests that come next, and just the workers who are fed up by now.
pub spec fn Week.is_next(self, day: Day) -> Bool {
  @days.size < 5
    and day.requests == line_up(@number, Weekday.all[@days.size], @days)
    and day.fed_up == Worker.all.filter(worker => @mood_of(worker) <= -3)
}

// Whether a shift has a place for each of the next day's requests.
pub spec fn Week.could_be_next(self, shift: Shift) -> Bool {
  @days.size < 5 and shift.places.size == line_up(@number, Weekday.all[@days.size], @days).size
}

// Records how the next day went. Returns false if the shift isn't a finished one for that day.
pub fn Week.finish_day(edit self, shift: Shift) -> Bool {
  claim result == (shift.is_over() and old @could_be_next(shift))
  claim if result { @days.size == old @days.size + 1 } else { identical(self, old self) }

  // The day on the record is the one that was played.
  claim if result {
    old @next_day() is some(played)
      and @days.last() is some(recorded)
      and recorded.requests == played.requests
      and recorded.fed_up == played.fed_up
      and recorded.shift == shift
  }

  next = @next_day() else return false
  if shift.places.size != next.requests.size or not shift.is_over() { return false }
  @days.push(Day { ..next, shift })
  true
}

// Only a poor refusal comes back, and on the next day. So nothing comes into a new week, and
// nothing comes a third time.
pub proof fn only_the_wronged_appeal(week: Week, i: Int, request: Request) {
  require 0 <= i < week.days.size and week.days[i].requests.has(request)
  claim if i == 0 { not request.is_appeal and request.worth() == request.crates }
  claim if request.is_appeal {
    i > 0 and any ticket, first in week.days[i - 1].requests {
      overnight.was_wronged(week.days[i - 1], ticket)
        and first == Request { ..request, is_appeal: false, spirits: first.spirits }
    }
  }
}

// Nobody who's refused for a poor reason before Friday is denied their second asking.
pub proof fn the_wronged_always_appeal(week: Week, ticket: Int) {
  require 1 <= week.days.size <= 4 and overnight.was_wronged(week.days[week.days.size - 1], ticket)

  spec first = week.days[week.days.size - 1].requests[ticket]
  spec next = line_up(week.number, Weekday.all[week.days.size], week.days)
  claim any again in next {
    again == Request { ..first, is_appeal: true, spirits: again.spirits }
  }

  spec due = overnight.appeals_due(week.days[week.days.size - 1])
  prove due.has(Request { ..first, is_appeal: true })
  if due.find(Request { ..first, is_appeal: true }) is some(at) {
    prove next[at] == Request { ..first, is_appeal: true, spirits: next[at].spirits }
  }
}

pub fn Week.outcomes(self) -> List<Outcome> { @days.flat_map(day => day.outcomes()) }

pub fn Week.mood_of(self, worker: Worker) -> Int {
  @outcomes().filter(outcome => outcome.request.sender == worker).sum(outcome => outcome.mood())
}

pub fn Week.crates(self) -> Int { @days.sum(day => day.crates()) }

pub fn Week.morale(self) -> Int { @days.sum(day => day.mood()) }

pub fn Week.quota(self) -> Int {
  requests = Weekday.all.flat_map(weekday => deal(@number, weekday))
  requests.sum(request => max(Int(request.crates), 0)) * quota_percent / 100
}

pub type Verdict = legend | kept_on | feared | loved | dismissed

// A legend ends the week with this many crates to spare, and with morale this high.
pub const legend_margin = 25

pub fn Week.verdict(self) -> Verdict {
  spec has_made_quota = @crates() >= @quota()
  claim (result is :legend | :kept_on | :feared) == has_made_quota
  claim (result is :legend | :kept_on | :loved) == (@morale() >= 0)
  claim (result == :legend) == (@crates() >= @quota() + 25 and @morale() >= 25)

  judge(@crates() - @quota(), @morale())
}

fn judge(spare_crates: Int, morale: Int) -> Verdict {
  if min(spare_crates, morale) >= legend_margin { return :legend }
  match (spare_crates >= 0, morale >= 0) {
    (true, true) => :kept_on
    (true, false) => :feared
    (false, true) => :loved
    (false, false) => :dismissed
  }
}
