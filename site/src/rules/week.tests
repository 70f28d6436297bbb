import ./shift { BoxId, box_count, box_size, spacing }
import ./stamp { Answer, Reason, Stamp }

type WeekNumber = Int where 1 <= it <= 100_000

test "no request comes twice in a week, and nobody sends two in a day" (number: WeekNumber) {
  days = Weekday.all.map(weekday => deal(number, weekday))
  expect days.map(day => Set.of(day.map(request => request.sender)).size) == [7, 9, 11, 12, 14]
  expect Set.of(days.flat_map(day => day.map(request => request.topic))).size == 53
}

expect deal(1, :monday) != deal(2, :monday)

expect judge(25, 25) == :legend and judge(24, 99) == :kept_on and judge(99, 24) == :kept_on
expect judge(0, 0) == :kept_on and judge(0, -1) == :feared
expect judge(-1, 0) == :loved and judge(-1, -1) == :dismissed

// A manager's plan for a day: a stamp for each box, and a box or none for each request.
data Plan { stamps: List<Stamp>, boxes: List<BoxId?> }

// Packs each request as it appears. One whose box is full falls off.
fn carry_out(plan: Plan) -> Shift {
  var played = Shift(plan.boxes.size)
  for ticket, choice in plan.boxes {
    if choice is some(box) { _ = played.pack(ticket, box) }
    played.advance(spacing)
  }

  played.advance(60_000)
  for box, stamp in plan.stamps { _ = played.seal(box, stamp) }
  played
}

fn play(number: Int, manager: fn(Day) -> Plan) -> Week {
  var week = Week(number)
  while week.next_day() is some(day) { expect week.finish_day(carry_out(manager(day))) }
  week
}

fn absent(day: Day) -> Plan { Plan { stamps: [], boxes: day.requests.map(_ => none) } }

fn always(answer: Answer, day: Day) -> Plan {
  Plan {
    stamps: List.filled(box_count, Stamp { answer, reason: :money }),
    boxes: List.filled_by(day.requests.size, ticket => BoxId.of(ticket / box_size)),
  }
}

// Changes one thing at a time, and keeps each change that does no harm.
fn thoughtful(day: Day) -> Plan {
  var rng = random.new(1)
  var best = always(:no, day), best_score = -999
  for _ in 0..1000 {
    var plan = best
    if rng.chance(0.2) {
      plan.stamps[rng.below(3)] = Stamp {
        answer: Answer.all[rng.below(2)],
        reason: Reason.all[rng.below(4)],
      }
    } else {
      plan.boxes[rng.below(plan.boxes.size)] = BoxId.of(rng.below(4))
    }

    tried = Day { ..day, shift: carry_out(plan) }
    score = tried.crates() + tried.mood()
    if score >= best_score {
      best = plan
      best_score = score
    }
  }

  best
}

test "care can make a legend of anyone, and ignoring or rubber-stamping it all gets them dismissed" {
  number = each(1..=8)
  expect play(number, thoughtful).verdict() == :legend
  expect play(number, absent).verdict() == :dismissed
  expect play(number, day => always(:yes, day)).verdict() == :dismissed
  expect play(number, day => always(:no, day)).verdict() == :dismissed
}

test "morale is the sum of everyone's moods" (number: WeekNumber) {
  week = play(number, day => always(:yes, day))
  expect week.morale() == Worker.all.sum(worker => week.mood_of(worker))
}

test "those who are badly treated are fed up the next morning" {
  // Priya, Otto, Dot and Yuki share a box, and are told that they can't be afforded. That's apt
  // only for Otto, and backwards for Yuki. Dot's whim offends the other three, and Priya inspires
  // Dot.
  var week = Week(1)
  monday = week.next_day() else panic("the week has no Monday")
  expect week.finish_day(carry_out(always(:no, monday)))
  expect [Worker.priya, :otto, :dot, :yuki].map(worker => week.mood_of(worker)) == [-4, -1, -1, -5]
  expect week.next_day()?.fed_up == [:priya, :yuki]
}

test "a day goes on the record only if it's finished, and is the right one" {
  var week = Week(1)
  expect not week.finish_day(Shift(7))
  expect not week.finish_day(carry_out(Plan { stamps: [], boxes: List.filled(9, none) }))
  expect week.weekday() == :monday
}
