// Simulated managers, who play whole weeks for the tests.
import random
import ./day { Day }
import ./shift { BoxId, Shift, box_count, box_size, spacing }
import ./stamp { Answer, Reason, Stamp }
import ./week { Week }
import ./worker { Worker }

// A manager's plan for a day: a stamp for each box, and a box or none for each request.
pub data Plan { stamps: List<Stamp>, boxes: List<BoxId?> }

// Packs each request as it appears. One whose box is full falls off.
pub fn carry_out(plan: Plan) -> Shift {
  var played = Shift(plan.boxes.size)
  for ticket, choice in plan.boxes {
    if choice is some(box) { _ = played.pack(ticket, box) }
    played.advance(spacing)
  }

  played.advance(60_000)
  for box, stamp in plan.stamps { _ = played.seal(box, stamp) }
  played
}

pub fn play(number: Int, manager: fn(Day) -> Plan) -> Week {
  var week = Week(number)
  while week.next_day() is some(day) { expect week.finish_day(carry_out(manager(day))) }
  week
}

// Plays the next day with these people in these boxes, and lets the rest fall.
pub fn play_day(edit week: Week, boxes: [(List<Worker>, Answer, Reason)]) {
  day = week.next_day() else panic("the week is over")
  plan = Plan {
    stamps: boxes.map(((_, answer, reason)) => Stamp { answer, reason }),
    boxes: day.requests.map(it => BoxId.of(try boxes.find_where(box => box.0.has(it.sender)))),
  }

  expect week.finish_day(carry_out(plan))
}

pub fn absent(day: Day) -> Plan { Plan { stamps: [], boxes: day.requests.map(_ => none) } }

pub fn always(answer: Answer, day: Day) -> Plan {
  Plan {
    stamps: List.filled(box_count, Stamp { answer, reason: :money }),
    boxes: List.filled_by(day.requests.size, ticket => BoxId.of(ticket / box_size)),
  }
}

pub fn thoughtful(day: Day) -> Plan { seeking(day, tried => tried.crates() + tried.mood()) }

// Comes as near as it can to these figures.
pub fn aiming(day: Day, crates: Int, mood: Int) -> Plan {
  seeking(day, tried => -(tried.crates() - crates).abs() - (tried.mood() - mood).abs())
}

// Changes one thing at a time, and keeps each change that doesn't lower the day's worth.
fn seeking(day: Day, worth: fn(Day) -> Int) -> Plan {
  var rng = random.new(1)
  var best = always(:no, day), best_score = -999
  for _ in 0..1000 {
    var plan = best
    if rng.chance(0.2) {
      plan.stamps[rng.below(3)] = Stamp {
        answer: Answer.all[rng.below(2)],
        reason: Reason.all[rng.below(4)],
      }
    } else {
      plan.boxes[rng.below(plan.boxes.size)] = BoxId.of(rng.below(4))
    }

    score = worth(Day { ..day, shift: carry_out(plan) })
    if score >= best_score {
      best = plan
      best_score = score
    }
  }

  best
}
