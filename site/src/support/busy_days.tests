// Days in play with a lot in the boxes, for the tests of what fits on a screen.
import random
import ../rules/day { Day }
import ../rules/managers
import ../rules/play { Play }
import ../rules/shift { BoxId, spacing }
import ../rules/week { Week }

// A week's Friday, with three requests drawn for each box, one on the floor and four on the belt.
pub fn busy_friday(number: Int) -> Play {
  busy_day_after(number, managers.play(number, managers.absent).days[..4])
}

// The same for a Thursday after three days of refusals, so that it has appeals and changed worths.
// It needs a week in which they bring it to fourteen requests.
pub fn busy_thursday(number: Int) -> Play {
  busy_day_after(number, managers.play(number, day => managers.always(:no, day)).days[..3])
}

fn busy_day_after(number: Int, days: [Day]) -> Play {
  var week = Week(number)
  for day in days { expect week.finish_day(day.shift) }
  var game = Play(week)
  game.turn_page()
  game.start_belt()

  var boxes: List<BoxId> = [0, 0, 0, 1, 1, 1, 2, 2, 2]
  var rng = random.new(number)
  rng.shuffle(edit boxes)
  for i, box in boxes {
    expect game.pack(i + 1, box)
    game.advance(spacing)
  }

  game.advance(spacing + 100)
  game
}
