// A week as it's saved, and how much of it can be restored.
import json { Json }
import ./play { Play }
import ./request { Request }
import ./shift { Shift }
import ./week { Week, Weekday, line_up }

// A shift knows its requests only by their turns on the belt, so `requests` says which they were
// on each day. It's none in a save from before they were kept.
pub data SavedWeek {
  number: Int = 1,
  shifts: List<Shift> = [],
  requests: List<List<Request>>? = none,
  // The day that was being worked, which isn't on the record yet.
  today: SavedDay? = none,
  // Whether the verdict has been seen. A week resumes at Friday's newsletter either way.
  is_judged: Bool = false,
}

pub data SavedDay { requests: List<Request>, shift: Shift }

pub SavedWeek is Json

// Rewording a tag or a story doesn't make it another request, so that needn't cost anyone a week.
fn gist(requests: [Request]) -> List<Request> {
  // The claims below rest on this, so it mustn't leave out anything else.
  claim result.size == requests.size
  claim every i, request in requests {
    Request { ..result[i], ask: request.ask, story: request.story } == request
  }

  requests.map(request => Request { ..request, ask: "", story: "" })
}

pub fn SavedWeek.of(week: Week) -> SavedWeek {
  SavedWeek {
    number: week.number,
    shifts: week.days.map(day => day.shift),
    requests: week.days.map(day => gist(day.requests)),
  }
}

pub fn SavedWeek.of_game(game: Play) -> SavedWeek {
  record = SavedWeek { ..SavedWeek.of(game.week), is_judged: game.phase == :review }
  if game.phase != :working { return record }
  SavedWeek {
    ..record,
    today: SavedDay { requests: gist(game.day.requests), shift: game.day.shift },
  }
}

// The day that was being worked comes back only after all those before it, and on its own requests.
pub fn SavedWeek.resume(self) -> Play {
  claim result.week == @restore()
  claim if result.phase == :working {
    result.week.days.size == @shifts.size
      and @today == SavedDay { requests: gist(result.day.requests), shift: result.day.shift }
  }

  restored = @restore()
  if @today is some(today)
      and restored.days.size == @shifts.size
      and restored.next_day() is some(next)
      and today.requests == gist(next.requests) {
    return Play(restored, under_way: today.shift)
  }

  Play(restored)
}

// The week goes on from the first morning whose saved shift couldn't have been that day's, or was
// played on other requests. A save that has no requests keeps only its week's number.
pub fn SavedWeek.restore(self) -> Week {
  claim result.number == @number and result.days.size <= @shifts.size
  claim every i, day in result.days { day.shift == @shifts[i] }

  // No stamp is put on another request than the one that it was given to.
  claim every i, day in result.days {
    @requests is some(played) and played.get(i) == gist(day.requests)
  }

  // No day is dropped without cause.
  claim not @can_extend(result)

  var restored = Week(@number)
  played = @requests else return restored
  for finished in @shifts {
    next = restored.next_day() else break
    is_same_deal = played.get(restored.days.size) == gist(next.requests)
    if not (is_same_deal and restored.finish_day(finished)) { break }
  }

  restored
}

spec fn SavedWeek.can_extend(self, restored: Week) -> Bool {
  i = restored.days.size
  i < @shifts.size
    and @shifts[i].is_over()
    and restored.could_be_next(@shifts[i])
    and @requests is some(played)
    and played.get(i) == gist(line_up(@number, Weekday.all[i], restored.days))
}

// Closing the page takes nothing back. A game comes back with all of its days, including one that's
// being worked, and each has its own requests and stamps.
pub proof fn comes_back(game: Play) {
  spec resumed = SavedWeek.of_game(game).resume()
  claim resumed.week.number == game.week.number and resumed.week.days.size == game.week.days.size
  claim every i, day in game.week.days {
    resumed.week.days[i].requests == day.requests and resumed.week.days[i].shift == day.shift
  }

  // The next morning brings the same appeals and worths too.
  claim resumed.week.next_day()?.requests == game.week.next_day()?.requests

  claim (resumed.phase == :working) == (game.phase == :working)
  claim if game.phase == :working {
    resumed.day.requests == game.day.requests and resumed.day.shift == game.day.shift
  }
}
