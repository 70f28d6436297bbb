// A week as it's saved, and how much of it can be used again.
import json { Json }
import ./play { Play }
import ./request { Request }
import ./shift { Shift }
import ./week { Week, Weekday, line_up }

// A shift knows its requests only by their turns on the belt, so `requests` says which they were
// on each day. It's none in a save from before they were kept.
pub data SavedWeek {
  number: Int = 1,
  shifts: List<Shift> = [],
  requests: List<List<Request>>? = none,
  // The day that was being worked, which isn't on the record yet.
  today: SavedDay? = none,
  // Whether the verdict has been seen. A week reopens at Friday's newsletter either way.
  is_judged: Bool = false,
}

pub data SavedDay { requests: List<Request>, shift: Shift }

pub SavedWeek is Json

// Rewording a tag or a story doesn't make it another request, so that needn't cost anyone a week.
fn gist(requests: [Request]) -> List<Request> {
  // The claims below rest on this, so it mustn't leave out anything else.
  claim result.size == requests.size
  claim every i, request in requests {
    Request { ..result[i], ask: request.ask, story: request.story } == request
  }

  requests.map(request => Request { ..request, ask: "", story: "" })
}

// All that's kept of a game: the days on its record, and the one that's being worked.
pub fn SavedWeek.of(game: Play) -> SavedWeek {
  record = SavedWeek {
    number: game.week.number,
    shifts: game.week.days.map(day => day.shift),
    requests: game.week.days.map(day => gist(day.requests)),
    is_judged: game.phase == :review,
  }

  if game.phase != :working { return record }
  SavedWeek {
    ..record,
    today: SavedDay { requests: gist(game.day.requests), shift: game.day.shift },
  }
}

// Whether it holds more than this many finished days, or one that was being worked. They needn't be
// days that can be used.
pub fn SavedWeek.holds_a_day(self, after: Int = 0) -> Bool {
  @shifts.size > after or @today is not none
}

// The day that was being worked comes back only after all those before it, and on its own requests.
pub fn SavedWeek.to_game(self) -> Play {
  claim result.week == @usable_week()
  claim if result.phase == :working {
    result.week.days.size == @shifts.size
      and @today == SavedDay { requests: gist(result.day.requests), shift: result.day.shift }
  }

  usable = @usable_week()
  if @today is some(today)
      and usable.days.size == @shifts.size
      and usable.next_day() is some(next)
      and today.requests == gist(next.requests) {
    return Play(usable, under_way: today.shift)
  }

  Play(usable)
}

// The week goes on from the first morning whose saved shift couldn't have been that day's, or was
// played on other requests. A save that has no requests keeps only its week's number.
fn SavedWeek.usable_week(self) -> Week {
  claim result.number == @number and result.days.size <= @shifts.size
  claim every i, day in result.days { day.shift == @shifts[i] }

  // No stamp is put on another request than the one that it was given to.
  claim every i, day in result.days {
    @requests is some(played) and played.get(i) == gist(day.requests)
  }

  // No day is dropped without cause.
  claim not @can_extend(result)

  var usable = Week(@number)
  played = @requests else return usable
  for finished in @shifts {
    next = usable.next_day() else break
    is_same_deal = played.get(usable.days.size) == gist(next.requests)
    if not (is_same_deal and usable.finish_day(finished)) { break }
  }

  usable
}

spec fn SavedWeek.can_extend(self, usable: Week) -> Bool {
  i = usable.days.size
  i < @shifts.size
    and @shifts[i].is_over()
    and usable.could_be_next(@shifts[i])
    and @requests is some(played)
    and played.get(i) == gist(line_up(@number, Weekday.all[i], usable.days))
}

// Closing the page takes nothing back. A game comes back with all of its days, including one that's
// being worked, and each has its own requests and stamps.
pub proof fn comes_back(game: Play) {
  spec reopened = SavedWeek.of(game).to_game()
  claim reopened.week.number == game.week.number and reopened.week.days.size == game.week.days.size
  claim every i, day in game.week.days {
    reopened.week.days[i].requests == day.requests and reopened.week.days[i].shift == day.shift
  }

  // The next morning brings the same appeals and worths too.
  claim reopened.week.next_day()?.requests == game.week.next_day()?.requests

  claim (reopened.phase == :working) == (game.phase == :working)
  claim if game.phase == :working {
    reopened.day.requests == game.day.requests and reopened.day.shift == game.day.shift
  }
}
