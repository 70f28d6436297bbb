import ./managers { Plan, carry_out, play_day }
import ./stamp { Answer, Reason }
import ./week { Week, deal }
import ./worker { Worker }

fn tomorrow(week: Week) -> Day { week.next_day() else panic("the week is over") }

fn appellants(day: Day) -> List<Worker> { day.appeals().map(request => request.sender) }

fn after_dot_is_refused_for_taste() -> Week {
  var week = Week(1)
  play_day(edit week, [([:priya, :otto], :yes, :safety), ([:dot, :greta], :no, :taste)])
  week
}

test "a refusal for any reason but the con comes back first, in place of its sender's new request" {
  week = after_dot_is_refused_for_taste()
  tuesday = tomorrow(week)
  expect tuesday.requests[0] == Request { ..deal(1, :monday)[2], is_appeal: true }
  expect tuesday.requests[1..].map(it => it.topic) == deal(1, :tuesday)[..8].map(it => it.topic)
  expect appellants(tuesday) == [:dot] and week.quota() == 44
}

test "appeals keep yesterday's order whichever boxes they were in, and can lengthen the day" {
  var week = Week(1)
  play_day(edit week, [([:ines], :no, :safety), ([:yuki], :no, :money), ([:otto], :no, :taste)])
  expect tomorrow(week).requests.map(it => it.sender)
    == [:otto, :yuki, :ines, :priya, :cedric, :nigel, :jun, :greta, :hugo, :lola, :dot]
}

test "a poor reason costs twice as much on appeal, and the appeal doesn't come back" {
  (answer, reason, mood) = each(
    (Answer.no, Reason.tradition, -5),
    (:no, :money, -3),
    (:no, :safety, 1),
    (:yes, :tradition, 3),
    (:yes, :safety, -3),
    (:yes, :money, -1),
  )
  var week = after_dot_is_refused_for_taste()
  monday = copy week.days[0]
  play_day(edit week, [([:dot], answer, reason)])
  expect week.days[1].outcomes()[0].mood() == mood
  expect tomorrow(week).requests == deal(1, :wednesday)
  expect week.days[0] == monday and monday.crates() == 16 and monday.mood() == 0
}

test "an appeal that falls goes ahead, even if its sender is patient and isn't fed up" {
  var week = Week(1)
  play_day(edit week, [([:ines], :no, :safety)])
  expect tomorrow(week).fed_up == [] and not Worker.ines.is_headstrong
  play_day(edit week, [])
  love_notes = week.days[1].outcomes()[0]
  expect love_notes.is_approved and love_notes.crates() == 2 and love_notes.mood() == -2
  expect appellants(tomorrow(week)) == []
}

test "Thursday's refusals come back, and a Friday has no more than one request from each worker" {
  var week = Week(1)
  for _ in 0..3 { play_day(edit week, []) }
  thursday = tomorrow(week)
  expect week.finish_day(carry_out(managers.always(:no, thursday)))
  expect appellants(tomorrow(week))
    == thursday.requests.filter(it => it.snag != :money).map(it => it.sender)
  expect tomorrow(week).requests.map(it => Int(it.sender)).sorted() == List.filled_by(14, i => i)
}

// Each worker whose request isn't worth what it usually is, with what it's worth.
fn changed_worths(day: Day) -> List<(Worker, Int)> {
  day.requests.filter(it => it.worth() != it.crates).map(it => (it.sender, it.worth()))
}

test "yesterday's inspiration adds 2 to a request's worth, even a bad one's" {
  var week = after_dot_is_refused_for_taste()
  expect changed_worths(tomorrow(week)) == [(:otto, -4)]
  play_day(edit week, [])
  expect week.days[1].crates() == -1 and week.days[1].mood() == -10
  expect changed_worths(tomorrow(week)) == []
}

test "yesterday's offense takes 2 from an appeal's worth too" {
  var week = Week(1)
  play_day(edit week, [([:otto, :yuki, :ines], :no, :safety)])
  expect changed_worths(tomorrow(week)) == [(:otto, 2), (:yuki, 1)]
  play_day(edit week, [([:otto, :lola], :yes, :safety), ([:yuki], :no, :tradition)])
  expect week.days.map(day => (day.crates(), day.mood())) == [(6, -15), (5, -9)]
}

test "spirits last one day, even for someone who sends nothing" {
  var week = Week(1)
  play_day(edit week, [([:priya, :yuki], :yes, :taste)])
  expect week.days[0].outcomes()[3].reaction?.company == :inspired
  expect not tomorrow(week).requests.any(it => it.sender == :yuki)
  play_day(edit week, [])
  expect tomorrow(week).requests.filter(it => it.sender == :yuki).map(it => it.worth()) == [-4]

  play_day(edit week, [])
  play_day(edit week, [([:otto, :cedric], :yes, :money)])
  expect changed_worths(tomorrow(week)).has((:cedric, 0))
  play_day(edit week, [([:cedric], :no, :safety)])
  expect week.crates() == -11 and week.morale() == -57 and week.next_day() is none
}

test "a worth can go past 9 either way, and a clash spoils the good of it but none of the harm" {
  caramel = Request { ..deal(1, :monday)[0], spirits: :good }
  turnip = Request { ..deal(1, :tuesday)[0], sender: :otto, spirits: :bad }
  expect crates_if_ignored([caramel]) == [11] and crates_if_ignored([turnip]) == [-10]
  expect crates_if_ignored([caramel, turnip]) == [-2, -12]
}

fn crates_if_ignored(requests: List<Request>) -> List<Int> {
  shift = carry_out(Plan { stamps: [], boxes: requests.map(_ => none) })
  Day { requests, fed_up: [], shift }.outcomes().map(it => it.crates())
}
