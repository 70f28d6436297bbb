// A whole week is scored again here from the handbook alone, with none of the rules' own functions.
import ./managers { Plan, carry_out }
import ./request { Request }
import ./shift { BoxId }
import ./stamp { Stamp }
import ./week { Week, Weekday, deal }
import ./worker { Worker }

data Choices { boxes: [BoxId?; 14], stamps: [Stamp; 3] }
data Score { crates: Int, mood: Int }

// The box that each request ends up in. A box that already has four takes no more.
fn placed(choices: Choices, request_count: Int) -> List<BoxId?> {
  var boxes = List<BoxId?>()
  for wanted in choices.boxes[..request_count] {
    boxes.push(if boxes.count(box => box == wanted) < 4 { wanted } else { none })
  }

  boxes
}

fn mood_in_box(request: Request, stamp: Stamp, mates: [Request]) -> Int {
  is_yes = stamp.answer == :yes
  (irrelevant, backwards) = if request.is_appeal { (-2, -4) } else { (-1, -2) }
  var mood = if is_yes { 1 } else { -1 }
  if stamp.reason == request.merit {
    mood += if is_yes { 2 } else { backwards }
  } else if stamp.reason == request.snag {
    mood += if is_yes { backwards } else { 2 }
  } else {
    mood += irrelevant
  }

  if is_offended(request, mates) { return mood - 2 }
  if is_inspired(request, mates) { mood + 1 } else { mood }
}

fn is_offended(request: Request, mates: [Request]) -> Bool {
  request.kind != :whim and mates.any(mate => mate.kind == :whim)
}

fn is_inspired(request: Request, mates: [Request]) -> Bool {
  not is_offended(request, mates) and mates.any(mate => mate.kind == :grand)
}

fn mates_of(ticket: Int, requests: [Request], boxes: [BoxId?]) -> List<Request> {
  List
    .filled_by(requests.size, other => other)
    .filter(other => other != ticket and boxes[other] == boxes[ticket])
    .map(other => requests[other])
}

// `moods` has each worker's mood that morning, and `bonuses` what their spirits add.
fn scores(
  requests: [Request],
  boxes: [BoxId?],
  stamps: [Stamp],
  moods: [Int],
  bonuses: [Int],
) -> List<Score> {
  tickets = List.filled_by(requests.size, ticket => ticket)
  going_ahead = tickets.filter(ticket => {
    sender = requests[ticket].sender
    is_impatient = requests[ticket].is_appeal or sender.is_headstrong or moods[Int(sender)] <= -3
    box = boxes[ticket] else return is_impatient
    stamps[box].answer == :yes
  })

  tickets.map(ticket => {
    request = requests[ticket]
    mates = mates_of(ticket, requests, boxes)
    if_fallen = if request.is_appeal { -2 } else { -1 }
    mood = boxes[ticket].map(box => mood_in_box(request, stamps[box], mates)) else if_fallen
    if not going_ahead.has(ticket) { return Score { crates: 0, mood } }

    worth = request.crates + bonuses[Int(request.sender)]
    users = going_ahead.count(it => requests[it].needs == request.needs)
    if request.needs is none or users == 1 { return Score { crates: worth, mood } }
    Score { crates: min(worth, 0) - 2, mood: mood - 2 }
  })
}

fn appeals_from(requests: [Request], boxes: [BoxId?], stamps: [Stamp]) -> List<Request> {
  var appeals = List<Request>()
  for ticket, request in requests {
    stamp = stamps[boxes[ticket] else continue]
    if request.is_appeal or stamp.answer == :yes or stamp.reason == request.snag { continue }
    appeals.push(Request { ..request, is_appeal: true })
  }

  appeals
}

fn bonuses_from(requests: [Request], boxes: [BoxId?]) -> List<Int> {
  var bonuses = List.filled(14, 0)
  for ticket, request in requests {
    if boxes[ticket] is none { continue }
    mates = mates_of(ticket, requests, boxes)
    if is_inspired(request, mates) { bonuses[Int(request.sender)] = 2 }
    if is_offended(request, mates) { bonuses[Int(request.sender)] = -2 }
  }

  bonuses
}

test "any week is scored as the handbook says" (number: u16, days: [Choices; 5]) {
  var week = Week(number), moods = List.filled(14, 0), crates = 0, good_crates = 0
  var appeals = List<Request>(), bonuses = List.filled(14, 0)
  for i, weekday in Weekday.all {
    var requests = copy appeals
    for request in deal(number, weekday) {
      if not appeals.map(it => it.sender).has(request.sender) { requests.push(request) }
      if request.crates > 0 { good_crates += request.crates }
    }

    boxes = placed(days[i], requests.size)
    expect week.finish_day(carry_out(Plan { stamps: days[i].stamps, boxes }))

    expected = scores(requests, boxes, days[i].stamps, moods, bonuses)
    today = week.days[i]
    expect today.requests.map(it => Request { ..it, spirits: :usual }) == requests
    expect today.requests.all(it => it.worth() == it.crates + bonuses[Int(it.sender)])
    expect today.outcomes().map(it => Score { crates: it.crates(), mood: it.mood() }) == expected
    expect today.crates() == expected.sum(it => it.crates)
      and today.mood() == expected.sum(it => it.mood)

    for ticket, request in requests {
      moods[Int(request.sender)] += expected[ticket].mood
      crates += expected[ticket].crates
    }

    expect Worker.all.map(worker => week.mood_of(worker)) == moods
    expect week.crates() == crates and week.morale() == moods.sum()
    appeals = appeals_from(requests, boxes, days[i].stamps)
    bonuses = bonuses_from(requests, boxes)
  }

  // The top bar divides by the quota.
  expect week.quota() == good_crates * 2 / 5 and week.quota() > 0
}
