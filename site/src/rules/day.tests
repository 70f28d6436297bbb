import ./request { Crates }
import ./stamp { Stamp }

const safe_yes = Stamp { answer: :yes, reason: :safety }
const thrifty_no = Stamp { answer: :no, reason: :money }

// Every request here is good for safety and bad for money. Otto and Dot are headstrong, and Femi,
// Hugo and Yuki aren't.
fn asks(sender: Worker, crates: Crates, needs: Resource? = none, kind: Kind = :chore) -> Request {
  Request { sender, kind, merit: :safety, snag: :money, needs, crates }
}

// Packs and stamps the boxes, and lets all the other requests fall.
fn play(
  requests: List<Request>,
  boxes: List<(List<Int>, Stamp)>,
  fed_up: List<Worker> = [],
) -> Day {
  var played = Shift(requests.size)
  played.advance(4000)
  for box, (tickets, stamp) in boxes {
    for ticket in tickets { expect played.pack(ticket, box) }
    expect played.seal(box, stamp)
  }

  played.advance(60_000)
  Day { requests, fed_up, shift: played }
}

fn scores(day: Day) -> List<(Int, Int)> { day.outcomes().map(it => (it.crates(), it.mood())) }

test "a yes brings each request's crates, and a no brings none" {
  day = play(
    [asks(:femi, 3), asks(:hugo, -5), asks(:otto, 4)],
    [([0, 1], safe_yes), ([2], thrifty_no)],
  )
  expect scores(day) == [(3, 3), (-5, 3), (0, 1)]
  expect day.crates() == -2 and day.mood() == 7
}

test "of those who are ignored, the headstrong and the fed up go ahead" {
  day = play([asks(:otto, 3), asks(:femi, 4), asks(:hugo, -5)], [], fed_up: [:hugo])
  expect scores(day) == [(3, -1), (0, -1), (-5, -1)]
}

test "approvals clash within a box, across boxes and with the floor" {
  requests: List<Request> = [asks(:otto, 5, needs: :van), asks(:dot, -4, needs: :van)]
  expect scores(play(requests, [([0, 1], safe_yes)])) == [(-2, 1), (-6, 1)]
  expect scores(play(requests, [([0], safe_yes), ([1], safe_yes)])) == [(-2, 1), (-6, 1)]
  expect scores(play(requests, [([0], safe_yes)])) == [(-2, 1), (-6, -3)]
  expect scores(play(requests, [])) == [(-2, -3), (-6, -3)]
}

test "there's no clash with a refusal, a dropped request or another resource" {
  day = play(
    [
      asks(:otto, 5, needs: :van),
      asks(:dot, 1, needs: :van),
      asks(:femi, 1, needs: :van),
      asks(:yuki, 2, needs: :vat),
    ],
    [([0, 3], safe_yes), ([1], thrifty_no)],
  )
  expect scores(day) == [(5, 3), (0, 1), (0, -1), (2, 3)]
}

test "company comes from the other requests in the same box" {
  day = play(
    [asks(:otto, 1, kind: :grand), asks(:dot, 1), asks(:femi, 1, kind: :whim), asks(:yuki, 1)],
    [([0, 1], safe_yes), ([2, 3], safe_yes)],
  )
  expect day.outcomes().map(it => it.reaction?.company)
    == [:unmoved, :inspired, :unmoved, :offended]
}

test "the warning on a box names just the clashes that its yes would join" (
  needs: [Resource?; 5],
  boxes: [BoxId; 5],
) {
  var played = Shift(5)
  played.advance(4000)
  for ticket, box in boxes { _ = played.pack(ticket, box) }
  _ = played.seal(0, safe_yes)
  requests = needs.map(resource => asks(:otto, 1, needs: resource))
  warned = Day { requests, fed_up: [], shift: played }.clashes_if_approved(1)

  _ = played.seal(1, safe_yes)
  clashed = Day { requests, fed_up: [], shift: played }.outcomes()
    .filter(it => it.is_in_clash and it.fate == :answered(1, safe_yes))
  expect warned == Resource.all.filter(resource => clashed.any(it => it.request.needs == resource))
}

test "a box's forecast names just those whom the next request would offend or inspire" (
  kinds: [Kind; 5],
  boxes: [BoxId; 4],
) {
  var played = Shift(5)
  played.advance(4000)
  for ticket, box in boxes { expect played.pack(ticket, box) }
  requests = List.filled_by(5, ticket => asks(Worker.all[ticket], 1, kind: kinds[ticket]))
  before = Day { requests, fed_up: [], shift: played }

  _ = played.pack(4, 0)
  after = Day { requests, fed_up: [], shift: played }
  for feeling in [Company.offended, :inspired] {
    newly = feeling_in_box(after, feeling).filter(it => not feeling_in_box(before, feeling).has(it))
    expect before.stirred_by(4, 0, feeling) == newly
  }
}

// Who would say that they felt this way, if the first box were stamped now.
fn feeling_in_box(take day: Day, feeling: Company) -> List<Worker> {
  _ = day.shift.seal(0, safe_yes)
  day.outcomes().filter(it => it.reaction?.company == feeling).map(it => it.request.sender)
}

test "a box that can't take a request forecasts nothing" {
  day = play([asks(:otto, 1), asks(:dot, 1, kind: :whim)], [([0, 1], safe_yes)])
  expect day.stirred_by(each(0, 1), 0, :offended) == []
}
