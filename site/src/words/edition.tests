import ../rules/request { Request, Spirits }
import ../rules/shift { BoxId, spacing }
import ../rules/stamp { Stamp }
import ../rules/week { Weekday }

fn played(number: Int, weekday: Weekday, boxes: [BoxId?], stamps: [Stamp]) -> Day {
  requests = week.deal(number, weekday)
  var today = Day { requests, fed_up: [], shift: shift.Shift(requests.size) }
  for ticket, choice in boxes {
    if choice is some(box) { _ = today.shift.pack(ticket, box) }
    today.shift.advance(spacing)
  }

  today.shift.advance(60_000)
  for box, given in stamps { _ = today.shift.seal(box, given) }
  today
}

test "the newsletter reports each request once, and every clash that there should be" (
  number: u16,
  boxes: [BoxId?; 14],
  stamps: [Stamp; 3],
) {
  friday = played(number, :friday, boxes, stamps)
  paper = of(friday)
  reported = paper.clashes.flat_map(clash => clash.parties) + paper.happened + paper.shelved
  expect reported.map(it => it.ticket).sorted() == List.filled_by(14, ticket => ticket)
  expect paper.clashes.sum(clash => clash.crates()) + paper.happened.sum(it => it.crates())
    == friday.crates()

  for resource in Resource.all {
    users = reported.count(it => it.is_approved and it.request.needs == resource)
    expect paper.clashes.any(clash => clash.resource == resource) == (users > 1)
  }
}

test "the headline has the best news and the worst" {
  no = Stamp { answer: :no, reason: :money }
  expect of(played(1, :monday, [], [])).headline()
    == "Joy over the salted caramel, inquiry into the milk race"
  expect of(played(1, :monday, [0, none, 0, 0, 0], [no])).headline()
    == "Three cheers for the pipe repair"
  expect of(played(1, :monday, [0, 0, 0, none, none, 1, 1], [no, no])).headline()
    == "Questions asked about the kippers"
  expect of(played(1, :monday, [0, 0, 0, 0, 1, 1, 1], [no, no])).headline()
    == "Nothing happens at chocolate factory"
}

test "the costliest clash makes the headline, which names its resource and its parties" (
  number: u16,
  boxes: [BoxId?; 14],
  stamps: [Stamp; 3],
) {
  paper = of(played(number, :friday, boxes, stamps))
  lead = paper.clashes.first() else return
  expect paper.clashes.all(clash => clash.crates() >= lead.crates())
  headline = paper.headline().lower_ascii()
  expect headline.ends_with(lead.resource.label)
  expect lead.parties.all(party => headline.contains(party.request.topic.lower_ascii()))
}

fn in_spirits(today: Day, spirits: [Spirits]) -> Day {
  Day {
    ..today,
    requests: today.requests.map(it => Request { ..it, spirits: spirits[Int(it.sender)] }),
  }
}

// The same day, except that this request falls off and its sender goes ahead with it.
fn replayed_with(today: Day, number: Int, shelved: Outcome) -> Day {
  var boxes = today.shift.places.map(place => if place is :boxed(box) { some(box) } else { none })
  boxes[shelved.ticket] = none
  stamps = today.shift.stamps.map(given => given else Stamp { answer: :no, reason: :money })
  Day {
    requests: today.requests,
    fed_up: [shelved.request.sender],
    shift: played(number, :friday, boxes, stamps).shift,
  }
}

test "what the newsletter says would have happened does happen, if the day is played that way" (
  number: u16,
  boxes: [BoxId?; 14],
  stamps: [Stamp; 3],
  spirits: [Spirits; 14],
) {
  friday = in_spirits(played(number, :friday, boxes, stamps), spirits)
  for shelved in of(friday).shelved {
    other = replayed_with(friday, number, shelved)
    line = might_have_been(friday, shelved)
    if other.outcomes()[shelved.ticket].is_in_clash {
      resource = shelved.request.needs else panic("a clash is over something")
      expect line.starts_with("would have clashed over the {resource.label},")
    } else {
      gain = other.crates() - friday.crates()
      expect line == match gain {
        -1 => "would have cost 1 crate."
        0 => "would have made no difference."
        1 => "would have made 1 crate."
        else => "would have {if gain > 0 { "made {gain}" } else { "cost {-gain}" }} crates."
      }
    }
  }
}

fn all_ignored(requests: List<Request>) -> Day {
  var today = Day { requests, fed_up: [], shift: shift.Shift(requests.size) }
  today.shift.advance(60_000)
  today
}

// Both senders are headstrong, and both need the van.
const jingle = Request {
  sender: :dot,
  kind: :whim,
  merit: :tradition,
  snag: :money,
  needs: :van,
  crates: 2,
  topic: "the jingle",
}

const joyride = Request { ..jingle, sender: :jun, crates: -3, topic: "the joyride" }

test "a request that goes ahead and is worth nothing is still news" {
  paper = of(all_ignored([Request { ..jingle, spirits: :bad }]))
  expect paper.headline() == "Much ado about the jingle" and paper.pictured() == paper.happened
}

test "a clash's note names just the spirits that changed its cost" {
  (dots, juns, crates, note) = each(
    (Spirits.good, Spirits.usual, -7, "none"),
    (:bad, :usual, -7, "none"),
    (:good, :good, -5, "That includes +2 for Jun’s good spirits."),
    (:usual, :bad, -9, "That includes −2 for Jun’s bad spirits."),
  )
  today = all_ignored([Request { ..jingle, spirits: dots }, Request { ..joyride, spirits: juns }])
  clash = of(today).clashes[0]
  expect clash.crates() == crates and (spirits_note(clash.parties) else "none") == note
}
