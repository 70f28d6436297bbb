// What one day leaves for the next: its appeals, and the spirits that people come to work in.
import ./day { Day }
import ./reaction { Company }
import ./request { Request, Spirits, one_each, senders_differ }
import ./stamp { Stamp }
import ./worker { Worker }

// Whether this stamp sends a request round again, if the week has another day.
pub fn prompts_appeal(request: Request, stamp: Stamp) -> Bool {
  stamp.answer == :no and stamp.reason != request.snag and not request.is_appeal
}

// The rule for coming back, stated from where the request is.
pub spec fn was_wronged(day: Day, ticket: Int) -> Bool {
  0 <= ticket < day.requests.size
    and not day.requests[ticket].is_appeal
    and day.shift.places[ticket] is :boxed(box)
    and day.shift.stamps[box] is some(stamp)
    and stamp.answer == :no
    and stamp.reason != day.requests[ticket].snag
}

pub spec fn appeals_due(day: Day) -> [Request] {
  range_list(0, day.requests.size)
    .filter(ticket => was_wronged(day, ticket))
    .map(ticket => Request { ..day.requests[ticket], is_appeal: true })
}

fn appeals_after(yesterday: Day) -> List<Request> {
  claim result == appeals_due(yesterday)
  claim every sender: Worker {
    result.count(it => it.sender == sender) <= yesterday.requests.count(it => it.sender == sender)
  }

  var appeals = List<Request>()
  for ticket, request in yesterday.requests {
    if yesterday.shift.fate(ticket) is some(:answered(_, stamp))
        and prompts_appeal(request, stamp) {
      appeals.push(Request { ..request, is_appeal: true })
    }
  }

  appeals
}

pub spec fn felt(day: Day, worker: Worker, feeling: Company) -> Bool {
  any ticket, request in day.requests {
    request.sender == worker
      and day.shift.places[ticket] is :boxed(box)
      and day.company(ticket, box) == feeling
  }
}

fn spirits_after(yesterday: Day, worker: Worker) -> Spirits {
  claim if one_each(yesterday.requests) {
    (result == :good) == felt(yesterday, worker, :inspired)
      and (result == :bad) == felt(yesterday, worker, :offended)
  }

  proof if one_each(yesterday.requests) { senders_differ(yesterday.requests) }
  ticket = yesterday.requests.find_where(request => request.sender == worker) else return :usual
  :boxed(box) = yesterday.shift.places[ticket] else return :usual
  match yesterday.company(ticket, box) {
    :inspired => :good
    :unmoved => :usual
    :offended => :bad
  }
}

// Appeals ride first, and each takes the place of any request that its sender was dealt.
pub fn carry_over(yesterday: Day, dealt: [Request]) -> List<Request> {
  spec due = appeals_due(yesterday)
  spec expected = due + dealt.filter(request => not due.any(it => it.sender == request.sender))
  claim result.size == expected.size
  claim every i, request in result {
    request == Request { ..expected[i], spirits: request.spirits }
  }

  claim if one_each(yesterday.requests) {
    every request in result {
      request.worth() - request.crates
        == if felt(yesterday, request.sender, :inspired) {
          2
        } else if felt(yesterday, request.sender, :offended) {
          -2
        } else {
          0
        }
    }
  }

  claim if one_each(yesterday.requests) and one_each(dealt) { one_each(result) }

  appeals = appeals_after(yesterday)
  sent = dealt.filter(request => not appeals.any(appeal => appeal.sender == request.sender))
  prove every sender: Worker {
    sent.count(it => it.sender == sender) <= dealt.count(it => it.sender == sender)
  }

  prove every sender: Worker {
    appeals.count(it => it.sender == sender) == 0 or sent.count(it => it.sender == sender) == 0
  }

  prove if one_each(yesterday.requests) and one_each(dealt) { one_each(appeals + sent) }
  (appeals + sent).map(it => Request { ..it, spirits: spirits_after(yesterday, it.sender) })
}
