// What one day leaves for the next: its appeals, and the spirits that people come to work in.
import ./day { Day }
import ./request { Request, Spirits }
import ./stamp { Stamp }
import ./worker { Worker }

// Whether this stamp sends a request round again, if the week has another day.
pub fn prompts_appeal(request: Request, stamp: Stamp) -> Bool {
  stamp.answer == :no and stamp.reason != request.snag and not request.is_appeal
}

fn appeals_after(yesterday: Day) -> List<Request> {
  var appeals = List<Request>()
  for ticket, request in yesterday.requests {
    if yesterday.shift.fate(ticket) is some(:answered(_, stamp))
        and prompts_appeal(request, stamp) {
      appeals.push(Request { ..request, is_appeal: true })
    }
  }

  appeals
}

fn spirits_after(yesterday: Day, worker: Worker) -> Spirits {
  ticket = yesterday.requests.find_where(request => request.sender == worker) else return :usual
  :boxed(box) = yesterday.shift.places[ticket] else return :usual
  match yesterday.company(ticket, box) {
    :inspired => :good
    :unmoved => :usual
    :offended => :bad
  }
}

// Appeals ride first, and each takes the place of any request that its sender was dealt.
pub fn carry_over(yesterday: Day, dealt: [Request]) -> List<Request> {
  appeals = appeals_after(yesterday)
  sent = dealt.filter(request => not appeals.any(appeal => appeal.sender == request.sender))
  (appeals + sent).map(it => Request { ..it, spirits: spirits_after(yesterday, it.sender) })
}
