// What one day leaves for the next.
import ./day { Day }
import ./request { Request }
import ./stamp { Stamp }

// Whether this stamp sends a request round again, if the week has another day.
pub fn prompts_appeal(request: Request, stamp: Stamp) -> Bool {
  stamp.answer == :no and stamp.reason != request.snag and not request.is_appeal
}

fn appeals_after(yesterday: Day) -> List<Request> {
  var appeals = List<Request>()
  for ticket, request in yesterday.requests {
    if yesterday.shift.fate(ticket) is some(:answered(_, stamp))
        and prompts_appeal(request, stamp) {
      appeals.push(Request { ..request, is_appeal: true })
    }
  }

  appeals
}

// Appeals ride first, and each takes the place of any request that its sender was dealt.
pub fn carry_over(yesterday: Day, dealt: [Request]) -> List<Request> {
  appeals = appeals_after(yesterday)
  appeals + dealt.filter(request => not appeals.any(appeal => appeal.sender == request.sender))
}
