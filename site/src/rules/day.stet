// A day's requests together with its shift, and all that follows from them.
import ./reaction { Company, Reaction }
import ./request { Kind, Request, Resource }
import ./shift { BoxId, Fate, Place, Shift }
import ./worker { Worker }

pub const ignored_mood = -1
pub const ignored_appeal_mood = -2
pub const clash_mood = -2
pub const clash_crates = -2

// `fed_up` has the workers who began the day in so bad a mood that they won't wait for permission.
pub data Day { requests: List<Request>, fed_up: List<Worker>, shift: Shift }
  where requests.size == shift.places.size

pub fn Day.appeals(self) -> List<Request> { @requests.filter(request => request.is_appeal) }

// Whether a request's sender goes ahead with it if it falls.
pub fn Day.acts_alone(self, request: Request) -> Bool {
  request.is_appeal or request.sender.is_headstrong or @fed_up.has(request.sender)
}

// A request is approved by a yes on its box, or by its own sender once it has fallen off.
pub fn Day.is_approved(self, ticket: Int) -> Bool {
  require 0 <= ticket < @requests.size

  match @shift.fate(ticket) {
    some(:answered(_, stamp)) => stamp.answer == :yes
    some(:fell) => @acts_alone(@requests[ticket])
    none => false
  }
}

// The approved requests that need this resource. Two or more of them are a clash.
pub fn Day.bookings(self, resource: Resource) -> List<Int> {
  claim every ticket: Int {
    result.has(ticket) == (0 <= ticket < @requests.size and @has_booked(ticket, resource))
  }

  claim every later in 0..result.size {
    every earlier in 0..later { result[earlier] < result[later] }
  }

  var tickets = List<Int>()
  for ticket in 0..@requests.size {
    if @has_booked(ticket, resource) { tickets.push(ticket) }
  }

  tickets
}

fn Day.has_booked(self, ticket: Int, resource: Resource) -> Bool {
  require 0 <= ticket < @requests.size

  @requests[ticket].needs == resource and @is_approved(ticket)
}

// Whether someone else has already been approved for what this request needs.
pub fn Day.is_contested(self, ticket: Int) -> Bool {
  require 0 <= ticket < @requests.size

  spec needs = @requests[ticket].needs
  claim result
    == (needs is not none and any other in 0..@requests.size {
      other != ticket and @is_approved(other) and @requests[other].needs == needs
    })

  resource = @requests[ticket].needs else return false
  @bookings(resource).any(other => other != ticket)
}

// The resources that would be clashed over if this box were stamped yes now.
pub fn Day.clashes_if_approved(self, box: BoxId) -> List<Resource> {
  packed = @shift.tickets_at(:boxed(box))
  Resource.all.filter(resource => {
    wanted = packed.count(ticket => @requests[ticket].needs == resource)
    wanted > 0 and wanted + @bookings(resource).count(ticket => not packed.has(ticket)) > 1
  })
}

// The other requests in a box, whether or not this one is in it yet.
pub fn Day.mates(self, ticket: Int, box: BoxId) -> List<Request> {
  @shift.tickets_at(:boxed(box)).filter(other => other != ticket).map(other => @requests[other])
}

pub fn Day.company(self, ticket: Int, box: BoxId) -> Company {
  require 0 <= ticket < @requests.size
  claim (result == :offended) == (@requests[ticket].kind != :whim and @has_mate(ticket, box, :whim))
  claim (result == :inspired) == (result != :offended and @has_mate(ticket, box, :grand))

  reaction.compare_notes(@requests[ticket].kind, @mates(ticket, box).map(mate => mate.kind))
}

spec fn Day.has_mate(self, ticket: Int, box: BoxId, kind: Kind) -> Bool {
  any other in 0..@requests.size {
    other != ticket and @shift.places[other] == :boxed(box) and @requests[other].kind == kind
  }
}

// Who would newly come to feel this way if the request were packed in this box.
pub fn Day.stirred_by(self, ticket: Int, box: BoxId, feeling: Company) -> List<Worker> {
  var packed = self
  if not packed.shift.pack(ticket, box) { return [] }
  packed.shift.tickets_at(:boxed(box))
    .filter(other => packed.company(other, box) == feeling)
    .filter(other => other == ticket or @company(other, box) != feeling)
    .map(other => @requests[other].sender)
}

pub data Outcome {
  ticket: Int,
  request: Request,
  fate: Fate,
  // This is none for a request that fell off.
  reaction: Reaction?,
  is_approved: Bool,
  is_in_clash: Bool,
}

// What has come of a request so far, or none if it's undecided. A later approval can still put it
// in a clash.
pub fn Day.outcome(self, ticket: Int) -> Outcome? {
  require 0 <= ticket < @requests.size
  claim (result is none) == (@shift.fate(ticket) is none)
  claim if result is some(outcome) { @is_true_account(ticket, outcome) }

  request = @requests[ticket]
  fate = try @shift.fate(ticket)
  felt: Reaction? = match fate {
    :answered(box, stamp) => Reaction {
      answer: stamp.answer,
      fit: reaction.judge(request, stamp),
      company: @company(ticket, box),
      is_appeal: request.is_appeal,
    }
    :fell => none
  }

  is_approved = @is_approved(ticket)
  is_in_clash = is_approved and @is_contested(ticket)
  Outcome { ticket, request, fate, reaction: felt, is_approved, is_in_clash }
}

// The brief's rules for one request, stated from where the request is.
spec fn Day.is_true_account(self, ticket: Int, outcome: Outcome) -> Bool {
  request = @requests[ticket]
  is_decided_rightly = match @shift.places[ticket] {
    :boxed(box) => @shift.stamps[box] is some(stamp)
      and outcome.fate == :answered(box, stamp)
      and outcome.is_approved == (stamp.answer == :yes)
      and outcome.reaction is some(felt)
      and felt.answer == stamp.answer
      and felt.fit == reaction.judge(request, stamp)
      and felt.company == @company(ticket, box)
      and felt.is_appeal == request.is_appeal
    :floor => outcome.fate == :fell
      and outcome.reaction is none
      and outcome.is_approved
        == (request.is_appeal or request.sender.is_headstrong or @fed_up.has(request.sender))
    :belt => false
  }

  outcome.ticket == ticket and outcome.request == request and is_decided_rightly
}

// Two approved requests that need the same resource always clash, whoever approved them.
pub proof fn sharing_always_clashes(day: Day, first: Int, second: Int) {
  require 0 <= first < day.requests.size and 0 <= second < day.requests.size and first != second
  require day.requests[first].needs is not none
  require day.requests[first].needs == day.requests[second].needs
  claim if day.outcome(first) is some(a) and day.outcome(second) is some(b) {
    if a.is_approved and b.is_approved { a.is_in_clash and b.is_in_clash }
  }
}

// Nobody is blamed for a clash unless they, and someone else, were approved for the same resource.
pub proof fn nothing_else_clashes(day: Day, ticket: Int) {
  require 0 <= ticket < day.requests.size
  claim if day.outcome(ticket) is some(outcome) and outcome.is_in_clash {
    outcome.is_approved
      and outcome.request.needs is not none
      and any other in 0..day.requests.size {
        other != ticket
          and day.is_approved(other)
          and day.requests[other].needs == outcome.request.needs
      }
  }
}

// A clash spoils whatever good a request would have done, but none of the harm.
pub fn Outcome.crates(self) -> Int {
  claim if not @is_approved { result == 0 }
  claim if @is_approved and not @is_in_clash { result == @request.worth() }

  // Causing a clash is never a way to come out ahead.
  claim if @is_approved and @is_in_clash { result < 0 and result < @request.worth() }

  if not @is_approved { return 0 }
  if @is_in_clash { min(@request.worth(), 0) + clash_crates } else { @request.worth() }
}

pub fn Outcome.mood(self) -> Int {
  // Being ignored never pleases, and a clash always sours what would have been felt without it.
  claim if @reaction is none { result < 0 }
  claim if @reaction is some(felt) {
    if @is_in_clash { result < felt.mood() } else { result == felt.mood() }
  }

  if_ignored = if @request.is_appeal { ignored_appeal_mood } else { ignored_mood }
  (@reaction?.mood() else if_ignored) + (if @is_in_clash { clash_mood } else { 0 })
}

// Once the day is over, this has each request exactly once.
pub fn Day.outcomes(self) -> List<Outcome> {
  claim if @shift.is_over() {
    result.size == @requests.size
      and every ticket, outcome in result { @outcome(ticket) == outcome }
  }

  claim every outcome in result {
    if outcome.is_in_clash { outcome.request.needs is not none }
  }

  var outcomes = List<Outcome>()
  for ticket in 0..@requests.size {
    if @outcome(ticket) is some(outcome) { outcomes.push(outcome) }
  }

  outcomes
}

// What has come of the requests in one box, or of those on the floor, in the order that they came.
// Another box's are never among them, even if it got the same stamp.
pub fn Day.outcomes_at(self, place: Place) -> List<Outcome> {
  claim every outcome in result {
    0 <= outcome.ticket < @requests.size
      and @shift.places[outcome.ticket] == place
      and @outcome(outcome.ticket) == outcome
  }

  claim every ticket, other in @shift.places {
    if other == place and @outcome(ticket) is some(outcome) { result.has(outcome) }
  }

  claim every later in 0..result.size {
    every earlier in 0..later { result[earlier].ticket < result[later].ticket }
  }

  var outcomes = List<Outcome>()
  for ticket, other in @shift.places {
    if other == place and @outcome(ticket) is some(outcome) { outcomes.push(outcome) }
  }

  outcomes
}

pub fn Day.crates(self) -> Int { @outcomes().sum(outcome => outcome.crates()) }

pub fn Day.mood(self) -> Int { @outcomes().sum(outcome => outcome.mood()) }
