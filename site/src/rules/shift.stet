// One day at the belt: where each request is, and which boxes have been stamped. A request is known
// here only by its ticket, which is its turn on the belt, counted from 0.
import json { Json }
import ./stamp { Stamp }

pub const box_count = 3
pub const box_size = 4

// Distances along the belt are in steps, so that the rules don't depend on its speed.
pub const spacing = 1000
pub const belt_length = 5000

pub type BoxId = Int where 0 <= it < box_count

// A request that hasn't come into sight yet counts as on the belt.
pub type Place = belt | boxed(BoxId) | floor

pub type Shift {
  pub readonly places: List<Place>,
  pub readonly stamps: List<Stamp?>,
  pub readonly travel: Int,
}
  claim @stamps.size == box_count and @travel >= 0
  // No box is overfull. A claim over all of BoxId wouldn't be tested when a saved Shift is read.
  // allow(slow-guard): a day has at most 14 requests.
  claim every place in @places {
    place is not :boxed(_) or count_at(@places, place) <= box_size
  }
  // Nothing hangs in the air beyond the end of the belt, and nothing falls before it gets there.
  claim every ticket, place in @places {
    (if place == :belt { @travel - ticket * spacing < belt_length })
      and (if place == :floor { @travel - ticket * spacing >= belt_length })
  }
  claim every method { @honors(old self) }

pub Shift is Json

fn count_at(places: [Place], place: Place) -> Int { places.count(other => other == place) }

pub fn Shift.new(request_count: Size) -> Shift {
  claim result.places.size == request_count and result.places.all(place => place == :belt)
  claim result.stamps.all(stamp => stamp is none) and result.travel == 0

  Shift { places: List.filled(request_count, Place.belt), stamps: [none, none, none], travel: 0 }
}

// How far a request's paper cup has come. The cup rides on even if the request is lifted out of it.
pub fn Shift.progress(self, ticket: Int) -> Int { @travel - ticket * spacing }

pub fn Shift.is_in_reach(self, ticket: Int) -> Bool {
  0 <= ticket < @places.size and 0 <= @progress(ticket) < belt_length
}

pub fn Shift.is_riding(self, ticket: Int) -> Bool {
  @is_in_reach(ticket) and @places[ticket] == :belt
}

pub fn Shift.tickets_at(self, place: Place) -> List<Int> {
  claim every ticket: Int {
    result.has(ticket) == (0 <= ticket < @places.size and @places[ticket] == place)
  }

  claim result.size == @places.count(other => other == place)

  var tickets = List<Int>()
  for ticket, other in @places {
    if other == place { tickets.push(ticket) }
  }

  tickets
}

pub fn Shift.is_open(self, box: BoxId) -> Bool { @stamps[box] is none }

pub fn Shift.has_room(self, box: BoxId) -> Bool {
  @is_open(box) and count_at(@places, :boxed(box)) < box_size
}

pub fn Shift.needs_stamp(self, box: BoxId) -> Bool { @is_open(box) and @places.has(:boxed(box)) }

pub fn Shift.can_unpack(self, ticket: Int) -> Bool {
  @is_in_reach(ticket) and @places[ticket] is :boxed(box) and @is_open(box)
}

// The moves' claims rest on the questions above, so this says what a player may count on without
// them: just when a request can be packed or put back, and a box stamped.
pub proof fn moves_are_allowed(shift: Shift, ticket: Int, box: BoxId) {
  require 0 <= ticket < shift.places.size

  spec is_in_sight = 1000 * ticket <= shift.travel < 1000 * ticket + 5000
  spec packed = shift.places.count(place => place == :boxed(box))
  claim shift.is_riding(ticket) == (is_in_sight and shift.places[ticket] == :belt)
  claim shift.has_room(box) == (shift.stamps[box] is none and packed < 4)
  claim shift.needs_stamp(box) == (shift.stamps[box] is none and packed > 0)
  claim shift.can_unpack(ticket)
    == (is_in_sight and shift.places[ticket] is :boxed(own) and shift.stamps[own] is none)
}

// Moves the belt on. Whatever it carries past the end falls off, and nothing else changes place.
pub fn Shift.advance(edit self, steps: u32) {
  claim @advanced_by(old self, steps)

  travel = @travel + steps
  for ticket, edit place in @places {
    if place == :belt and travel - ticket * spacing >= belt_length { place = :floor }
  }

  @travel = travel
}

// Lifts a request off the belt and into a box. Returns false if that can't be done.
pub fn Shift.pack(edit self, ticket: Int, box: BoxId) -> Bool {
  claim result == (old @is_riding(ticket) and old @has_room(box))
  claim if result { @moved_only(old self, ticket, :boxed(box)) } else { identical(self, old self) }

  if not (@is_riding(ticket) and @has_room(box)) { return false }
  @places[ticket] = :boxed(box)
  true
}

// Puts a request back in its cup, if its box is open and the cup hasn't gone over the end.
pub fn Shift.unpack(edit self, ticket: Int) -> Bool {
  claim result == old @can_unpack(ticket)
  claim if result { @moved_only(old self, ticket, :belt) } else { identical(self, old self) }

  if not @can_unpack(ticket) { return false }
  @places[ticket] = :belt
  true
}

// Seals a box. Returns false if it's empty, or has been stamped before.
pub fn Shift.seal(edit self, box: BoxId, stamp: Stamp) -> Bool {
  claim result == old @needs_stamp(box)
  claim if result { @stamped_only(old self, box, stamp) } else { identical(self, old self) }

  if not @needs_stamp(box) { return false }
  @stamps[box] = stamp
  true
}

pub spec fn Shift.advanced_by(self, before: Shift, steps: u32) -> Bool {
  @travel == before.travel + steps
    and @stamps == before.stamps
    and @places.size == before.places.size
    and every ticket, was in before.places {
      @places[ticket]
        == if was == :belt and @progress(ticket) >= belt_length { :floor } else { was }
    }
}

pub spec fn Shift.stamped_only(self, before: Shift, box: BoxId, stamp: Stamp) -> Bool {
  @places == before.places and @travel == before.travel and every other: BoxId {
    @stamps[other] == if other == box { some(stamp) } else { before.stamps[other] }
  }
}

pub spec fn Shift.moved_only(self, before: Shift, ticket: Int, to: Place) -> Bool {
  @stamps == before.stamps
    and @travel == before.travel
    and @places.size == before.places.size
    and every other, place in @places {
      place == if other == ticket { to } else { before.places[other] }
    }
}

pub type Fate = answered(box: BoxId, stamp: Stamp) | fell

// What became of a request. It's none while the request is on the belt or in an open box.
pub fn Shift.fate(self, ticket: Int) -> Fate? {
  require 0 <= ticket < @places.size

  match @places[ticket] {
    :belt => none
    :floor => :fell
    :boxed(box) => :answered(box, try @stamps[box])
  }
}

pub fn Shift.is_over(self) -> Bool {
  claim result == every ticket in 0..@places.size { @fate(ticket) is not none }

  for ticket in 0..@places.size {
    if @fate(ticket) is none { return false }
  }

  true
}

// When the day is over, every request is in exactly one stamped box, or else it's on the floor.
pub proof fn one_fate_each(shift: Shift, ticket: Int) {
  require shift.is_over() and 0 <= ticket < shift.places.size

  spec boxes = [0, 1, 2].filter(box => shift.tickets_at(:boxed(box)).has(ticket))
  claim boxes.size == if shift.tickets_at(:floor).has(ticket) { 0 } else { 1 }
  claim every box in boxes { shift.stamps[box] is not none }
}

// A stamp applies to everything in its box, and to nothing else.
pub proof fn one_answer_per_box(shift: Shift, box: BoxId, stamp: Stamp, ticket: Int) {
  require shift.stamps[box] == stamp and 0 <= ticket < shift.places.size
  claim shift.tickets_at(:boxed(box)).has(ticket) == (shift.fate(ticket) == :answered(box, stamp))
}

// Nobody who has been answered, or ignored, is later told something else, and nothing is slipped
// into a box that's already stamped. The belt never runs backwards.
pub spec fn Shift.honors(self, before: Shift) -> Bool {
  @places.size == before.places.size
    and @travel >= before.travel
    and every ticket, place in @places {
      (if before.fate(ticket) is some(fate) { @fate(ticket) == fate })
        and (if place is :boxed(box) and not before.is_open(box) { before.places[ticket] == place })
    }
}
