const safe_yes = Stamp { answer: :yes, reason: :safety }
const thrifty_no = Stamp { answer: :no, reason: :money }

test "a request can be packed from when it appears until it falls" {
  var shift = Shift(3)
  expect shift.is_riding(0) and not shift.pack(1, 0)
  shift.advance(4999)
  expect shift.is_riding(0)
  shift.advance(1)
  expect not shift.pack(0, 0) and shift.pack(1, 0)
  expect shift.places == [:floor, :boxed(0), :belt]
}

test "a box holds four, and takes no more once it's stamped" {
  var shift = Shift(6)
  shift.advance(4000)
  for ticket in 0..4 { expect shift.pack(ticket, 0) }
  expect not shift.pack(4, 0)

  expect shift.pack(4, 1) and shift.seal(1, safe_yes)
  shift.advance(1000)
  expect not shift.pack(5, 1) and shift.pack(5, 2)
}

test "a box is stamped once, and never while it's empty" {
  var shift = Shift(1)
  expect not shift.seal(0, safe_yes)
  expect shift.pack(0, 0) and shift.seal(0, safe_yes)
  expect not shift.seal(0, thrifty_no) and not shift.unpack(0)
  expect shift.fate(0) == :answered(0, safe_yes)
}

test "a request can be put back only while its cup is on the belt" {
  var shift = Shift(2)
  shift.advance(1000)
  expect shift.pack(0, 0) and shift.pack(1, 0)
  shift.advance(4000)
  expect not shift.unpack(0) and shift.unpack(1)
  expect shift.places == [:boxed(0), :belt]
}

test "the day waits for the last stamp, but not for an empty box" {
  var shift = Shift(2)
  expect shift.pack(0, 2)
  shift.advance(60_000)
  expect not shift.is_over()
  expect shift.seal(2, thrifty_no) and shift.is_over()
  expect shift.fate(1) == :fell
}

type Ticket = Int where -1 <= it <= 14
type Stride = u32 where it <= 2500
type Step = advance(Stride) | pack(Ticket, BoxId) | unpack(Ticket) | seal(BoxId, Stamp)

test "whatever the manager does, the day can be finished with each request counted once" (
  steps: List<Step>,
) {
  var shift = Shift(14)
  for step in steps {
    match step {
      :advance(stride) => shift.advance(stride)
      :pack(ticket, box) => _ = shift.pack(ticket, box)
      :unpack(ticket) => _ = shift.unpack(ticket)
      :seal(box, stamp) => _ = shift.seal(box, stamp)
    }
  }

  shift.advance(18_000)
  var seen = shift.tickets_at(:floor)
  for box in 0..box_count {
    _ = shift.seal(box, safe_yes)
    seen.append(shift.tickets_at(:boxed(box)))
  }

  expect shift.is_over() and seen.sorted() == List.filled_by(14, ticket => ticket)
}
