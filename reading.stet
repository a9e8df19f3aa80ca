// One damaged copy of a message, and what its owner knows about the damage.

import ./bits { bit }

// A range of bytes, from `start` up to but not including `end`.
pub data Span { start: Int, end: Int }

// How far a copy is trusted. Weights add up, so a copy of weight 2 balances two of weight 1.
// `per_bit` has eight weights for each byte, beginning with its most significant bit.
pub type Weights = uniform(u16) | per_byte(List<u16>) | per_bit(List<u16>)

// One copy of the message. Its unreadable ranges may overlap, and may be in any order.
pub data Reading { bytes: List<u8>, weights: Weights = :uniform(1), unreadable: List<Span> = [] }

// Why a list of readings can't be merged. `reading` is an index into that list. `at` is the first
// byte of a header that would change a bit on which all the readable copies agree.
pub type InputError =
  | no_readings
  | wrong_size(reading: Size, size: Size, expected: Size)
  | wrong_weight_count(reading: Size, count: Size, expected: Size)
  | bad_span(reading: Size, span: Span)
  | header_too_long(header_size: Size, message_size: Size)
  | header_changes_agreed_bit(at: Size)

InputError is Shown {
  fn text(self) -> Text {
    match self {
      :no_readings => "there are no readings to merge"
      :wrong_size(reading, size, expected) =>
        "reading {reading} has {size.with_noun("byte", "bytes")}, but the first has {expected}"
      :wrong_weight_count(reading, count, expected) =>
        "reading {reading} has {count.with_noun("weight", "weights")}, but needs {expected}"
      :bad_span(reading, span) =>
        "{span.start}..{span.end} isn't a range of the bytes of reading {reading}"
      :header_too_long(size, most) =>
        "the header has {size.with_noun("byte", "bytes")}, but each reading has {most}"
      :header_changes_agreed_bit(at) =>
        "byte {at} of the header would change a bit on which all the readable copies agree"
    }
  }
}

// Returns the size of the message, or fails if the readings don't describe one message.
pub fn validate(readings: [Reading]) -> Size fails InputError {
  claim succeeds
    == (readings.size > 0 and every reading in readings { reading.fits(readings[0].bytes.size) })
  claim if succeeds { result == readings[0].bytes.size }
  claim if fails error { names_first_fault(error, readings) }

  first = readings.first() else fail InputError.no_readings
  size = first.bytes.size
  for index, reading in readings {
    if reading.bytes.size != size { fail InputError.wrong_size(index, reading.bytes.size, size) }
    match reading.weights {
      :per_byte(weights) if weights.size != size =>
        fail InputError.wrong_weight_count(index, weights.size, size)
      :per_bit(weights) if weights.size != size * 8 =>
        fail InputError.wrong_weight_count(index, weights.size, size * 8)
      else => {}
    }

    if reading.unreadable.first_where(span => not span.fits(size)) is some(span) {
      fail InputError.bad_span(index, span)
    }
  }

  size
}

fn Span.fits(self, size: Size) -> Bool { 0 <= @start <= @end <= size }

// The bytes that are in this range.
internal fn Span.of(self, bytes: [u8]) -> [u8] {
  from bytes
  require 0 <= @start <= @end <= bytes.size

  bytes[@start..@end]
}

// The weight that this copy has in the vote on one bit.
internal fn Reading.weight_at(self, position: Size) -> u16 {
  proved require @fits(@bytes.size) and position < @bytes.size * 8
  claim result == @weight(position)

  match @weights {
    :uniform(weight) => weight
    :per_byte(weights) => weights[position / 8]
    :per_bit(weights) => weights[position]
  }
}

// Says for each byte whether it could be read.
internal fn Reading.readable_bytes(self) -> List<Bool> {
  proved require @fits(@bytes.size)
  claim result.size == @bytes.size
  claim every at in 0..@bytes.size { result[at] == @can_read(at) }

  var is_readable = List.filled(@bytes.size, true), marked_to = 0

  // Taking the spans in order marks each byte only once, however much they overlap.
  spans = @unreadable.sorted_by(span => span.start)
  for index, span in spans {
    invariant every at in 0..@bytes.size { is_readable[at] == not is_inside(at, spans[..index]) }
    invariant every later in spans[index..] {
      every at in max(later.start, 0)..marked_to { is_inside(at, spans[..index]) }
    }

    start = max(span.start, marked_to)
    if start < span.end { is_readable[start..span.end].fill(false) }
    marked_to = max(marked_to, span.end)
  }

  is_readable
}

// A copy of which only some ranges were read, such as those that were worth rereading. `bytes` is
// as long as the whole message, and what it holds outside those ranges is ignored. A range
// that isn't inside it is the caller's mistake, and panics.
pub fn Reading.partial(
  take bytes: List<u8>,
  spans: [Span],
  take weights: Weights = :uniform(1),
) -> Reading {
  require spans.all(span => span.fits(bytes.size))
  claim result.bytes == old bytes and result.weights == old weights
  claim every at in 0..result.bytes.size { result.can_read(at) == is_inside(at, spans) }
  claim every span in spans + result.unreadable { 0 <= span.start <= span.end <= result.bytes.size }

  var unreadable = List<Span>(), start = 0
  in_order = spans.sorted_by(span => span.start)
  for index, span in in_order {
    invariant 0 <= start <= bytes.size
    invariant every done in in_order[..index] { done.end <= start }
    invariant every gap in unreadable {
      every later in in_order[index..] { gap.end <= later.start }
    }

    invariant every at in 0..start {
      is_inside(at, unreadable) != is_inside(at, in_order[..index])
    }

    if start < span.start { unreadable.push(Span { start, end: span.start }) }
    start = max(start, span.end)
  }

  if start < bytes.size { unreadable.push(Span { start, end: bytes.size }) }
  Reading { bytes, weights, unreadable }
}

// The terms below are for claims, and are never compiled.

pub spec fn Reading.fits(self, size: Int) -> Bool {
  @bytes.size == size
    and (every span in @unreadable { 0 <= span.start <= span.end <= size })
    and match @weights {
      :uniform(_) => true
      :per_byte(weights) => weights.size == size
      :per_bit(weights) => weights.size == size * 8
    }
}

// Whether an error names the first reading that doesn't fit, and says truly what's wrong with it.
pub spec fn names_first_fault(error: InputError, readings: [Reading]) -> Bool {
  first = readings.first() else return error is :no_readings
  size = first.bytes.size
  match error {
    :no_readings | :header_too_long(_, _) | :header_changes_agreed_bit(_) => false
    :wrong_size(index, its_size, expected) => is_first_misfit(readings, index, size)
      and its_size == readings[index].bytes.size
      and expected == size
      and its_size != expected
    :wrong_weight_count(index, count, expected) => is_first_misfit(readings, index, size)
      and count != expected
      and match readings[index].weights {
        :uniform(_) => false
        :per_byte(weights) => count == weights.size and expected == size
        :per_bit(weights) => count == weights.size and expected == size * 8
      }
    :bad_span(index, span) => is_first_misfit(readings, index, size)
      and readings[index].unreadable.has(span)
      and not (0 <= span.start <= span.end <= size)
  }
}

spec fn is_first_misfit(readings: [Reading], index: Int, size: Int) -> Bool {
  0 <= index < readings.size
    and not readings[index].fits(size)
    and every earlier in readings[..index] { earlier.fits(size) }
}

// Whether some ranges are in order and inside a message, and none is empty or overlaps another.
pub spec fn are_apart(spans: [Span], size: Int) -> Bool {
  (every span in spans { 0 <= span.start < span.end <= size }) and every j in 0..spans.size {
    every i in 0..j { spans[i].end <= spans[j].start }
  }
}

pub spec fn is_inside(at: Int, spans: [Span]) -> Bool {
  any span in spans { span.start <= at < span.end }
}

pub spec fn Reading.can_read(self, at: Int) -> Bool { not is_inside(at, @unreadable) }

pub spec fn Reading.reads(self, position: Int, value: Bool) -> Bool {
  @can_read(position / 8) and bit(@bytes, position) == value
}

pub spec fn Reading.weight(self, position: Int) -> Int {
  match @weights {
    :uniform(weight) => weight
    :per_byte(weights) => weights.get(position / 8) else 0
    :per_bit(weights) => weights.get(position) else 0
  }
}
