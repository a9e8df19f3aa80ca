// A slow model of the package, written from the spec. It calls none of the package's code.
// generated.tests compares the two.

import mergecopies { Advice, DisputedBit, Outcome, Reading, Recovery, Reread, Span, Stretch }

// The vote.

pub fn positions_of(bytes: [u8]) -> List<Size> {
  List.filled_by(bytes.size * 8, position => Size(position))
}

pub fn bit(bytes: [u8], position: Int) -> Bool {
  (bytes[position / 8] >> (7 - position % 8)) % 2 == 1
}

fn can_read(reading: Reading, at: Int) -> Bool {
  not reading.unreadable.any(span => span.start <= at < span.end)
}

fn bytes_in(start: Int, end: Int) -> List<Int> { List.filled_by(end - start, i => start + i) }

pub fn readers(readings: [Reading], position: Int, value: Bool) -> List<Size> {
  List.filled_by(readings.size, index => Size(index)).filter(index => {
    can_read(readings[index], position / 8) and bit(readings[index].bytes, position) == value
  })
}

fn support(readings: [Reading], position: Int, value: Bool) -> Int {
  readers(readings, position, value).sum(index => Int(match readings[index].weights {
    :uniform(weight) => weight
    :per_byte(weights) => weights[position / 8]
    :per_bit(weights) => weights[position]
  }))
}

pub data BitModel { position: Size, winner: Bool, margin: Size, is_disputed: Bool }

pub fn model_bits(readings: [Reading]) -> List<BitModel> {
  positions_of(readings[0].bytes).map(position => {
    first_one = readers(readings, position, true).first()
    first_zero = readers(readings, position, false).first()
    lead = support(readings, position, true) - support(readings, position, false)
    wins_tie = first_one is some(index) and index < (first_zero else readings.size)
    BitModel {
      position,
      winner: lead > 0 or (lead == 0 and wins_tie),
      margin: lead.abs(),
      is_disputed: (first_one is none) == (first_zero is none),
    }
  })
}

// The order of tries.

pub data Attempt { doubt: Int, flips: Size, flipped: List<(Size, Size)>, message: List<u8> }

// Whether a message has a copy's bits wherever that's readable, and the vote's bits elsewhere.
fn is_own(message: [u8], reading: Reading, bits: [BitModel]) -> Bool {
  positions_of(message).all(position => {
    was_read = can_read(reading, position / 8)
    bit(message, position)
      == if was_read { bit(reading.bytes, position) } else { bits[position].winner }
  })
}

// Every candidate, in the order that it should be tried.
pub fn model_attempts(readings: [Reading]) -> List<Attempt> {
  bits = model_bits(readings)
  disputed = bits.filter(each_bit => each_bit.is_disputed)
  attempts = List.filled_by(1 << disputed.size, set => {
    var values = bits.map(each_bit => each_bit.winner), flipped = List<(Size, Size)>()
    for index, dispute in disputed {
      if (set >> index) % 2 == 0 { continue }
      values[dispute.position] = not dispute.winner
      flipped.push((dispute.margin, dispute.position))
    }

    var message = List.filled(bits.size / 8, u8(0))
    for position, value in values {
      message[position / 8] = message[position / 8] * 2 + u8(value)
    }

    Attempt {
      doubt: flipped.sum(f => f.0),
      flips: flipped.size,
      flipped: flipped.sorted(),
      message,
    }
  })

  attempts.sorted_by(attempt => {
    owner =
      readings.find_where(reading => is_own(attempt.message, reading, bits)) else readings.size
    (attempt.flips > 0, attempt.doubt, owner, attempt.flips, attempt.flipped)
  })
}

// Stretches and splices.

fn model_holes(readings: [Reading]) -> List<Int> {
  bytes_in(0, readings[0].bytes.size).filter(at => not readings.any(r => can_read(r, at)))
}

// Joins bytes that have at most `gap` others between them, none of which is a barrier.
fn joined(bytes: [Int], gap: Size, barriers: [Int]) -> List<Span> {
  var stretches = List<Span>()
  for at in bytes {
    if edit stretches.last() is some(last)
        and at - last.end <= gap
        and not barriers.any(barrier => last.end <= barrier < at) {
      last.end = at + 1
    } else {
      stretches.push(Span { start: at, end: at + 1 })
    }
  }

  stretches
}

pub fn model_stretches(readings: [Reading], gap: Size) -> List<Span> {
  holes = model_holes(readings)
  contested = positions_of(readings[0].bytes)
    .filter(p => support(readings, p, true) > 0 and support(readings, p, false) > 0)
    .map(p => p / 8)
  first = joined(contested, gap, holes)

  taken = holes + first.flat_map(span => bytes_in(span.start, span.end))
  disputed = model_bits(readings).filter(b => b.is_disputed).map(b => b.position / 8)
  second = joined(disputed.filter(at => not taken.has(at)), gap, taken)
  (first + second).sorted_by(span => span.start)
}

// A change's doubt, its position, and the first copy that has its version.
type ChangeModel = (Int, Int, Int)

// The changes that make a candidate, in order of rank, or none if it isn't a splice.
fn model_changes(
  attempt: Attempt,
  own: [List<u8>],
  stretches: [Span],
  holes: [Int],
) -> List<ChangeModel>? {
  var changes = List<ChangeModel>()
  for (margin, position) in attempt.flipped {
    if holes.has(position / 8) { changes.push((margin, position, 0)) }
  }

  for Span { start, end } in stretches {
    flipped = attempt.flipped.filter(((_, position)) => start <= position / 8 < end)
    if flipped.is_empty() { continue }
    first = try own.find_where(message => message[start..end] == attempt.message[start..end])
    changes.push((flipped.sum(((margin, _)) => margin), start * 8, first))
  }

  changes.sorted()
}

// Every candidate, in the order that it should be tried with a gap.
pub fn model_attempts_with_gap(readings: [Reading], gap: Size) -> List<Attempt> {
  bits = model_bits(readings)
  attempts = model_attempts(readings)
  own = readings.map(reading => {
    attempts.first_where(attempt => is_own(attempt.message, reading, bits))?.message
      else panic("every copy has a candidate")
  })

  stretches = model_stretches(readings, gap)
  holes = model_holes(readings)
  var splices = List<(Attempt, List<ChangeModel>)>(), others = List<Attempt>()
  for attempt in attempts {
    match model_changes(attempt, own, stretches, holes) {
      some(changes) => splices.push((attempt, changes))
      none => others.push(attempt)
    }
  }

  splices.sort_by(((attempt, changes)) => {
    owner = own.find(attempt.message) else own.size
    (attempt.doubt, attempt.flips > 0, owner, changes.size, changes)
  })

  splices.map(((attempt, _)) => attempt) + others
}

// What a recovery of this message should say of one stretch.
pub fn traced(span: Span, readings: [Reading], voted: [u8], message: [u8]) -> Stretch {
  Span { start, end } = span
  sources = List.filled_by(readings.size, index => Size(index)).filter(index => {
    reading = readings[index]
    bytes_in(start, end).all(at => can_read(reading, at) and reading.bytes[at] == message[at])
  })

  Stretch { span, is_overruled: message[start..end] != voted[start..end], sources }
}

// The bytes to reread.

// Whether some copy read a byte, its margin, whether it's agreed, and its position.
pub type RankedByte = (Bool, Size, Bool, Int)

pub fn model_rereads_if_cut_short(readings: [Reading]) -> List<RankedByte> {
  bits = model_bits(readings)
  widest = bits.filter(b => b.is_disputed).map(b => b.margin).max() else return []
  var ranked = List<RankedByte>()
  for at in 0..bits.size / 8 {
    byte = bits[at * 8..at * 8 + 8]
    if byte.map(b => b.margin).min() is some(margin) and margin <= widest {
      was_read = readings.any(reading => can_read(reading, at))
      ranked.push((was_read, margin, byte.all(b => not b.is_disputed), at))
    }
  }

  ranked.sorted()
}

pub fn model_rereads_if_exhausted(readings: [Reading]) -> List<RankedByte> {
  bits = model_bits(readings)
  var ranked = List<RankedByte>()
  for at in 0..bits.size / 8 {
    agreed = bits[at * 8..at * 8 + 8].filter(b => not b.is_disputed)
    if agreed.map(b => b.margin).min() is some(margin) { ranked.push((true, margin, true, at)) }
  }

  ranked.sorted()
}

// Headers.

// A copy as it would be if it began after its first bytes.
pub fn without_first(count: Size, reading: Reading) -> Reading {
  Reading {
    bytes: reading.bytes[count..],
    weights: match reading.weights {
      :uniform(weight) => :uniform(weight)
      :per_byte(weights) => :per_byte(weights[count..])
      :per_bit(weights) => :per_bit(weights[count * 8..])
    },
    unreadable: reading.unreadable.map(span => {
      Span { start: max(span.start - count, 0), end: max(span.end - count, 0) }
    }),
  }
}

fn moved(span: Span, count: Size) -> Span {
  Span { start: span.start + count, end: span.end + count }
}

// Turns the outcome for the bytes after a header into the one for the whole message.
pub fn behind(header: [u8], outcome: Outcome) -> Outcome {
  match outcome {
    :recovered(rest) => :recovered(Recovery {
      ..rest,
      message: concat([header, rest.message]),
      disputed: rest.disputed.map(b => DisputedBit { ..b, position: b.position + header.size * 8 }),
      stretches: rest.stretches.map(s => Stretch { ..s, span: moved(s.span, header.size) }),
    })
    :out_of_budget(advice) => :out_of_budget(advice_behind(header, advice))
    :exhausted(advice) => :exhausted(advice_behind(header, advice))
  }
}

fn advice_behind(header: [u8], advice: Advice) -> Advice {
  rereads = advice.rereads.map(reread => Reread { ..reread, span: moved(reread.span, header.size) })
  Advice { ..advice, rereads }
}

// The positions of the agreed bits that a header would change.
pub fn clashes(header: [u8], readings: [Reading]) -> List<Size> {
  bits = model_bits(readings)
  positions_of(header).filter(p => not bits[p].is_disputed and bits[p].winner != bit(header, p))
}
