// Compares the package with a slow model that's written from the spec, on small generated cases.
// The model calls none of the package's code.

import mergecopies {
  Advice, DisputedBit, Outcome, Reading, Recovery, Reread, Span, Stretch, Weights, merge,
}
import ./helpers { Run, recovery_of, run }

const size = 3

// The model lists every candidate, so the cases have at most 9 disputed bits. Only these bits are
// damaged, except that the last byte may be unreadable in every copy.
const damageable: [[u8; size]; 2] = [[0b1001_0011, 0b0110_0001, 0b1000_0100], [0, 0b1_0000, 0xff]]

type Light = u16 where it <= 3  // Small weights often tie.
type Trust = uniform(Light) | heaviest | per_byte([Light; 3]) | per_bit([Light; 24])
type Edge = Int where 0 <= it <= size
type Holes = List<(Edge, Edge)> where it.size <= 2
data Damage { noise: [u8; 3], trust: Trust, holes: Holes }
data Case { original: [u8; 3], first: Damage, others: Others, may_lose_last_byte: Bool }
type Others = List<Damage> where it.size <= 4

fn Case.readings(self) -> List<Reading> {
  mask = damageable[Int(@may_lose_last_byte)]
  var readings = ([@first] + @others).map(damage => Reading {
    bytes: List.filled_by(size, at => @original[at] ^ (damage.noise[at] & mask[at])),
    weights: weights_of(damage.trust),
    unreadable: damage.holes.map(((a, b)) => Span { start: min(a, b), end: max(a, b) }),
  })

  // One copy reads each of the bytes that mustn't be lost, and it isn't always the first.
  readings[readings.size / 2].unreadable.retain(span => @may_lose_last_byte and span.start == 2)
  readings
}

fn weights_of(trust: Trust) -> Weights {
  match trust {
    :uniform(weight) => :uniform(weight)
    :heaviest => :uniform(0xffff)
    :per_byte(weights) => :per_byte(weights.map(weight => u16(weight)))
    :per_bit(weights) => :per_bit(weights.map(weight => u16(weight)))
  }
}

// These cases are longer, so that they have up to five stretches. Each layout gives the bits that
// may be damaged, and its 0xff is a hole.
const layouts: [[u8; 9]; 4] = [
  [3, 0, 3, 0, 3, 0, 0, 0x81, 0],
  [1, 0, 1, 0, 6, 0, 1, 0, 0xc1],
  [0, 1, 0x80, 0, 0, 3, 1, 0, 7],
  [0, 0, 3, 0xff, 0, 1, 0, 0, 0],
]

type Layout = Int where 0 <= it < layouts.size
type Gap = Int where 0 <= it <= 2
data Burst { noise: [u8; 9], weight: Light, lost_byte: u8 }
type Bursts = List<Burst> where 2 <= it.size <= 5
data LongCase { original: [u8; 9], layout: Layout, copies: Bursts }

fn LongCase.readings(self) -> List<Reading> {
  mask = layouts[@layout]
  List.filled_by(@copies.size, index => {
    Burst { noise, weight, lost_byte } = @copies[index]

    // The second copy reads every byte but the hole.
    unreadable = List.filled_by(mask.size, at => Span { start: at, end: at + 1 }).filter(span => {
      mask[span.start] == 0xff or (index != 1 and span.start == lost_byte % 16)
    })

    bytes = List.filled_by(mask.size, at => @original[at] ^ (noise[at] & mask[at]))
    Reading { bytes, weights: :uniform(weight), unreadable }
  })
}

// The model.

fn positions_of(bytes: [u8]) -> List<Size> {
  List.filled_by(bytes.size * 8, position => Size(position))
}

fn bit(bytes: [u8], position: Int) -> Bool { (bytes[position / 8] >> (7 - position % 8)) % 2 == 1 }

fn readers(readings: [Reading], position: Int, value: Bool) -> List<Size> {
  List.filled_by(readings.size, index => Size(index)).filter(index => {
    is_lost = readings[index].unreadable.any(span => span.start * 8 <= position < span.end * 8)
    not is_lost and bit(readings[index].bytes, position) == value
  })
}

fn support(readings: [Reading], position: Int, value: Bool) -> Int {
  readers(readings, position, value).sum(index => Int(match readings[index].weights {
    :uniform(weight) => weight
    :per_byte(weights) => weights[position / 8]
    :per_bit(weights) => weights[position]
  }))
}

data BitModel { position: Size, winner: Bool, margin: Size, is_disputed: Bool }

fn model_bits(readings: [Reading]) -> List<BitModel> {
  positions_of(readings[0].bytes).map(position => {
    first_one = readers(readings, position, true).first()
    first_zero = readers(readings, position, false).first()
    lead = support(readings, position, true) - support(readings, position, false)
    wins_tie = first_one is some(index) and index < (first_zero else readings.size)
    BitModel {
      position,
      winner: lead > 0 or (lead == 0 and wins_tie),
      margin: lead.abs(),
      is_disputed: (first_one is none) == (first_zero is none),
    }
  })
}

data Attempt { doubt: Int, flips: Size, flipped: List<(Size, Size)>, message: List<u8> }

// Whether a message has a copy's bits wherever that's readable, and the vote's bits elsewhere.
fn is_own(message: [u8], reading: Reading, bits: [BitModel]) -> Bool {
  positions_of(message).all(position => {
    is_lost = reading.unreadable.any(span => span.start * 8 <= position < span.end * 8)
    bit(message, position)
      == if is_lost { bits[position].winner } else { bit(reading.bytes, position) }
  })
}

// Every candidate, in the order that it should be tried.
fn model_attempts(readings: [Reading]) -> List<Attempt> {
  bits = model_bits(readings)
  disputed = bits.filter(each_bit => each_bit.is_disputed)
  attempts = List.filled_by(1 << disputed.size, set => {
    var values = bits.map(each_bit => each_bit.winner), flipped = List<(Size, Size)>()
    for index, dispute in disputed {
      if (set >> index) % 2 == 0 { continue }
      values[dispute.position] = not dispute.winner
      flipped.push((dispute.margin, dispute.position))
    }

    var message = List.filled(bits.size / 8, u8(0))
    for position, value in values {
      message[position / 8] = message[position / 8] * 2 + u8(value)
    }

    Attempt {
      doubt: flipped.sum(f => f.0),
      flips: flipped.size,
      flipped: flipped.sorted(),
      message,
    }
  })

  attempts.sorted_by(attempt => {
    owner =
      readings.find_where(reading => is_own(attempt.message, reading, bits)) else readings.size
    (attempt.flips > 0, attempt.doubt, owner, attempt.flips, attempt.flipped)
  })
}

fn can_read(reading: Reading, at: Int) -> Bool {
  not reading.unreadable.any(span => span.start <= at < span.end)
}

fn bytes_in(start: Int, end: Int) -> List<Int> { List.filled_by(end - start, i => start + i) }

fn model_holes(readings: [Reading]) -> List<Int> {
  bytes_in(0, readings[0].bytes.size).filter(at => not readings.any(r => can_read(r, at)))
}

// Joins bytes that have at most `gap` others between them, none of which is a barrier.
fn joined(bytes: [Int], gap: Size, barriers: [Int]) -> List<Span> {
  var stretches = List<Span>()
  for at in bytes {
    if edit stretches.last() is some(last)
        and at - last.end <= gap
        and not barriers.any(barrier => last.end <= barrier < at) {
      last.end = at + 1
    } else {
      stretches.push(Span { start: at, end: at + 1 })
    }
  }

  stretches
}

fn model_stretches(readings: [Reading], gap: Size) -> List<Span> {
  holes = model_holes(readings)
  contested = positions_of(readings[0].bytes)
    .filter(p => support(readings, p, true) > 0 and support(readings, p, false) > 0)
    .map(p => p / 8)
  first = joined(contested, gap, holes)

  taken = holes + first.flat_map(span => bytes_in(span.start, span.end))
  disputed = model_bits(readings).filter(b => b.is_disputed).map(b => b.position / 8)
  second = joined(disputed.filter(at => not taken.has(at)), gap, taken)
  (first + second).sorted_by(span => span.start)
}

// A change's doubt, its position, and the first copy that has its version.
type ChangeModel = (Int, Int, Int)

// The changes that make a candidate, in order of rank, or none if it isn't a splice.
fn model_changes(
  attempt: Attempt,
  own: [List<u8>],
  stretches: [Span],
  holes: [Int],
) -> List<ChangeModel>? {
  var changes = List<ChangeModel>()
  for (margin, position) in attempt.flipped {
    if holes.has(position / 8) { changes.push((margin, position, 0)) }
  }

  for Span { start, end } in stretches {
    flipped = attempt.flipped.filter(((_, position)) => start <= position / 8 < end)
    if flipped.is_empty() { continue }
    first = try own.find_where(message => message[start..end] == attempt.message[start..end])
    changes.push((flipped.sum(((margin, _)) => margin), start * 8, first))
  }

  changes.sorted()
}

// Every candidate, in the order that it should be tried with a gap.
fn model_attempts_with_gap(readings: [Reading], gap: Size) -> List<Attempt> {
  bits = model_bits(readings)
  attempts = model_attempts(readings)
  own = readings.map(reading => {
    attempts.first_where(attempt => is_own(attempt.message, reading, bits))?.message
      else panic("every copy has a candidate")
  })

  stretches = model_stretches(readings, gap)
  holes = model_holes(readings)
  var splices = List<(Attempt, List<ChangeModel>)>(), others = List<Attempt>()
  for attempt in attempts {
    match model_changes(attempt, own, stretches, holes) {
      some(changes) => splices.push((attempt, changes))
      none => others.push(attempt)
    }
  }

  splices.sort_by(((attempt, changes)) => {
    owner = own.find(attempt.message) else own.size
    (attempt.doubt, attempt.flips > 0, owner, changes.size, changes)
  })

  splices.map(((attempt, _)) => attempt) + others
}

// The tests.

type Budget = Int where 0 <= it <= 520

test "candidates are tried in the model's order, until the budget ends" (
  case: Case,
  budget: Budget,
) {
  readings = case.readings()
  expected = model_attempts(readings).map(attempt => attempt.message)
  Run { seen, outcome } = run(readings, budget: budget)
  expect seen == expected.first_items(budget)
  expect Set.of(seen).size == seen.size
  expect match outcome {
    :recovered(_) => false
    :out_of_budget(advice) => expected.size > budget and advice.tries == budget
    :exhausted(advice) => expected.size <= budget and advice.tries == expected.size
  }
}

test "the first message that passes is returned, with its sources" (case: Case, picks: [u16; 2]) {
  readings = case.readings()
  bits = model_bits(readings)
  attempts = model_attempts(readings)
  passing = picks.map(pick => Int(pick) % attempts.size)
  first = min(passing[0], passing[1])
  outcome = merge(readings, message => passing.any(index => attempts[index].message == message))
  recovery = recovery_of(outcome)

  expect recovery.message == attempts[first].message
  expect recovery.tries == first + 1 and recovery.doubt == attempts[first].doubt
  expect recovery.disputed == bits.filter(each_bit => each_bit.is_disputed).map(dispute => {
    BitModel { position, winner, margin, .. } = dispute
    value = bit(recovery.message, position)
    sources = readers(readings, position, value)
    DisputedBit { position, value, sources, margin, is_overruled: value != winner }
  })
}

test "a message is found by a budget that just reaches it, and by no less" (case: Case, pick: u16) {
  readings = case.readings()
  attempts = model_attempts(readings)
  earlier = Int(pick) % attempts.size
  wanted = attempts[earlier].message
  expect merge(readings, message => message == wanted, earlier) is :out_of_budget(_)
  expect merge(readings, message => message == wanted, earlier + 1) is :recovered(recovery)
    and recovery.message == wanted
}

test "the original is found unless all the copies that read a bit have it wrong" (case: Case) {
  readings = case.readings()
  hopeless = positions_of(case.original).filter(position => {
    right = bit(case.original, position)
    readers(readings, position, right).is_empty()
      and not readers(readings, position, not right).is_empty()
  })

  match merge(readings, message => message == case.original) {
    :recovered(recovery) => expect hopeless.is_empty() and recovery.message == case.original
    :out_of_budget(_) => panic("the default budget is enough for 9 bits")
    :exhausted(advice) => {
      expect not hopeless.is_empty()
      expect hopeless.all(p => advice.rereads.any(r => r.span.start <= p / 8 < r.span.end))
    }
  }
}

test "what an unreadable range holds makes no difference" (case: Case, junk: u8) {
  var scribbled = case.readings()
  for edit reading in scribbled {
    for span in reading.unreadable { reading.bytes[span.start..span.end].fill(junk) }
  }

  passing_try = each(20, 513)
  expect run(scribbled, passing_try: passing_try) == run(case.readings(), passing_try: passing_try)
}

// Whether some copy read a byte, its margin, whether it's agreed, and its position.
type RankedByte = (Bool, Size, Bool, Int)

fn bytes_of(rereads: [Reread]) -> List<RankedByte> {
  rereads.flat_map(r => {
    List.filled_by(
      r.span.end - r.span.start,
      i => (not r.is_hole, r.margin, not r.is_disputed, r.span.start + i),
    )
  })
}

test "the bytes to reread are ranked by their weakest bit" (case: Case) {
  readings = case.readings()
  bits = model_bits(readings)
  widest = bits.filter(b => b.is_disputed).map(b => b.margin).max() else -1
  var if_cut_short = List<RankedByte>(), if_exhausted = List<RankedByte>()
  for at in 0..size {
    byte = bits[at * 8..at * 8 + 8]
    if byte.map(b => b.margin).min() is some(margin) and margin <= widest {
      was_read = readings.any(r => not r.unreadable.any(span => span.start <= at < span.end))
      if_cut_short.push((was_read, margin, byte.all(b => not b.is_disputed), at))
    }

    if byte.filter(b => not b.is_disputed).map(b => b.margin).min() is some(margin) {
      if_exhausted.push((true, margin, true, at))
    }
  }

  :out_of_budget(early) = merge(readings, _ => false, 0) else panic("no candidate was left")
  :exhausted(late) = merge(readings, _ => false) else panic("a candidate was left")
  expect bytes_of(early.rereads) == if_cut_short.sorted()
  expect bytes_of(late.rereads) == if_exhausted.sorted()
}

// Compares a whole search, one that the budget cuts short, and one that ends at a picked candidate.
fn expect_model_with_gap(readings: [Reading], gap: Size, pick: u16) {
  attempts = model_attempts_with_gap(readings, gap)
  Run { seen, outcome } = run(readings, gap: gap)
  expect seen == attempts.map(attempt => attempt.message)
  expect outcome == merge(readings, _ => false)

  earlier = Int(pick) % attempts.size
  Attempt { message: wanted, doubt, .. } = attempts[earlier]
  expect merge(readings, message => message == wanted, earlier, gap)
    == merge(readings, _ => false, earlier)

  stretches = model_stretches(readings, gap).map(span => {
    Span { start, end } = span
    sources = List.filled_by(readings.size, index => Size(index)).filter(index => {
      reading = readings[index]
      bytes_in(start, end).all(at => can_read(reading, at) and reading.bytes[at] == wanted[at])
    })

    Stretch { span, is_overruled: wanted[start..end] != seen[0][start..end], sources }
  })

  without_gap = recovery_of(merge(readings, message => message == wanted))
  expect merge(readings, message => message == wanted, earlier + 1, gap)
    == :recovered(Recovery { ..without_gap, tries: earlier + 1, doubt, stretches })
}

test "with a gap, short messages with any weights follow the model" (
  case: Case,
  gap: Gap,
  pick: u16,
) {
  expect_model_with_gap(case.readings(), gap, pick)
}

test "with a gap, messages with many stretches follow the model" (
  case: LongCase,
  gap: Gap,
  pick: u16,
) {
  set_time_limit(120s)
  expect_model_with_gap(case.readings(), gap, pick)
}

test "with a gap, what an unreadable range holds makes no difference" (
  case: LongCase,
  gap: Gap,
  junk: u8,
  passing_try: u8,
) {
  var scribbled = case.readings()
  for edit reading in scribbled {
    for span in reading.unreadable { reading.bytes[span.start..span.end].fill(junk) }
  }

  expect run(scribbled, gap: gap, passing_try: passing_try)
    == run(case.readings(), gap: gap, passing_try: passing_try)
}

// A copy as it would be if it began after its first bytes.
fn without_first(count: Size, reading: Reading) -> Reading {
  Reading {
    bytes: reading.bytes[count..],
    weights: match reading.weights {
      :uniform(weight) => :uniform(weight)
      :per_byte(weights) => :per_byte(weights[count..])
      :per_bit(weights) => :per_bit(weights[count * 8..])
    },
    unreadable: reading.unreadable.map(span => {
      Span { start: max(span.start - count, 0), end: max(span.end - count, 0) }
    }),
  }
}

fn moved(span: Span, count: Size) -> Span {
  Span { start: span.start + count, end: span.end + count }
}

// Turns the outcome for the bytes after a header into the one for the whole message.
fn behind(header: [u8], outcome: Outcome) -> Outcome {
  match outcome {
    :recovered(rest) => :recovered(Recovery {
      ..rest,
      message: concat([header, rest.message]),
      disputed: rest.disputed.map(b => DisputedBit { ..b, position: b.position + header.size * 8 }),
      stretches: rest.stretches.map(s => Stretch { ..s, span: moved(s.span, header.size) }),
    })
    :out_of_budget(advice) => :out_of_budget(advice_behind(header, advice))
    :exhausted(advice) => :exhausted(advice_behind(header, advice))
  }
}

fn advice_behind(header: [u8], advice: Advice) -> Advice {
  rereads = advice.rereads.map(reread => Reread { ..reread, span: moved(reread.span, header.size) })
  Advice { ..advice, rereads }
}

// The positions of the agreed bits that a header would change.
fn clashes(header: [u8], readings: [Reading]) -> List<Size> {
  bits = model_bits(readings)
  positions_of(header).filter(p => not bits[p].is_disputed and bits[p].winner != bit(header, p))
}

// A header that keeps the agreed bits, and has the noise in all the others.
fn header_from(noise: [u8], readings: [Reading]) -> List<u8> {
  var header = copy noise
  for position in clashes(noise, readings) { header[position / 8] ^= u8(0x80) >> (position % 8) }
  header
}

// Compares a whole search, one that the budget cuts short, and one that ends at a picked candidate.
fn expect_model_with_header(readings: [Reading], header: [u8], gap: Size?, pick: u16) {
  rest = readings.map(reading => without_first(header.size, reading))
  attempts = match gap {
    some(widest) => model_attempts_with_gap(rest, widest)
    none => model_attempts(rest)
  }

  Run { seen, outcome } = run(readings, gap: gap, header: header)
  expect seen == attempts.map(attempt => concat([header, attempt.message]))
  expect outcome == behind(header, merge(rest, _ => false, gap: gap))

  earlier = Int(pick) % attempts.size
  wanted = attempts[earlier].message
  for budget in earlier..=earlier + 1 {
    expect merge(readings, message => message == seen[earlier], budget, gap, header)
      == behind(header, merge(rest, message => message == wanted, budget, gap))
  }
}

test "past a header, short messages with any weights are merged as if they began there" (
  case: Case,
  noise: [u8; 3],
  gap: Gap?,
  pick: u16,
) {
  set_time_limit(120s)
  readings = case.readings()
  for length in 1..=size {
    expect_model_with_header(readings, header_from(noise[..length], readings), gap, pick)
  }
}

test "past a header, messages with many stretches are merged as if they began there" (
  case: LongCase,
  noise: [u8; 9],
  length: u8,
  gap: Gap,
  pick: u16,
) {
  set_time_limit(120s)
  readings = case.readings()
  expect_model_with_header(readings, header_from(noise[..length % 10], readings), gap, pick)
}

test "a header that fits is refused just if it would change an agreed bit" (
  case: Case,
  noise: [u8; 3],
  length: Edge,
) {
  readings = case.readings()
  mask = damageable[Int(case.may_lose_last_byte)]
  header = List.filled_by(length, at => case.original[at] ^ (noise[at] & mask[at]))
  if clashes(header, readings).first() is some(position) {
    expect merge(readings, _ => true, header: header) fails :header_changes_agreed_bit(position / 8)
  } else {
    expect merge(readings, _ => true, header: header) is :recovered(recovery)
      and recovery.message.starts_with(header)
  }
}
