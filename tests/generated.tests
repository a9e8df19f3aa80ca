// Compares the package with the slow model in model.tests, on small generated cases.

import mergecopies { DisputedBit, Reading, Recovery, Reread, Span, Weights, merge }
import ./helpers { Run, recovery_of, run }
import ./model {
  Attempt, BitModel, RankedByte, behind, bit, clashes, model_attempts, model_attempts_with_gap,
  model_bits, model_rereads_if_cut_short, model_rereads_if_exhausted, model_stretches, positions_of,
  readers, traced, without_first,
}

// The cases.

const size = 3

// The model lists every candidate, so the cases have at most 9 disputed bits. Only these bits are
// damaged, except that the last byte may be unreadable in every copy.
const damageable: [[u8; size]; 2] = [[0b1001_0011, 0b0110_0001, 0b1000_0100], [0, 0b1_0000, 0xff]]

type Light = u16 where it <= 3  // Small weights often tie.
type Trust = uniform(Light) | heaviest | per_byte([Light; 3]) | per_bit([Light; 24])
type Edge = Int where 0 <= it <= size
type Ranges = List<(Edge, Edge)> where it.size <= 2
data Damage { noise: [u8; 3], trust: Trust, unreadable: Ranges }
data Case { original: [u8; 3], first: Damage, others: Others, may_lose_last_byte: Bool }
type Others = List<Damage> where it.size <= 4

fn Case.readings(self) -> List<Reading> {
  mask = damageable[Int(@may_lose_last_byte)]
  var readings = ([@first] + @others).map(damage => Reading {
    bytes: List.filled_by(size, at => @original[at] ^ (damage.noise[at] & mask[at])),
    weights: weights_of(damage.trust),
    unreadable: damage.unreadable.map(((a, b)) => Span { start: min(a, b), end: max(a, b) }),
  })

  // One copy reads each of the bytes that mustn't be lost, and it isn't always the first.
  readings[readings.size / 2].unreadable.retain(span => @may_lose_last_byte and span.start == 2)
  readings
}

fn weights_of(trust: Trust) -> Weights {
  match trust {
    :uniform(weight) => :uniform(weight)
    :heaviest => :uniform(0xffff)
    :per_byte(weights) => :per_byte(weights.map(weight => u16(weight)))
    :per_bit(weights) => :per_bit(weights.map(weight => u16(weight)))
  }
}

// These cases are longer, so that they have up to five stretches. Each layout gives the bits that
// may be damaged, and its 0xff is a hole.
const layouts: [[u8; 9]; 4] = [
  [3, 0, 3, 0, 3, 0, 0, 0x81, 0],
  [1, 0, 1, 0, 6, 0, 1, 0, 0xc1],
  [0, 1, 0x80, 0, 0, 3, 1, 0, 7],
  [0, 0, 3, 0xff, 0, 1, 0, 0, 0],
]

type Layout = Int where 0 <= it < layouts.size
type Gap = Int where 0 <= it <= 2
data Burst { noise: [u8; 9], weight: Light, lost_byte: u8 }
type Bursts = List<Burst> where 2 <= it.size <= 5
data LongCase { original: [u8; 9], layout: Layout, copies: Bursts }

fn LongCase.readings(self) -> List<Reading> {
  mask = layouts[@layout]
  List.filled_by(@copies.size, index => {
    Burst { noise, weight, lost_byte } = @copies[index]

    // The second copy reads every byte but the hole.
    unreadable = List.filled_by(mask.size, at => Span { start: at, end: at + 1 }).filter(span => {
      mask[span.start] == 0xff or (index != 1 and span.start == lost_byte % 16)
    })

    bytes = List.filled_by(mask.size, at => @original[at] ^ (noise[at] & mask[at]))
    Reading { bytes, weights: :uniform(weight), unreadable }
  })
}

// The tests.

type Budget = Int where 0 <= it <= 520

test "candidates are tried in the model's order, until the budget ends" (
  case: Case,
  budget: Budget,
) {
  readings = case.readings()
  expected = model_attempts(readings).map(attempt => attempt.message)
  Run { seen, outcome } = run(readings, budget: budget)
  expect seen == expected.first_items(budget)
  expect Set.of(seen).size == seen.size
  expect match outcome {
    :recovered(_) => false
    :out_of_budget(advice) => expected.size > budget and advice.tries == budget
    :exhausted(advice) => expected.size <= budget and advice.tries == expected.size
  }
}

test "the first message that passes is returned, with its sources" (case: Case, picks: [u16; 2]) {
  readings = case.readings()
  bits = model_bits(readings)
  attempts = model_attempts(readings)
  passing = picks.map(pick => Int(pick) % attempts.size)
  first = min(passing[0], passing[1])
  outcome = merge(readings, message => passing.any(index => attempts[index].message == message))
  recovery = recovery_of(outcome)

  expect recovery.message == attempts[first].message
  expect recovery.tries == first + 1 and recovery.doubt == attempts[first].doubt
  expect recovery.disputed == bits.filter(each_bit => each_bit.is_disputed).map(dispute => {
    BitModel { position, winner, margin, .. } = dispute
    value = bit(recovery.message, position)
    sources = readers(readings, position, value)
    DisputedBit { position, value, sources, margin, is_overruled: value != winner }
  })
}

test "a message is found by a budget that just reaches it, and by no less" (case: Case, pick: u16) {
  readings = case.readings()
  attempts = model_attempts(readings)
  earlier = Int(pick) % attempts.size
  wanted = attempts[earlier].message
  expect merge(readings, message => message == wanted, earlier) is :out_of_budget(_)
  expect merge(readings, message => message == wanted, earlier + 1) is :recovered(recovery)
    and recovery.message == wanted
}

test "the original is found unless all the copies that read a bit have it wrong" (case: Case) {
  readings = case.readings()
  hopeless = positions_of(case.original).filter(position => {
    right = bit(case.original, position)
    readers(readings, position, right).is_empty()
      and not readers(readings, position, not right).is_empty()
  })

  match merge(readings, message => message == case.original) {
    :recovered(recovery) => expect hopeless.is_empty() and recovery.message == case.original
    :out_of_budget(_) => panic("the default budget is enough for 9 bits")
    :exhausted(advice) => {
      expect not hopeless.is_empty()
      expect hopeless.all(p => advice.rereads.any(r => r.span.start <= p / 8 < r.span.end))
    }
  }
}

// Fills every unreadable range with junk.
fn scribble(take readings: List<Reading>, junk: u8) -> List<Reading> {
  for edit reading in readings {
    for span in reading.unreadable { reading.bytes[span.start..span.end].fill(junk) }
  }

  readings
}

test "what an unreadable range holds makes no difference" (case: Case, junk: u8) {
  scribbled = scribble(case.readings(), junk)
  passing_try = each(20, 513)
  expect run(scribbled, passing_try: passing_try) == run(case.readings(), passing_try: passing_try)
}

fn bytes_of(rereads: [Reread]) -> List<RankedByte> {
  rereads.flat_map(r => {
    List.filled_by(
      r.span.end - r.span.start,
      i => (not r.is_hole, r.margin, not r.is_disputed, r.span.start + i),
    )
  })
}

test "the bytes to reread are ranked by their weakest bit" (case: Case) {
  readings = case.readings()
  :out_of_budget(early) = merge(readings, _ => false, 0) else panic("no candidate was left")
  :exhausted(late) = merge(readings, _ => false) else panic("a candidate was left")
  expect bytes_of(early.rereads) == model_rereads_if_cut_short(readings)
  expect bytes_of(late.rereads) == model_rereads_if_exhausted(readings)
}

// Compares a whole search, one that the budget cuts short, and one that ends at a picked candidate.
fn expect_model_with_gap(readings: [Reading], gap: Size, pick: u16) {
  attempts = model_attempts_with_gap(readings, gap)
  Run { seen, outcome } = run(readings, gap: gap)
  expect seen == attempts.map(attempt => attempt.message)
  expect outcome == merge(readings, _ => false)

  earlier = Int(pick) % attempts.size
  Attempt { message: wanted, doubt, .. } = attempts[earlier]
  expect merge(readings, message => message == wanted, earlier, gap)
    == merge(readings, _ => false, earlier)

  stretches = model_stretches(readings, gap).map(span => traced(span, readings, seen[0], wanted))
  without_gap = recovery_of(merge(readings, message => message == wanted))
  expect merge(readings, message => message == wanted, earlier + 1, gap)
    == :recovered(Recovery { ..without_gap, tries: earlier + 1, doubt, stretches })
}

test "with a gap, short messages with any weights follow the model" (
  case: Case,
  gap: Gap,
  pick: u16,
) {
  expect_model_with_gap(case.readings(), gap, pick)
}

test "with a gap, messages with many stretches follow the model" (
  case: LongCase,
  gap: Gap,
  pick: u16,
) {
  set_time_limit(120s)
  expect_model_with_gap(case.readings(), gap, pick)
}

test "with a gap, what an unreadable range holds makes no difference" (
  case: LongCase,
  gap: Gap,
  junk: u8,
  passing_try: u8,
) {
  scribbled = scribble(case.readings(), junk)
  expect run(scribbled, gap: gap, passing_try: passing_try)
    == run(case.readings(), gap: gap, passing_try: passing_try)
}

// A header that keeps the agreed bits, and has the noise in all the others.
fn header_from(noise: [u8], readings: [Reading]) -> List<u8> {
  var header = copy noise
  for position in clashes(noise, readings) { header[position / 8] ^= u8(0x80) >> (position % 8) }
  header
}

// Compares a whole search, one that the budget cuts short, and one that ends at a picked candidate.
fn expect_model_with_header(readings: [Reading], header: [u8], gap: Size?, pick: u16) {
  rest = readings.map(reading => without_first(header.size, reading))
  attempts = match gap {
    some(gap_size) => model_attempts_with_gap(rest, gap_size)
    none => model_attempts(rest)
  }

  Run { seen, outcome } = run(readings, gap: gap, header: header)
  expect seen == attempts.map(attempt => concat([header, attempt.message]))
  expect outcome == behind(header, merge(rest, _ => false, gap: gap))

  earlier = Int(pick) % attempts.size
  wanted = attempts[earlier].message
  for budget in earlier..=earlier + 1 {
    expect merge(readings, message => message == seen[earlier], budget, gap, header)
      == behind(header, merge(rest, message => message == wanted, budget, gap))
  }
}

test "past a header, short messages with any weights are merged as if they began there" (
  case: Case,
  noise: [u8; 3],
  gap: Gap?,
  pick: u16,
) {
  set_time_limit(120s)
  readings = case.readings()
  for length in 1..=size {
    expect_model_with_header(readings, header_from(noise[..length], readings), gap, pick)
  }
}

test "past a header, messages with many stretches are merged as if they began there" (
  case: LongCase,
  noise: [u8; 9],
  length: u8,
  gap: Gap,
  pick: u16,
) {
  set_time_limit(120s)
  readings = case.readings()
  expect_model_with_header(readings, header_from(noise[..length % 10], readings), gap, pick)
}

test "a header that fits is refused just if it would change an agreed bit" (
  case: Case,
  noise: [u8; 3],
  length: Edge,
) {
  readings = case.readings()
  mask = damageable[Int(case.may_lose_last_byte)]
  header = List.filled_by(length, at => case.original[at] ^ (noise[at] & mask[at]))
  if clashes(header, readings).first() is some(position) {
    expect merge(readings, _ => true, header: header) fails :header_changes_agreed_bit(position / 8)
  } else {
    expect merge(readings, _ => true, header: header) is :recovered(recovery)
      and recovery.message.starts_with(header)
  }
}
