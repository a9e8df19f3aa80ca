// The weighted vote on each bit of the message.

import ./bits { bit, bit_at, flip, mask_of }
import ./header {
  amend, are_amended, bits_are_read, can_merge, explains_refusal, header_is_read_by_all,
  settle_header, validate_header_size, vote_is_the_same,
}
import ./overflow { too_heavy }
import ./rank_sets { is_set }
import ./reading { InputError, Reading, Span, validate }
import ./terms {
  is_backed, is_contested, is_disputed, is_hole, keeps_agreed_bits, margin_of, support,
  was_first_read_as_one, was_read_as, winner,
}

part proofs/vote

// Readings that are known to describe one message of `size` bytes. A bit of `seen_one` is set if
// some copy read a 1 there, and likewise for `seen_zero`. Weights play no part in those, so even a
// copy of weight 0 can dispute a bit. The header's bits count as seen just the way it has them.
// So the vote is that of the `amended` copies, and only bits past the header may be weighed.
pub type Panel {
  pub readonly readings: [Reading],
  pub readonly header: [u8],
  pub readonly amended: ProofOnly<List<Reading>>,
  pub readonly size: Size,
  is_readable: List<List<Bool>>,
  seen_one: List<u8>,
  seen_zero: List<u8>,
  has_bit_weights: Bool,
}
  claim @readings.size > 0 and every reading in @readings { reading.fits(@size) }
  claim marks_readable(@is_readable, @readings, @size)
  claim @header.size <= @size and are_amended(@amended, @readings, @header, @size)
  claim @amended.size == @readings.size and every reading in @amended { reading.fits(@size) }
  claim every position in 0..@header.size * 8 { not is_disputed(@amended, position) }
  claim has_seen(@seen_one, @amended, @size, true) and has_seen(@seen_zero, @amended, @size, false)
  claim @has_bit_weights == any reading in @amended { reading.weights is :per_bit(_) }

// How the vote on one bit went. The margin is the weight by which `value` won.
data Tally { value: Bool, margin: Size }

// A bit that the readable copies disagree on, or that no copy could read.
pub data Dispute { position: Size, margin: Size }

// The disputes have the narrowest margin first, and are otherwise in order of position.
pub type Vote { pub readonly message: List<u8>, pub readonly disputes: List<Dispute> }
  claim are_different_bits(@disputes, @message.size * 8)
  claim @disputes.strictly_sorted(is_narrower)

pub fn Panel.new(readings: [Reading], header: [u8] = []) -> Panel fails InputError {
  claim succeeds == can_merge(readings, header)
  claim if succeeds { result.readings == readings and result.header == header }
  claim if succeeds { result.amended == amend(readings, header) }
  claim if fails error { explains_refusal(error, readings, header) }

  size = validate(readings)
  validate_header_size(header, size)

  is_readable = readings.map(reading => reading.readable_bytes())
  var seen_one = List.filled(size, u8(0)), seen_zero = List.filled(size, u8(0))
  prove marks_readable(is_readable, readings, size)
  for index, reading in readings {
    note_bits(reading.bytes, is_readable[index], edit seen_one, edit seen_zero)
  }

  prove has_seen(seen_one, readings, size, true) and has_seen(seen_zero, readings, size, false)

  settle_header(header, edit seen_one, edit seen_zero)
  amended: ProofOnly<List<Reading>> = proof_only(amend(readings, header))
  proof header_is_read_by_all(readings, header, size)
  proof bits_are_read(amended, readings, header, size)
  has_bit_weights = readings.any(reading => reading.weights is :per_bit(_))
  Panel { readings, header, amended, size, is_readable, seen_one, seen_zero, has_bit_weights }
}

// This goes through one copy at a time, with no branches, so that it becomes vector code.
simd fn note_bits(bytes: [u8], is_readable: [Bool], edit seen_one: [u8], edit seen_zero: [u8]) {
  require is_readable.size == bytes.size, seen_one.size == bytes.size, seen_zero.size == bytes.size
  claim every position in 0..bytes.size * 8 {
    bit(seen_one, position)
      == (bit(old seen_one, position) or (is_readable[position / 8] and bit(bytes, position)))
  }

  claim every position in 0..bytes.size * 8 {
    bit(seen_zero, position)
      == (bit(old seen_zero, position) or (is_readable[position / 8] and not bit(bytes, position)))
  }

  for at, byte in bytes {
    invariant every i in 0..bytes.size {
      seen_one[i]
        == if i < at and is_readable[i] { (old seen_one)[i] | bytes[i] } else { (old seen_one)[i] }
    }

    invariant every i in 0..bytes.size {
      seen_zero[i]
        == if i < at and is_readable[i] {
          (old seen_zero)[i] | ~bytes[i]
        } else {
          (old seen_zero)[i]
        }
    }

    mask: u8 = if is_readable[at] { 0xff } else { 0 }
    seen_one[at] |= byte & mask
    seen_zero[at] |= ~byte & mask
  }
}

// A mask of the bits in one byte that were read both ways, or not at all.
pub fn Panel.disputed_bits(self, at: Size) -> u8 {
  require at < @size
  claim every position in at * 8..at * 8 + 8 {
    ((result & mask_of(position)) != 0) == is_disputed(@amended, position)
  }

  ~(@seen_one[at] ^ @seen_zero[at])
}

// Whether no copy could read a byte.
pub fn Panel.is_hole(self, at: Size) -> Bool {
  require at < @size
  claim result == is_hole(@amended, at)

  // A copy reads all of a byte or none of it, so one bit is enough to tell.
  not bit_at(@seen_one, at * 8) and not bit_at(@seen_zero, at * 8)
}

// Whether a byte has a bit that was read both ways by copies whose weight for it is above 0.
pub fn Panel.is_contested(self, at: Size) -> Bool {
  require at < @size
  proved require at >= @header.size
  claim result == is_contested(@amended, at)

  disputed = @disputed_bits(at)
  for position in at * 8..at * 8 + 8 {
    if (disputed & mask_of(position)) == 0 { continue }
    if @is_backed(position, true) and @is_backed(position, false) { return true }
  }

  false
}

// Whether some copy read this value for a bit, and has a weight above 0 for it.
fn Panel.is_backed(self, position: Size, value: Bool) -> Bool {
  require position < @size * 8
  proved require position >= @header.size * 8
  claim result == is_backed(@amended, position, value)

  for index, reading in @readings {
    if not @is_readable[index][position / 8] { continue }
    if bit_at(reading.bytes, position) == value and reading.weight_at(position) > 0 { return true }
  }

  false
}

// Whether one copy could read every byte of a range.
pub fn Panel.can_read_all(self, index: Size, span: Span) -> Bool {
  require index < @readings.size and 0 <= span.start <= span.end <= @size
  claim result == every at in span.start..span.end { @readings[index].can_read(at) }

  not @is_readable[index][span.start..span.end].has(false)
}

pub fn Panel.vote(self) -> Vote {
  claim result.message.size == @size and keeps_agreed_bits(@amended, result.message)
  claim lists_disputes(result.disputes, @amended, @size * 8)
  claim has_true_margins(result.disputes, @amended, result.message)

  // The agreed bits are right already, so only the disputed ones have to be weighed.
  var message = copy @seen_one, disputes = List<Dispute>()
  for at in 0..@size {
    invariant disputes.strictly_sorted((a, b) => a.position < b.position)

    disputed = @disputed_bits(at)
    if disputed == 0 { continue }

    for position in at * 8..at * 8 + 8 {
      invariant lists_disputes(disputes, @amended, position)
      invariant has_true_margins(disputes, @amended, message)

      if (disputed & mask_of(position)) == 0 { continue }
      tally = @tally(position)
      if bit_at(message, position) != tally.value { flip(edit message, position) }
      disputes.push(Dispute { position, margin: tally.margin })
    }
  }

  disputes.sort_by_int(dispute => dispute.margin)
  Vote { message, disputes }
}

// A tie goes to the first copy that could read the bit, or to 0 if none could.
fn Panel.tally(self, position: Size) -> Tally {
  require position < @size * 8
  proved require position >= @header.size * 8
  claim result.value == winner(@amended, position)
    and result.margin == margin_of(@amended, position)

  claim before too_heavy() { @readings.size > 1 << 40 }

  var lead_of_one = 0, first: Bool? = none
  for index, reading in @readings {
    invariant lead_of_one
      == support(@readings[..index], position, true) - support(@readings[..index], position, false)

    invariant -0xffff * index <= lead_of_one <= 0xffff * index  // Each weight is a u16.
    invariant (first is none)
      == every earlier in 0..index { not @readings[earlier].can_read(position / 8) }
    invariant (first == true) == was_first_read_as_one(@readings[..index], position)

    if not @is_readable[index][position / 8] { continue }
    value = bit_at(reading.bytes, position)
    weight = Int(reading.weight_at(position))
    lead_of_one = lead_of_one.checked_add(if value { weight } else { -weight }) else too_heavy()
    if first is none { first = value }
  }

  proof vote_is_the_same(@amended, @readings, @header, @size, position)
  value = if lead_of_one == 0 { first == true } else { lead_of_one > 0 }
  Tally { value, margin: Size.of(i128(lead_of_one).abs()) else too_heavy() }
}

// The indexes of the readings that read this value for a bit.
pub fn Panel.sources(self, position: Size, value: Bool) -> List<Size> {
  require position < @size * 8
  proved require position >= @header.size * 8
  claim every index in result { index < @readings.size }
  claim result.strictly_sorted((a, b) => a < b)
  claim every index, reading in @amended { result.has(index) == reading.reads(position, value) }

  var sources = List<Size>()
  for index, reading in @readings {
    if @is_readable[index][position / 8] and bit_at(reading.bytes, position) == value {
      sources.push(index)
    }
  }

  sources
}

// The ranks of the disputes that one copy read and lost. Overruling just those gives its own
// candidate.
pub fn Panel.lost_votes(self, index: Size, vote: Vote) -> List<Size> {
  require index < @readings.size and vote.message.size == @size
  proved require @leaves_header(vote)
  claim lists_lost_votes(result, @amended[index], vote, vote.disputes.size)

  bytes = @readings[index].bytes
  is_readable = @is_readable[index]

  // Each rank is written, and is kept only if its vote was lost. For a badly damaged copy, that's
  // much faster than a branch that can't be predicted.
  var ranks = List.filled(vote.disputes.size, Size(0)), count = 0
  for rank, dispute in vote.disputes {
    invariant 0 <= count <= rank  // So there's always room to write this rank.
    invariant lists_lost_votes(ranks[..count], @amended[index], vote, rank)

    position = dispute.position
    differs = bit_at(bytes, position) != bit_at(vote.message, position)
    is_lost = is_readable[position / 8] and differs
    ranks[count] = rank
    count += Int(is_lost)
  }

  copy ranks[..count]
}

// The smallest margin among some bits of one byte, or none if the mask is 0.
pub fn Panel.narrowest_margin(self, at: Size, mask: u8) -> Size? {
  require at < @size
  proved require at >= @header.size
  claim every position in at * 8..at * 8 + 8 {
    if (mask & mask_of(position)) != 0 {
      result is some(margin) and margin <= margin_of(@amended, position)
    }
  }

  claim if result is some(margin) {
    any position in at * 8..at * 8 + 8 {
      (mask & mask_of(position)) != 0 and margin == margin_of(@amended, position)
    }
  }

  // Most bytes are agreed on, and then their bits all have one margin unless their weights differ.
  if mask == 0xff and @disputed_bits(at) == 0 and not @has_bit_weights {
    prove every position in at * 8..at * 8 + 8 {
      margin_of(@amended, position) == margin_of(@amended, at * 8)
    } by {
      agreed_bits_tie(@amended, at * 8, position)
    }

    return @tally(at * 8).margin
  }

  var narrowest: Size? = none
  for position in at * 8..at * 8 + 8 {
    if (mask & mask_of(position)) == 0 { continue }
    margin = @tally(position).margin
    narrowest = min(margin, narrowest else margin)
  }

  narrowest
}

pub spec fn Panel.leaves_header(self, vote: Vote) -> Bool {
  every dispute in vote.disputes { dispute.position >= @header.size * 8 }
}

// Whether no two disputes have the same position, and each is before `end`.
spec fn are_different_bits(disputes: [Dispute], end: Int) -> Bool {
  (every dispute in disputes { dispute.position < end }) and every j in 0..disputes.size {
    every i in 0..j { disputes[i].position != disputes[j].position }
  }
}

// Whether these are the disputed bits before `end`, with none listed twice.
pub spec fn lists_disputes(disputes: [Dispute], readings: [Reading], end: Int) -> Bool {
  (every dispute in disputes {
    dispute.position < end and is_disputed(readings, dispute.position)
  })
    and (every position in 0..end {
      if is_disputed(readings, position) {
        any dispute in disputes { dispute.position == position }
      }
    })
    and every j in 0..disputes.size {
      every i in 0..j { disputes[i].position != disputes[j].position }
    }
}

// Whether each disputed bit of the message has the value that won, by the margin that's listed.
pub spec fn has_true_margins(disputes: [Dispute], readings: [Reading], message: [u8]) -> Bool {
  every dispute in disputes {
    bit(message, dispute.position) == winner(readings, dispute.position)
      and dispute.margin == margin_of(readings, dispute.position)
  }
}

// Whether these are the ranks below `end` at which a copy read the other value, in order.
pub spec fn lists_lost_votes(ranks: [Size], reading: Reading, vote: Vote, end: Int) -> Bool {
  end <= vote.disputes.size and is_set(ranks, end) and every rank in 0..end {
    position = vote.disputes[rank].position
    ranks.has(rank) == reading.reads(position, not bit(vote.message, position))
  }
}

pub spec fn is_narrower(a: Dispute, b: Dispute) -> Bool {
  a.margin < b.margin or (a.margin == b.margin and a.position < b.position)
}

spec fn marks_readable(is_readable: [List<Bool>], readings: [Reading], size: Int) -> Bool {
  is_readable.size == readings.size and every index, reading in readings {
    is_readable[index].size == size
      and every at in 0..size { is_readable[index][at] == reading.can_read(at) }
  }
}

spec fn has_seen(seen: [u8], readings: [Reading], size: Int, value: Bool) -> Bool {
  seen.size == size and every position in 0..size * 8 {
    bit(seen, position) == was_read_as(readings, position, value)
  }
}
