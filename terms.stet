// The terms in which claims speak of the user's readings. Nothing here is compiled, and nothing
// here calls the code that it judges. The terms for stretches and splices are in stretches.stet.

import ./bits { bit }
import ./reading { Reading }

// What was read.

pub spec fn was_read_as(readings: [Reading], position: Int, value: Bool) -> Bool {
  any reading in readings { reading.reads(position, value) }
}

// Whether a byte is unreadable in every copy, whatever their weights.
pub spec fn is_hole(readings: [Reading], at: Int) -> Bool {
  every reading in readings { not reading.can_read(at) }
}

// Whether a bit was read both ways, or not at all.
pub spec fn is_disputed(readings: [Reading], position: Int) -> Bool {
  was_read_as(readings, position, true) == was_read_as(readings, position, false)
}

// Whether a byte has a bit that was read both ways by copies whose weight for it is above 0.
pub spec fn is_contested(readings: [Reading], at: Int) -> Bool {
  opaque

  any position in at * 8..at * 8 + 8 {
    is_backed(readings, position, true) and is_backed(readings, position, false)
  }
}

pub spec fn is_backed(readings: [Reading], position: Int, value: Bool) -> Bool {
  any reading in readings {
    reading.reads(position, value) and reading.weight(position) > 0
  }
}

// The vote.

// The total weight of the copies that read this value for a bit.
pub spec fn support(readings: [Reading], position: Int, value: Bool) -> Int {
  readings.sum(reading => if reading.reads(position, value) { reading.weight(position) } else { 0 })
}

// The weight by which the vote on a bit is won.
pub spec fn margin_of(readings: [Reading], position: Int) -> Int {
  (support(readings, position, true) - support(readings, position, false)).abs()
}

// The value that wins the vote on a bit. A tie goes to the first copy that read it, or else to 0.
pub spec fn winner(readings: [Reading], position: Int) -> Bool {
  lead_of_one = support(readings, position, true) - support(readings, position, false)
  lead_of_one > 0 or (lead_of_one == 0 and was_first_read_as_one(readings, position))
}

pub spec fn was_first_read_as_one(readings: [Reading], position: Int) -> Bool {
  any index, reading in readings {
    reading.reads(position, true)
      and every earlier in 0..index { not readings[earlier].can_read(position / 8) }
  }
}

pub spec fn is_voted(readings: [Reading], message: [u8]) -> Bool {
  every position in 0..message.size * 8 { bit(message, position) == winner(readings, position) }
}

pub proof fn agreed_bit_wins(readings: [Reading], position: Int, value: Bool) {
  require was_read_as(readings, position, value) and not was_read_as(readings, position, not value)
  claim winner(readings, position) == value
}

// Candidates and their order.

// Whether a message is as long as the copies, and has each bit that the readable ones agree on.
pub spec fn keeps_agreed_bits(readings: [Reading], message: [u8]) -> Bool {
  (every reading in readings { reading.bytes.size == message.size })
    and every position in 0..message.size * 8 {
      is_disputed(readings, position) or was_read_as(readings, position, bit(message, position))
    }
}

// Whether a message has one copy's bits wherever that's readable, and the vote's bits elsewhere.
pub spec fn is_own_candidate(readings: [Reading], index: Int, message: [u8]) -> Bool {
  0 <= index < readings.size
    and message.size == readings[index].bytes.size
    and every position in 0..message.size * 8 {
      bit(message, position)
        == if readings[index].can_read(position / 8) {
          bit(readings[index].bytes, position)
        } else {
          winner(readings, position)
        }
    }
}

// The sum of the margins of the votes that a message overrules.
pub spec fn doubt_in(readings: [Reading], message: [u8]) -> Int {
  range_list(0, message.size * 8).sum(position => doubt_at(readings, message, position))
}

pub spec fn doubt_at(readings: [Reading], message: [u8], position: Int) -> Int {
  if bit(message, position) == winner(readings, position) {
    0
  } else {
    margin_of(readings, position)
  }
}

// Whether `other` is a copy's own candidate, and is no more doubtful than `message`, which is
// neither that copy's nor an earlier one's.
pub spec fn goes_ahead(readings: [Reading], other: [u8], message: [u8]) -> Bool {
  opaque

  doubt_in(readings, other) <= doubt_in(readings, message) and any index in 0..readings.size {
    is_own_candidate(readings, index, other)
      and every earlier in 0..=index { not is_own_candidate(readings, earlier, message) }
  }
}

// Kinds of input that some claims are about.

// Whether there are just two copies, which are fully readable and have equal weights.
pub spec fn are_even_pair(readings: [Reading]) -> Bool {
  opaque

  claim if result { readings.size == 2 }

  readings.size == 2 and every position in 0..readings[0].bytes.size * 8 {
    readings[0].can_read(position / 8)
      and readings[1].can_read(position / 8)
      and readings[0].weight(position) == readings[1].weight(position)
  }
}

// Whether two lists of readings differ only in the bytes and weights of their unreadable ranges,
// and in how those ranges are written.
pub spec fn read_alike(a: [Reading], b: [Reading], size: Int) -> Bool {
  a.size == b.size and every index in 0..a.size {
    a[index].fits(size) and b[index].fits(size) and every position in 0..size * 8 {
      a[index].can_read(position / 8) == b[index].can_read(position / 8)
        and if a[index].can_read(position / 8) {
          bit(a[index].bytes, position) == bit(b[index].bytes, position)
            and a[index].weight(position) == b[index].weight(position)
        }
    }
  }
}
