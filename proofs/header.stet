// Amended copies agree on the header, and are just like the real ones past it.

part of header

pub spec fn is_amended(amended: Reading, real: Reading, header: [u8], size: Int) -> Bool {
  real.fits(size)
    and amended.fits(size)
    and (amended.weights is :per_bit(_)) == (real.weights is :per_bit(_))
    and (every position in 0..size * 8 {
      amended.weight(position) == if position < header.size * 8 { 0 } else { real.weight(position) }
    })
    and (every at in 0..size {
      amended.can_read(at) == (at < header.size or real.can_read(at))
    })
    and every position in 0..size * 8 {
      bit(amended.bytes, position)
        == if position < header.size * 8 {
          bit(header, position)
        } else {
          bit(real.bytes, position)
        }
    }
}

pub spec fn are_amended(amended: [Reading], readings: [Reading], header: [u8], size: Int) -> Bool {
  opaque

  header.size <= size
    and amended.size == readings.size
    and readings.size > 0
    and every index in 0..readings.size {
      is_amended(amended[index], readings[index], header, size)
    }
}

pub proof fn header_is_read_by_all(readings: [Reading], header: [u8], size: Int) {
  require readings.size > 0 and header.size <= size
  require every reading in readings { reading.fits(size) }
  claim are_amended(amend(readings, header), readings, header, size)
  claim every reading in amend(readings, header) { reading.fits(size) }

  prove every index in 0..readings.size {
    is_amended(amend(readings, header)[index], readings[index], header, size)
  }
}

pub proof fn amend_keeps_places(first: [Reading], rest: [Reading], header: [u8]) {
  claim every index in 0..first.size {
    amend(first + rest, header)[index] == amend(first, header)[index]
  }
}

pub proof fn bits_are_read(amended: [Reading], readings: [Reading], header: [u8], size: Int) {
  require are_amended(amended, readings, header, size)
  claim every position in 0..header.size * 8 {
    was_read_as(amended, position, true) == bit(header, position)
      and was_read_as(amended, position, false) != bit(header, position)
  }

  claim every position in header.size * 8..size * 8 {
    was_read_as(amended, position, true) == was_read_as(readings, position, true)
      and was_read_as(amended, position, false) == was_read_as(readings, position, false)
  }
}

pub proof fn vote_is_the_same(
  amended: [Reading],
  readings: [Reading],
  header: [u8],
  size: Int,
  position: Int,
) {
  require are_amended(amended, readings, header, size) and header.size * 8 <= position < size * 8
  claim winner(amended, position) == winner(readings, position)
  claim margin_of(amended, position) == margin_of(readings, position)

  prove every index in 0..readings.size {
    amended[index].reads(position, true) == readings[index].reads(position, true)
      and amended[index].reads(position, false) == readings[index].reads(position, false)
      and amended[index].can_read(position / 8) == readings[index].can_read(position / 8)
      and amended[index].weight(position) == readings[index].weight(position)
  }

  prove support(amended, position, true) == support(readings, position, true)
  prove support(amended, position, false) == support(readings, position, false)
}

proof fn header_has_its_bits(message: [u8], header: [u8]) {
  require header.size <= message.size
  claim begins_with(message, header) == agree(message, header, 0, header.size * 8)

  start = message[..header.size]
  bytes_agree(start, header, 0, header.size)
}

proof fn candidate_has_the_header(readings: [Reading], header: [u8], message: [u8]) {
  require can_merge(readings, header)
  claim keeps_agreed_bits(amend(readings, header), message)
    == (keeps_agreed_bits(readings, message) and begins_with(message, header))

  size = readings[0].bytes.size
  amended = amend(readings, header)
  header_is_read_by_all(readings, header, size)
  if message.size == size {
    bits_are_read(amended, readings, header, size)
    header_has_its_bits(message, header)
  }
}

// The candidates are just those of the real copies that begin with the header.
pub proof fn candidates_have_the_header(readings: [Reading], header: [u8]) {
  require can_merge(readings, header)
  claim every message: List<u8> {
    keeps_agreed_bits(amend(readings, header), message)
      == (keeps_agreed_bits(readings, message) and begins_with(message, header))
  } by {
    candidate_has_the_header(readings, header, message)
  }
}

pub proof fn pair_stays_even(readings: [Reading], header: [u8]) {
  require can_merge(readings, header)
  claim if are_even_pair(readings) { are_even_pair(amend(readings, header)) }
  claim every index in 0..readings.size {
    if begins_with(readings[index].bytes, header) {
      amend(readings, header)[index].bytes == readings[index].bytes
    }
  }

  header_is_read_by_all(readings, header, readings[0].bytes.size)
}

// One test of a mask can stand for a whole byte of the header.
proof fn mask_finds_clashes(header: [u8], seen_one: [u8], seen_zero: [u8], at: Int) {
  require 0 <= at < header.size <= seen_one.size and seen_zero.size == seen_one.size
  claim (((header[at] ^ seen_one[at]) & (seen_one[at] ^ seen_zero[at])) != 0)
    == any position in at * 8..at * 8 + 8 { clashes(header, seen_one, seen_zero, position) }

  mask = (header[at] ^ seen_one[at]) & (seen_one[at] ^ seen_zero[at])
  prove every i in 0..8 {
    clashes(header, seen_one, seen_zero, at * 8 + i) == ((mask >> (7 - i)) % 2 == 1)
  }

  prove (mask != 0) == any i in 0..8 { (mask >> (7 - i)) % 2 == 1 }
}
