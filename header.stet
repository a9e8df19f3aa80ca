// Checks a known header against the copies, and takes its bits out of the vote.

import ./bits { agree, bit, bytes_agree }
import ./reading { InputError, Reading, Span, names_first_fault }
import ./terms {
  are_even_pair, is_disputed, keeps_agreed_bits, margin_of, support, was_read_as, winner,
}

part proofs/header

pub fn validate_header_size(header: [u8], message_size: Size) fails InputError {
  if header.size > message_size { fail InputError.header_too_long(header.size, message_size) }
}

// Makes the header's bits agreed, so that they're never weighed or overruled. It may settle a
// dispute or fill a hole, but a bit that the copies already agree on is never changed.
// `seen_one` has the bits that some copy read as 1, and likewise for `seen_zero`.
pub fn settle_header(header: [u8], edit seen_one: [u8], edit seen_zero: [u8]) fails InputError {
  require header.size <= seen_one.size and seen_zero.size == seen_one.size
  claim if succeeds {
    every position in 0..header.size * 8 {
      not clashes(header, old seen_one, old seen_zero, position)
        and bit(seen_one, position) == bit(header, position)
        and bit(seen_zero, position) != bit(header, position)
    }
  }

  claim every position in header.size * 8..seen_one.size * 8 {
    bit(seen_one, position) == bit(old seen_one, position)
      and bit(seen_zero, position) == bit(old seen_zero, position)
  }

  claim if fails error {
    error is :header_changes_agreed_bit(at)
      and at < header.size
      and (any position in at * 8..at * 8 + 8 {
        clashes(header, old seen_one, old seen_zero, position)
      })
      and every position in 0..at * 8 { not clashes(header, old seen_one, old seen_zero, position) }
  }

  for at, byte in header {
    invariant every i in 0..seen_one.size {
      seen_one[i] == (if i < at { header[i] } else { (old seen_one)[i] })
        and seen_zero[i] == (if i < at { ~header[i] } else { (old seen_zero)[i] })
    }

    proof mask_finds_clashes(header, old seen_one, old seen_zero, at)
    agreed = seen_one[at] ^ seen_zero[at]
    if ((byte ^ seen_one[at]) & agreed) != 0 { fail InputError.header_changes_agreed_bit(at) }
    seen_one[at] = byte
    seen_zero[at] = ~byte
  }

  prove every position in 0..header.size * 8 { bit(seen_zero, position) != bit(header, position) }
}

// The terms below are for claims, and are never compiled.
//
// A merge with a header has the vote, candidates and stretches that it would have if every copy had
// read that header. So most claims are about such amended copies, though the code never makes them.

// The copies as they'd be if each had read the header.
pub spec fn amend(readings: [Reading], header: [u8]) -> [Reading] {
  opaque

  claim result.size == readings.size
  claim if header.size == 0 { result == readings }

  readings.map(reading => with_header(reading, header))
}

// The header isn't put to the vote, so a copy has no weight there.
spec fn with_header(reading: Reading, header: [u8]) -> Reading {
  opaque

  if header.size == 0 or header.size > reading.bytes.size { return reading }
  Reading {
    bytes: header + reading.bytes[header.size..],
    weights: match reading.weights {
      :uniform(weight) => :per_byte(zeroed_up_to(header.size, reading.bytes.map(_ => weight)))
      :per_byte(weights) => :per_byte(zeroed_up_to(header.size, weights))
      :per_bit(weights) => :per_bit(zeroed_up_to(header.size * 8, weights))
    },
    unreadable: reading.unreadable.map(span => {
      Span { start: max(span.start, header.size), end: max(span.end, header.size) }
    }),
  }
}

spec fn zeroed_up_to(end: Int, weights: [u16]) -> [u16] {
  range_list(0, weights.size).map(index => if index < end { u16(0) } else { weights[index] })
}

pub spec fn begins_with(message: [u8], header: [u8]) -> Bool {
  opaque

  header.size <= message.size and message[..header.size] == header
}

// Whether the readable copies agree on a bit, and the header has the other value.
pub spec fn changes_agreed_bit(header: [u8], readings: [Reading], position: Int) -> Bool {
  not is_disputed(readings, position) and not was_read_as(readings, position, bit(header, position))
}

// Whether a bit was seen only one way, and the header has it the other.
spec fn clashes(header: [u8], seen_one: [u8], seen_zero: [u8], position: Int) -> Bool {
  bit(seen_one, position) != bit(seen_zero, position)
    and bit(header, position) != bit(seen_one, position)
}

spec fn fit_together(readings: [Reading]) -> Bool {
  readings.size > 0 and every reading in readings { reading.fits(readings[0].bytes.size) }
}

// Whether the copies fit together, and the header is no longer and changes no agreed bit.
pub spec fn can_merge(readings: [Reading], header: [u8]) -> Bool {
  opaque

  fit_together(readings)
    and header.size <= readings[0].bytes.size
    and every position in 0..header.size * 8 { not changes_agreed_bit(header, readings, position) }
}

// Whether an error says truly what's wrong. The copies come first, and then the header's size.
pub spec fn explains_refusal(error: InputError, readings: [Reading], header: [u8]) -> Bool {
  opaque

  if not fit_together(readings) { return names_first_fault(error, readings) }
  size = readings[0].bytes.size
  if header.size > size {
    return error is :header_too_long(header_size, message_size)
      and header_size == header.size
      and message_size == size
  }

  error is :header_changes_agreed_bit(at)
    and at < header.size
    and (any position in at * 8..at * 8 + 8 { changes_agreed_bit(header, readings, position) })
    and every position in 0..at * 8 { not changes_agreed_bit(header, readings, position) }
}
