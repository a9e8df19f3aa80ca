// What a header means for the claims. Nothing here is compiled.
//
// A merge with a header has the vote, candidates and stretches that it would have if every copy had
// read that header. So most claims are about such amended copies, though the code never makes them.

import ./bits { agree, bit, bytes_agree }
import ./reading { InputError, Reading, Span, names_first_fault }
import ./terms {
  are_even_pair, is_disputed, keeps_agreed_bits, margin_of, support, was_read_as, winner,
}

part proofs/header

// The copies as they'd be if each had read the header.
pub spec fn amend(readings: [Reading], header: [u8]) -> [Reading] {
  opaque

  claim result.size == readings.size
  claim if header.size == 0 { result == readings }

  readings.map(reading => with_header(reading, header))
}

// The header isn't put to the vote, so a copy has no weight there.
spec fn with_header(reading: Reading, header: [u8]) -> Reading {
  opaque

  if header.size == 0 or header.size > reading.bytes.size { return reading }
  Reading {
    bytes: header + reading.bytes[header.size..],
    weights: match reading.weights {
      :uniform(weight) => :per_byte(zeroed_up_to(header.size, reading.bytes.map(_ => weight)))
      :per_byte(weights) => :per_byte(zeroed_up_to(header.size, weights))
      :per_bit(weights) => :per_bit(zeroed_up_to(header.size * 8, weights))
    },
    unreadable: reading.unreadable.map(span => {
      Span { start: max(span.start, header.size), end: max(span.end, header.size) }
    }),
  }
}

spec fn zeroed_up_to(end: Int, weights: [u16]) -> [u16] {
  range_list(0, weights.size).map(index => if index < end { u16(0) } else { weights[index] })
}

pub spec fn begins_with(message: [u8], header: [u8]) -> Bool {
  opaque

  header.size <= message.size and message[..header.size] == header
}

// Whether the readable copies agree on a bit, and the header has the other value.
pub spec fn changes_agreed_bit(header: [u8], readings: [Reading], position: Int) -> Bool {
  not is_disputed(readings, position) and not was_read_as(readings, position, bit(header, position))
}

spec fn fit_together(readings: [Reading]) -> Bool {
  readings.size > 0 and every reading in readings { reading.fits(readings[0].bytes.size) }
}

// Whether the copies fit together, and the header is no longer and changes no agreed bit.
pub spec fn can_merge(readings: [Reading], header: [u8]) -> Bool {
  opaque

  fit_together(readings)
    and header.size <= readings[0].bytes.size
    and every position in 0..header.size * 8 { not changes_agreed_bit(header, readings, position) }
}

// Whether an error says truly what's wrong. The copies come first, and then the header's size.
pub spec fn explains_refusal(error: InputError, readings: [Reading], header: [u8]) -> Bool {
  opaque

  if not fit_together(readings) { return names_first_fault(error, readings) }
  size = readings[0].bytes.size
  if header.size > size {
    return error is :header_too_long(header_size, message_size)
      and header_size == header.size
      and message_size == size
  }

  error is :header_changes_agreed_bit(at)
    and at < header.size
    and (any position in at * 8..at * 8 + 8 { changes_agreed_bit(header, readings, position) })
    and every position in 0..at * 8 { not changes_agreed_bit(header, readings, position) }
}
