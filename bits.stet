// Bits are numbered as they're written, so bit 0 is the most significant bit of the first byte.

part proofs/bits

pub spec fn bit(bytes: [u8], position: Int) -> Bool {
  0 <= position < bytes.size * 8 and (bytes[position / 8] >> (7 - position % 8)) % 2 == 1
}

// Whether two messages have the same bits from `start` up to `end`.
pub spec fn agree(a: [u8], b: [u8], start: Int, end: Int) -> Bool {
  every position in start..end { bit(a, position) == bit(b, position) }
}

pub fn bit_at(bytes: [u8], position: Size) -> Bool {
  require position < bytes.size * 8
  claim result == bit(bytes, position)

  (bytes[position / 8] & mask_of(position)) != 0
}

pub fn flip(edit bytes: [u8], position: Size) {
  require position < bytes.size * 8
  claim every other in 0..bytes.size * 8 {
    bit(bytes, other) == (bit(old bytes, other) != (other == position))
  }

  bytes[position / 8] ^= mask_of(position)
}

// Picks a bit out of the byte that it's in.
pub fn mask_of(position: Size) -> u8 { u8(0x80) >> (position % 8) }

expect bit_at([0x80, 0], 0) and bit_at([0, 1], 15) and not bit_at([0xff, 0x7f], 8)
