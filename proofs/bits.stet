// How bytes and masks relate to their bits.

part of bits

pub proof fn same_bits(a: [u8], b: [u8]) {
  require a.size == b.size
    and every position in 0..a.size * 8 { bit(a, position) == bit(b, position) }
  claim a == b

  prove every at in 0..a.size { a[at] == b[at] } by {
    prove every i in 0..8 { bit(a, at * 8 + i) == bit(b, at * 8 + i) }
  }
}

pub proof fn bytes_agree(a: [u8], b: [u8], start: Int, end: Int) {
  require 0 <= start <= end <= a.size and a.size == b.size
  claim agree(a, b, start * 8, end * 8) == (a[start..end] == b[start..end])

  if agree(a, b, start * 8, end * 8) {
    prove every at in start..end { a[at] == b[at] } by {
      prove every i in 0..8 { bit(a, at * 8 + i) == bit(b, at * 8 + i) }
    }
  }
}

pub proof fn masks_cover_a_byte(byte: u8, at: Size) {
  require at <= Size.max_items()
  claim (byte != 0) == any position in at * 8..at * 8 + 8 { (byte & mask_of(position)) != 0 }
  claim every position in at * 8..at * 8 + 8 {
    ((~byte & mask_of(position)) != 0) == ((byte & mask_of(position)) == 0)
  }

  prove every i in 0..8 { mask_of(at * 8 + i) == mask_of(i) }
  prove (byte != 0) == any i in 0..8 { (byte & mask_of(i)) != 0 }
}
