// Why one tally, or one test of a mask, can stand for a whole byte.

part of vote

spec fn weight_of_readers(readings: [Reading], position: Int) -> Int {
  readings.sum(reading => if reading.can_read(position / 8) { reading.weight(position) } else { 0 })
}

proof fn agreed_bit_has_all_the_weight(readings: [Reading], position: Int) {
  require not is_disputed(readings, position)
  claim margin_of(readings, position) == weight_of_readers(readings, position)
}

proof fn agreed_bits_tie(readings: [Reading], a: Int, b: Int) {
  require a / 8 == b / 8 and not is_disputed(readings, a) and not is_disputed(readings, b)
  require every reading in readings { reading.weights is not :per_bit(_) }
  claim margin_of(readings, a) == margin_of(readings, b)

  agreed_bit_has_all_the_weight(readings, a)
  agreed_bit_has_all_the_weight(readings, b)
}

proof fn mask_finds_clashes(header: [u8], seen_one: [u8], seen_zero: [u8], at: Int) {
  require 0 <= at < header.size <= seen_one.size and seen_zero.size == seen_one.size
  claim (((header[at] ^ seen_one[at]) & (seen_one[at] ^ seen_zero[at])) != 0)
    == any position in at * 8..at * 8 + 8 { clashes(header, seen_one, seen_zero, position) }

  mask = (header[at] ^ seen_one[at]) & (seen_one[at] ^ seen_zero[at])
  prove every i in 0..8 {
    clashes(header, seen_one, seen_zero, at * 8 + i) == ((mask >> (7 - i)) % 2 == 1)
  }

  prove (mask != 0) == any i in 0..8 { (mask >> (7 - i)) % 2 == 1 }
}
