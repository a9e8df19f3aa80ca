// Why one tally can stand for a whole byte.

part of vote

spec fn weight_of_readers(readings: [Reading], position: Int) -> Int {
  readings.sum(reading => if reading.can_read(position / 8) { reading.weight(position) } else { 0 })
}

proof fn agreed_bit_has_all_the_weight(readings: [Reading], position: Int) {
  require not is_disputed(readings, position)
  claim margin_of(readings, position) == weight_of_readers(readings, position)
}

proof fn agreed_bits_tie(readings: [Reading], a: Int, b: Int) {
  require a / 8 == b / 8 and not is_disputed(readings, a) and not is_disputed(readings, b)
  require every reading in readings { reading.weights is not :per_bit(_) }
  claim margin_of(readings, a) == margin_of(readings, b)

  agreed_bit_has_all_the_weight(readings, a)
  agreed_bit_has_all_the_weight(readings, b)
}
