// The weighted vote on each bit of the message.

import ./bits { bit_at, flip, mask_of }
import ./reading { InputError, Reading, validate }

// Readings that are known to describe one message of `size` bytes.
pub type Panel { readings: [Reading], is_readable: List<List<Bool>>, pub readonly size: Size }

// How the vote on one bit went. The margin is the weight by which `value` won.
data Tally { value: Bool, margin: Size }

// A bit that the readable copies disagree on, or that no copy could read.
pub data Dispute { position: Size, margin: Size }

// The disputes have the narrowest margin first, and are otherwise in order of position.
pub data Vote { message: List<u8>, disputes: List<Dispute> }

pub fn Panel.new(readings: [Reading]) -> Panel fails InputError {
  size = validate(readings)
  Panel { readings, is_readable: readings.map(reading => reading.readable_bytes()), size }
}

pub fn Panel.vote(self) -> Vote {
  var message = List.filled(@size, u8(0)), disputes = List<Dispute>()
  for at in 0..@size {
    (agreed_ones, disputed) = @compare(at)
    message[at] = agreed_ones
    if disputed == 0 { continue }

    for position in at * 8..at * 8 + 8 {
      if (disputed & mask_of(position)) == 0 { continue }
      tally = @tally(position)
      if tally.value { flip(edit message, position) }
      disputes.push(Dispute { position, margin: tally.margin })
    }
  }

  disputes.sort_by_int(dispute => dispute.margin)
  Vote { message, disputes }
}

// Compares the readable copies of one byte. Returns a mask of the bits that they agree are 1, and
// a mask of the disputed bits. Weights play no part, so even a copy of weight 0 can dispute a bit.
fn Panel.compare(self, at: Size) -> (u8, u8) {
  var seen_one = u8(0), seen_zero = u8(0)
  for index, reading in @readings {
    if @is_readable[index][at] {
      seen_one |= reading.bytes[at]
      seen_zero |= ~reading.bytes[at]
    }
  }

  (seen_one & ~seen_zero, ~(seen_one ^ seen_zero))
}

// A tie goes to the first copy that could read the bit, or to 0 if none could.
fn Panel.tally(self, position: Size) -> Tally {
  var lead_of_one = 0, first: Bool? = none
  for index, reading in @readings {
    if not @is_readable[index][position / 8] { continue }
    value = bit_at(reading.bytes, position)
    weight = Int(reading.weight_at(position))
    lead_of_one += if value { weight } else { -weight }
    if first is none { first = value }
  }

  value = if lead_of_one == 0 { first == true } else { lead_of_one > 0 }
  Tally { value, margin: lead_of_one.abs() }
}

// The indexes of the readings that read this value for a bit.
pub fn Panel.sources(self, position: Size, value: Bool) -> List<Size> {
  var sources = List<Size>()
  for index, reading in @readings {
    if @is_readable[index][position / 8] and bit_at(reading.bytes, position) == value {
      sources.push(index)
    }
  }

  sources
}

// A mask of the bits in one byte that are disputed.
pub fn Panel.disputed_bits(self, at: Size) -> u8 { @compare(at).1 }

// The smallest margin among some bits of one byte, or none if the mask is 0.
pub fn Panel.narrowest_margin(self, at: Size, mask: u8) -> Size? {
  var narrowest: Size? = none
  for position in at * 8..at * 8 + 8 {
    if (mask & mask_of(position)) == 0 { continue }
    margin = @tally(position).margin
    narrowest = min(margin, narrowest else margin)
  }

  narrowest
}
