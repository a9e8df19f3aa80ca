// Merges that are given a gap. Bytes are written in hex.

import mergecopies { Advice, Reading, Reread, Weights, default_budget, merge }
import ./helpers { from_hex, hex_copy, run, span, stretches_in, tie }

test "the stretches are listed even if the voted message passes, but only with a gap" {
  readings = [hex_copy("01000007"), hex_copy("02000000"), hex_copy("00040000")]
  expect stretches_in(merge(readings, _ => true, gap: 0)) == "0..2 kept [], 3..4 kept [1, 2]"
  expect stretches_in(merge(readings, _ => true)) == ""
}

test "a copy isn't the source of a stretch that it read in part, even if it holds the right bytes" {
  readings = [hex_copy("0000", unreadable: [span(1, 2)]), hex_copy("0000"), hex_copy("0101")]
  expect stretches_in(merge(readings, _ => true, gap: 0)) == "0..2 kept [1]"
}

test "a burst in each of two copies is mended by a gap that keeps them apart" {
  set_time_limit(120s)
  readings = [hex_copy("ffffff00000000"), hex_copy("00000000ffffff")]
  expect run(readings, ["00000000000000"], gap: 0).summary()
    == "try 3, doubt 0: 0..3 overruled [1], 4..7 kept [0]"

  gap: Size? = each(1, none)
  expect merge(readings, message => message == [0; 7], gap: gap) is :out_of_budget(_)
}

test "an intact copy that's outvoted is a splice, and goes ahead of smaller sums" {
  set_time_limit(120s)
  readings = [hex_copy("ffffff"), hex_copy("ffff0f"), hex_copy("000000")]
  for gap in [0, Size.largest()] {
    merged = run(readings, ["000000"], gap: gap)
    expect merged.seen_in_hex() == "ffff0f ffffff 000000"
    expect merged.summary() == "try 3, doubt 20: 0..3 overruled [2]"
  }

  expect merge(readings, message => message == [0, 0, 0]) is :out_of_budget(_)
}

test "the README's intact copy that's outvoted is only reached with a gap" {
  set_time_limit(120s)
  readings = [hex_copy("000000", weight: 2), hex_copy("ffffff")]
  expect merge(readings, message => message == [0xff; 3]) is :out_of_budget(_)
  expect run(readings, ["ffffff"], gap: 0).recovery().tries == 2
}

test "the other candidates follow the splices, and passing over a splice uses no budget" {
  readings = [hex_copy("000000"), hex_copy("0300c0")]
  merged = run(readings, budget: each(16, default_budget), gap: 0)
  expect merged.seen_in_hex()
    == "000000 0300c0 030000 0000c0 020000 010000 000080 000040 "
      + "020080 020040 010080 010040 030080 030040 0200c0 0100c0"

  expect merged.summary() == "exhausted after 16"
  expect run(readings, budget: 4, gap: 0).summary() == "out of budget after 4: 0..1, 2..3"
  expect run(readings, ["020000"], gap: 0).summary()
    == "try 5, doubt 0: 0..1 overruled [], 2..3 kept [0]"
}

test "splices are tried by their sums, and one that passes wins over a smaller sum that isn't one" {
  readings = [hex_copy("000000", weight: 3), hex_copy("030080"), hex_copy("040060")]
  passing = ["030060", "020000"]
  merged = run(readings, passing, gap: 0)
  expect merged.seen_in_hex() == "000000 040000 000080 030000 000060 040080 030080 040060 030060"
  expect merged.summary() == "try 9, doubt 12: 0..1 overruled [1], 2..3 overruled [2]"

  without_gap = run(readings, passing)
  expect without_gap.seen_in_hex() == "000000 040000 020000"
  expect without_gap.summary() == "try 3, doubt 3: "
}

test "a hole parts two stretches, and its bits are guessed among the splices" {
  readings = [
    hex_copy("000000", unreadable: [span(1, 2)]),
    hex_copy("0300c0", unreadable: [span(1, 2)]),
  ]

  merged = run(readings, ["038000"], gap: 5)
  expect merged.seen_in_hex()
    == "000000 0300c0 030000 008000 004000 002000 001000 000800 000400 000200 000100 0000c0 038000"

  expect merged.summary() == "try 13, doubt 0: 0..1 overruled [1], 2..3 kept [0]"
}

test "a reread that fills a hole joins the stretches beside it" {
  readings = ["010000", "000001"].map(hex => hex_copy(hex, unreadable: [span(1, 2)]))
  expect run(readings, ["004200"], gap: 1).summary()
    == "try 69, doubt 0: 0..1 overruled [1], 2..3 kept [0]"

  reread = Reading.partial(from_hex("ff42ff"), [span(1, 2)])
  merged = run(readings + [reread], ["004200"], gap: 1)
  expect merged.seen_in_hex() == "014200 004201 004200"
  expect merged.summary() == "try 3, doubt 0: 0..3 overruled []"
}

data CheckFailed { message: List<u8> }

test "a check that fails among the splices, or just after them, stops the search" {
  (fatal, expected_calls) = each((from_hex("030000"), 3), (from_hex("020000"), 5))
  var calls = 0
  expect merge([hex_copy("000000"), hex_copy("0300c0")], message => {
    calls += 1
    if message == fatal { fail CheckFailed { message } }
    false
  }, gap: 0) fails CheckFailed(failure) and failure.message == fatal

  expect calls == expected_calls
}

test "a copy that read part of a stretch gives it a version, but isn't its source" {
  readings = [
    hex_copy("0000", weight: 3),
    hex_copy("03c0"),
    hex_copy("03ff", unreadable: [span(1, 2)]),
  ]

  expect run(readings, ["0300"], gap: 0).summary() == "try 2, doubt 2: 0..2 overruled []"
  expect run(readings, ["03c0"], gap: 0).summary() == "try 3, doubt 6: 0..2 overruled [1]"
}

test "1,000 stretches cost only the splices that are tried" {
  set_time_limit(120s)
  striped = List.filled_by(4000, at => u8(if at % 4 == 3 { 0 } else { 0xff }))
  readings = [Reading { bytes: List.filled(4000, u8(0)) }, Reading { bytes: striped }]
  wanted = striped[..8] + List.filled(3992, u8(0))
  expect merge(readings, message => message == wanted, gap: 0) is :recovered(recovery)
    and recovery.message == wanted
    and (recovery.tries, recovery.doubt, recovery.stretches.size) == (1003, 0, 1000)

  expect merge(readings, _ => false, gap: 0) is :out_of_budget(Advice { tries: 65_536, .. })
}

test "a gap changes nothing if there's no stretch" {
  readings = each([hex_copy("")], [hex_copy("41")], [hex_copy("4142", unreadable: [span(1, 2)])])
  budget: Size = each(0, 1, 100, 256)
  expect run(readings, [], budget, gap: 3) == run(readings, [], budget)
}

test "a gap can make scattered damage harder to mend" {
  // Each copy has one wrong bit in the first stretch, so all 16 splices are tried in vain.
  readings = [hex_copy("01000000000000"), hex_copy("02000100010001")]
  expect run(readings, ["00000000000000"]).seen.size == 4
  expect run(readings, ["00000000000000"], gap: 0).seen.size == 18
}

fn two_bursts_and_junk(weights: Weights) -> List<Reading> {
  junk = Reading { ..hex_copy("ffffffffffffff"), weights }
  [hex_copy("ffffff00000000"), hex_copy("00000000ffffff"), junk]
}

test "a useless copy of weight 0 doesn't lose a message that the others would recover" {
  merged = run(two_bursts_and_junk(:uniform(0)), ["00000000000000"], gap: 0)
  expect merged.summary() == "try 3, doubt 0: 0..3 overruled [1], 3..4 kept [0, 1], 4..7 kept [0]"
  expect merged.seen_in_hex() == "ffffff00000000 00000000ffffff 00000000000000"
}

test "a copy of weight 0 still has its own candidate among the splices, and is a source" {
  expect run(two_bursts_and_junk(:uniform(0)), ["ffffffffffffff"], gap: 0).summary()
    == "try 5, doubt 16: 0..3 kept [0, 2], 3..4 overruled [2], 4..7 overruled [1, 2]"
}

test "a useless copy joins two bursts unless its weight between them is 0" {
  set_time_limit(120s)
  expect run(two_bursts_and_junk(:per_byte([1, 1, 1, 0, 1, 1, 1])), ["00000000000000"], gap: 0)
      .summary()
    == "try 7, doubt 48: 0..3 overruled [1], 3..4 kept [0, 1], 4..7 overruled [0]"

  weights: Weights = each(:uniform(1), :per_byte([1, 1, 1, 1, 1, 1, 1]))
  expect merge(two_bursts_and_junk(weights), message => message == [0; 7], gap: 0)
    is :out_of_budget(_)
}

fn third_disputes_the_middle(weights: Weights) -> List<Reading> {
  [hex_copy("010000"), hex_copy("000001"), Reading { ..hex_copy("000100"), weights }]
}

test "a byte that isn't contested is a stretch of its own, unless the gap reaches across it" {
  readings = third_disputes_the_middle(:uniform(0))
  merged = run(readings, gap: 0)
  expect merged.seen_in_hex() == "010000 000001 000000 010001 000100 010100 010101 000101"
  expect merged.summary() == "exhausted after 8"
  expect run(readings, ["000000"], gap: 1).summary() == "try 4, doubt 0: 0..3 overruled []"
}

test "whether a byte is contested goes by the weights for the bit that was read both ways" {
  all_but_bit_15 = Weights.per_bit(List.filled_by(24, position => u16(position != 15)))
  expect run(third_disputes_the_middle(all_but_bit_15), ["010000"], gap: 0).summary()
    == "try 2, doubt 1: 0..1 overruled [0], 1..2 kept [0, 1], 2..3 kept [0, 2]"

  only_bit_15 = Weights.per_bit(List.filled_by(24, position => u16(position == 15)))
  expect run(third_disputes_the_middle(only_bit_15), ["010000"], gap: 0).summary()
    == "try 1, doubt 0: 0..3 kept [0]"
}

test "no stretch reaches across a contested one, however wide the gap" {
  readings = [
    hex_copy("00000000000000"),
    hex_copy("00000001000000"),
    hex_copy("01000100000001", weight: 0),
  ]

  expect run(readings, ["01000101000000"], gap: 9).summary()
    == "try 6, doubt 4: 0..3 overruled [2], 3..4 overruled [1], 6..7 kept [0, 1]"
}

test "disputed bytes form stretches even if none is contested" {
  expect run([hex_copy("000000"), hex_copy("ff00ff", weight: 0)], ["ff00ff"], gap: 1).summary()
    == "try 2, doubt 16: 0..3 overruled [1]"
}

test "a copy of weight 0 wins ties if it's listed first" {
  weightless = hex_copy("000000", weight: 0)
  others: List<Reading> = [hex_copy("030000"), hex_copy("000003")]
  merged = run([weightless] + others, ["030000"], gap: 0)
  expect merged.seen_in_hex() == "000000 030000" and merged.recovery().doubt == 0
  expect run(others + [weightless], ["030000"], gap: 0).recovery().tries == 1
}

test "copies are spliced and have ranges to reread even if every weight is 0" {
  readings = ["010001", "000000", "000000"].map(hex => hex_copy(hex, weight: 0))
  merged = run(readings, ["000000"], gap: 1)
  expect merged.seen_in_hex() == "010001 000000"
  expect merged.summary() == "try 2, doubt 0: 0..3 overruled [1, 2]"

  agreed = Reread { span: span(1, 2), margin: 0, is_disputed: false, is_hole: false }
  expect run(readings, ["000000"], budget: 1, gap: 1).rereads() == [tie(0, 1), tie(2, 3), agreed]
}

test "a header's bytes are never contested" {
  readings = [hex_copy("01000000"), hex_copy("00000100"), hex_copy("00010001", weight: 0)]
  merged = run(readings, ["00010000"], gap: 1, header: [0])
  expect merged.seen_in_hex() == "00000000 00000100 00010000"
  expect merged.summary()
    == "try 3, doubt 2: 1..2 overruled [2], 2..3 kept [0, 2], 3..4 kept [0, 1]"
}

test "a copy of weight 0 adds splices, which may use up the budget ahead of one with more doubt" {
  set_time_limit(120s)
  rest = "0000".repeat(40)
  trusted = [hex_copy("ffffff0000{rest}", weight: 2), hex_copy("00000000ff{rest}")]
  useless = hex_copy("0000000000{"0001".repeat(40)}", weight: 0)
  expect merge(trusted, message => message == [0; 85], 3, gap: 0) is :recovered(_)
  expect merge(trusted + [useless], message => message == [0; 85], gap: 0) is :out_of_budget(_)
}

type Block = [u8; 16]
type Junk = List<Block> where 1 <= it.size <= 3
type Offset = Int where 0 <= it <= 3
type Noise = u8 where it > 0
data Scratch { offset: Offset, noise: [Noise; 4] }

test "a scratch in each of two copies is mended, whatever the copies of weight 0 hold" (
  original: Block,
  scratches: [Scratch; 2],
  junk: Junk,
) {
  var readings = List<Reading>()
  for index, scratch in scratches {
    // At least two bytes lie between the scratches.
    var bytes = original
    for at, noise in scratch.noise { bytes[index * 9 + scratch.offset + at] ^= noise }
    readings.push(Reading { bytes })
  }

  for bytes in junk { readings.push(Reading { bytes, weights: :uniform(0) }) }

  // The original has no doubt, so it's enough to try each copy's version of each scratch.
  expect merge(readings, message => message == original, readings.size * readings.size, gap: 1)
    is :recovered(_)
}
