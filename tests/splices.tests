// Merges that are given a gap. Bytes are written in hex.

import codec
import mergecopies { Advice, Outcome, Reading, Span, Weights, default_budget, merge }

fn read_as(hex: Str, weight: u16 = 1) -> Reading {
  Reading { bytes: codec.from_hex(hex) else panic("that isn't hex"), weights: :uniform(weight) }
}

fn without_byte(at: Int, reading: Reading) -> Reading {
  Reading { ..reading, unreadable: [Span { start: at, end: at + 1 }] }
}

fn stretches_in(outcome: Outcome) -> Text {
  :recovered(recovery) = outcome else panic("nothing was recovered")
  recovery.stretches
    .map(stretch => {
      verdict = if stretch.is_overruled { "overruled" } else { "kept" }
      "{stretch.span.start}..{stretch.span.end} {verdict} {stretch.sources}"
    })
    .join(", ")
}

test "the stretches are listed even if the voted message passes, but only with a gap" {
  readings = [read_as("01000007"), read_as("02000000"), read_as("00040000")]
  expect stretches_in(merge(readings, _ => true, gap: 0)) == "0..2 kept [], 3..4 kept [1, 2]"
  expect stretches_in(merge(readings, _ => true)) == ""
}

test "a copy isn't the source of a stretch that it read in part, even if it holds the right bytes" {
  readings = [without_byte(1, read_as("0000")), read_as("0000"), read_as("0101")]
  expect stretches_in(merge(readings, _ => true, gap: 0)) == "0..2 kept [1]"
}

// `seen` is what the check was given, and `summary` says how the merge ended.
data Run { seen: List<Text>, summary: Text }

fn run(
  readings: [Reading],
  passing: [Str],
  gap: Size?,
  budget: Size = default_budget,
  header: [u8] = [],
) -> Run {
  var seen = List<Text>()
  outcome = merge(readings, message => {
    hex = codec.hex(message)
    seen.push(hex)
    passing.has(hex)
  }, budget, gap, header)

  Run { seen, summary: summary_of(outcome) }
}

fn summary_of(outcome: Outcome) -> Text {
  match outcome {
    :recovered(recovery) => "try {recovery.tries}, doubt {recovery.doubt}: {stretches_in(outcome)}"
    :out_of_budget(advice) => {
      spans = advice.rereads.map(reread => "{reread.span.start}..{reread.span.end}")
      "out of budget after {advice.tries}: {spans.join(", ")}"
    }
    :exhausted(advice) => "exhausted after {advice.tries}"
  }
}

test "a burst in each of two copies is mended by a gap that keeps them apart" {
  set_time_limit(120s)
  readings = [read_as("ffffff00000000"), read_as("00000000ffffff")]
  expect run(readings, ["00000000000000"], 0).summary
    == "try 3, doubt 0: 0..3 overruled [1], 4..7 kept [0]"

  gap: Size? = each(1, none)
  expect merge(readings, message => message == [0; 7], gap: gap) is :out_of_budget(_)
}

test "an intact copy that's outvoted is a splice, and goes ahead of smaller sums" {
  set_time_limit(120s)
  readings = [read_as("ffffff"), read_as("ffff0f"), read_as("000000")]
  for gap in [0, Size.largest()] {
    Run { seen, summary } = run(readings, ["000000"], gap)
    expect seen == ["ffff0f", "ffffff", "000000"]
    expect summary == "try 3, doubt 20: 0..3 overruled [2]"
  }

  expect merge(readings, message => message == [0, 0, 0]) is :out_of_budget(_)
}

test "the other candidates follow the splices, and passing over a splice uses no budget" {
  readings = [read_as("000000"), read_as("0300c0")]
  Run { seen, summary } = run(readings, [], 0, budget: each(16, default_budget))
  expect seen == [
    "000000", "0300c0", "030000", "0000c0", "020000", "010000", "000080", "000040", "020080",
    "020040", "010080", "010040", "030080", "030040", "0200c0", "0100c0",
  ]

  expect summary == "exhausted after 16"
  expect run(readings, [], 0, budget: 4).summary == "out of budget after 4: 0..1, 2..3"
  expect run(readings, ["020000"], 0).summary == "try 5, doubt 0: 0..1 overruled [], 2..3 kept [0]"
}

test "splices are tried by their sums, and one that passes wins over a smaller sum that isn't one" {
  readings = [read_as("000000", weight: 3), read_as("030080"), read_as("040060")]
  passing = ["030060", "020000"]
  Run { seen, summary } = run(readings, passing, 0)
  expect seen
    == ["000000", "040000", "000080", "030000", "000060", "040080", "030080", "040060", "030060"]

  expect summary == "try 9, doubt 12: 0..1 overruled [1], 2..3 overruled [2]"
  expect run(readings, passing, none)
    == Run { seen: ["000000", "040000", "020000"], summary: "try 3, doubt 3: " }
}

test "a hole parts two stretches, and its bits are guessed among the splices" {
  readings = [without_byte(1, read_as("000000")), without_byte(1, read_as("0300c0"))]
  Run { seen, summary } = run(readings, ["038000"], 5)
  expect seen == [
    "000000", "0300c0", "030000", "008000", "004000", "002000", "001000", "000800", "000400",
    "000200", "000100", "0000c0", "038000",
  ]

  expect summary == "try 13, doubt 0: 0..1 overruled [1], 2..3 kept [0]"
}

test "a copy that read part of a stretch gives it a version, but isn't its source" {
  readings = [read_as("0000", weight: 3), read_as("03c0"), without_byte(1, read_as("03ff"))]
  expect run(readings, ["0300"], 0).summary == "try 2, doubt 2: 0..2 overruled []"
  expect run(readings, ["03c0"], 0).summary == "try 3, doubt 6: 0..2 overruled [1]"
}

test "1,000 stretches cost only the splices that are tried" {
  set_time_limit(120s)
  striped = List.filled_by(4000, at => u8(if at % 4 == 3 { 0 } else { 0xff }))
  readings = [Reading { bytes: List.filled(4000, u8(0)) }, Reading { bytes: striped }]
  wanted = striped[..8] + List.filled(3992, u8(0))
  expect merge(readings, message => message == wanted, gap: 0) is :recovered(recovery)
    and recovery.message == wanted
    and (recovery.tries, recovery.doubt, recovery.stretches.size) == (1003, 0, 1000)

  expect merge(readings, _ => false, gap: 0) is :out_of_budget(Advice { tries: 65_536, .. })
}

test "a gap changes nothing if there's no stretch" {
  readings = each([read_as("")], [read_as("41")], [without_byte(1, read_as("4142"))])
  budget: Size = each(0, 1, 100, 256)
  expect run(readings, [], 3, budget) == run(readings, [], none, budget)
}

test "a gap can make scattered damage harder to mend" {
  // Each copy has one wrong bit in the first stretch, so all 16 splices are tried in vain.
  readings = [read_as("01000000000000"), read_as("02000100010001")]
  expect run(readings, ["00000000000000"], none).seen.size == 4
  expect run(readings, ["00000000000000"], 0).seen.size == 18
}

fn two_bursts_and_junk(weights: Weights) -> List<Reading> {
  junk = Reading { ..read_as("ffffffffffffff"), weights }
  [read_as("ffffff00000000"), read_as("00000000ffffff"), junk]
}

test "a useless copy of weight 0 doesn't lose a message that the others would recover" {
  Run { seen, summary } = run(two_bursts_and_junk(:uniform(0)), ["00000000000000"], 0)
  expect summary == "try 3, doubt 0: 0..3 overruled [1], 3..4 kept [0, 1], 4..7 kept [0]"
  expect seen == ["ffffff00000000", "00000000ffffff", "00000000000000"]
}

test "a copy of weight 0 still has its own candidate among the splices, and is a source" {
  expect run(two_bursts_and_junk(:uniform(0)), ["ffffffffffffff"], 0).summary
    == "try 5, doubt 16: 0..3 kept [0, 2], 3..4 overruled [2], 4..7 overruled [1, 2]"
}

test "a useless copy joins two bursts unless its weight between them is 0" {
  set_time_limit(120s)
  expect run(two_bursts_and_junk(:per_byte([1, 1, 1, 0, 1, 1, 1])), ["00000000000000"], 0).summary
    == "try 7, doubt 48: 0..3 overruled [1], 3..4 kept [0, 1], 4..7 overruled [0]"

  weights: Weights = each(:uniform(1), :per_byte([1, 1, 1, 1, 1, 1, 1]))
  expect merge(two_bursts_and_junk(weights), message => message == [0; 7], gap: 0)
    is :out_of_budget(_)
}

fn third_disputes_the_middle(weights: Weights) -> List<Reading> {
  [read_as("010000"), read_as("000001"), Reading { ..read_as("000100"), weights }]
}

test "a byte that isn't contested is a stretch of its own, unless the gap reaches across it" {
  readings = third_disputes_the_middle(:uniform(0))
  Run { seen, summary } = run(readings, [], 0)
  expect seen == ["010000", "000001", "000000", "010001", "000100", "010100", "010101", "000101"]
  expect summary == "exhausted after 8"
  expect run(readings, ["000000"], 1).summary == "try 4, doubt 0: 0..3 overruled []"
}

test "whether a byte is contested goes by the weights for the bit that was read both ways" {
  all_but_bit_15 = Weights.per_bit(List.filled_by(24, position => u16(position != 15)))
  expect run(third_disputes_the_middle(all_but_bit_15), ["010000"], 0).summary
    == "try 2, doubt 1: 0..1 overruled [0], 1..2 kept [0, 1], 2..3 kept [0, 2]"

  only_bit_15 = Weights.per_bit(List.filled_by(24, position => u16(position == 15)))
  expect run(third_disputes_the_middle(only_bit_15), ["010000"], 0).summary
    == "try 1, doubt 0: 0..3 kept [0]"
}

test "no stretch reaches across a contested one, however wide the gap" {
  readings = [
    read_as("00000000000000"),
    read_as("00000001000000"),
    read_as("01000100000001", weight: 0),
  ]
  expect run(readings, ["01000101000000"], 9).summary
    == "try 6, doubt 4: 0..3 overruled [2], 3..4 overruled [1], 6..7 kept [0, 1]"
}

test "disputed bytes form stretches even if none is contested" {
  expect run([read_as("000000"), read_as("ff00ff", weight: 0)], ["ff00ff"], 1).summary
    == "try 2, doubt 16: 0..3 overruled [1]"
}

test "a header's bytes are never contested" {
  readings = [read_as("01000000"), read_as("00000100"), read_as("00010001", weight: 0)]
  Run { seen, summary } = run(readings, ["00010000"], 1, header: [0])
  expect seen == ["00000000", "00000100", "00010000"]
  expect summary == "try 3, doubt 2: 1..2 overruled [2], 2..3 kept [0, 2], 3..4 kept [0, 1]"
}

test "a copy of weight 0 adds splices, which may use up the budget ahead of one with more doubt" {
  set_time_limit(120s)
  rest = "0000".repeat(40)
  trusted = [read_as("ffffff0000{rest}", weight: 2), read_as("00000000ff{rest}")]
  useless = read_as("0000000000{"0001".repeat(40)}", weight: 0)
  expect merge(trusted, message => message == [0; 85], 3, gap: 0) is :recovered(_)
  expect merge(trusted + [useless], message => message == [0; 85], gap: 0) is :out_of_budget(_)
}

type Block = [u8; 16]
type Junk = List<Block> where 1 <= it.size <= 3
type Offset = Int where 0 <= it <= 3
type Noise = u8 where it > 0
data Scratch { offset: Offset, noise: [Noise; 4] }

test "a scratch in each of two copies is mended, whatever the copies of weight 0 hold" (
  original: Block,
  scratches: [Scratch; 2],
  junk: Junk,
) {
  var readings = List<Reading>()
  for index, scratch in scratches {
    // At least two bytes lie between the scratches.
    var bytes = original
    for at, noise in scratch.noise { bytes[index * 9 + scratch.offset + at] ^= noise }
    readings.push(Reading { bytes })
  }

  for bytes in junk { readings.push(Reading { bytes, weights: :uniform(0) }) }

  // The original has no doubt, so it's enough to try each copy's version of each scratch.
  expect merge(readings, message => message == original, readings.size * readings.size, gap: 1)
    is :recovered(_)
}
