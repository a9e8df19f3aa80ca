// Merges that are given a gap. Bytes are written in hex.

import codec
import mergecopies { Outcome, Reading, Span, merge }

fn read_as(hex: Str, weight: u16 = 1) -> Reading {
  Reading { bytes: codec.from_hex(hex) else panic("that isn't hex"), weights: :uniform(weight) }
}

fn without_byte(at: Int, reading: Reading) -> Reading {
  Reading { ..reading, unreadable: [Span { start: at, end: at + 1 }] }
}

fn stretches_in(outcome: Outcome) -> Text {
  :recovered(recovery) = outcome else panic("nothing was recovered")
  recovery.stretches
    .map(stretch => {
      verdict = if stretch.is_overruled { "overruled" } else { "kept" }
      "{stretch.span.start}..{stretch.span.end} {verdict} {stretch.sources}"
    })
    .join(", ")
}

test "the stretches are listed even if the voted message passes, but only with a gap" {
  readings = [read_as("01000007"), read_as("02000000"), read_as("00040000")]
  expect stretches_in(merge(readings, _ => true, gap: 0)) == "0..2 kept [], 3..4 kept [1, 2]"
  expect stretches_in(merge(readings, _ => true)) == ""
}

test "a copy isn't the source of a stretch that it read in part, even if it holds the right bytes" {
  readings = [without_byte(1, read_as("0000")), read_as("0000"), read_as("0101")]
  expect stretches_in(merge(readings, _ => true, gap: 0)) == "0..2 kept [1]"
}
