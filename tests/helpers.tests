// What the tests share: ways to write a copy, and a merge that records what its check sees.

import codec
import mergecopies { Outcome, Reading, Recovery, Reread, Span, default_budget, merge }

pub fn span(start: Int, end: Int) -> Span { Span { start, end } }

pub fn from_hex(hex: Str) -> List<u8> { codec.from_hex(hex) else panic("that isn't hex") }

pub fn copy_of(bytes: [u8], weight: u16 = 1, unreadable: [Span] = []) -> Reading {
  Reading { bytes, weights: :uniform(weight), unreadable }
}

pub fn hex_copy(hex: Str, weight: u16 = 1, unreadable: [Span] = []) -> Reading {
  copy_of(from_hex(hex), weight, unreadable)
}

// A range to reread that no copy could read.
pub fn hole(start: Int, end: Int) -> Reread { Reread { ..tie(start, end), is_hole: true } }

// A range to reread that has a tied vote in each byte.
pub fn tie(start: Int, end: Int) -> Reread {
  Reread { span: span(start, end), margin: 0, is_disputed: true }
}

pub fn recovery_of(outcome: Outcome) -> Recovery {
  :recovered(recovery) = outcome else panic("nothing was recovered")
  recovery
}

// `seen` has each message that the check was given.
pub data Run { seen: List<List<u8>>, outcome: Outcome }

// The check passes the messages in `passing`, and also the try with the number `passing_try`,
// whatever its message. `passing` is in hex.
pub fn run(
  readings: [Reading],
  passing: [Str] = [],
  budget: Size = default_budget,
  gap: Size? = none,
  header: [u8] = [],
  passing_try: Int? = none,
) -> Run {
  wanted = passing.map(hex => from_hex(hex))
  var seen = List<List<u8>>()
  outcome = merge(readings, message => {
    seen.push(message)
    wanted.has(message) or seen.size == passing_try
  }, budget, gap, header)

  Run { seen, outcome }
}

pub fn Run.seen_in_hex(self) -> Text { @seen.map(message => codec.hex(message)).join(" ") }

pub fn Run.recovery(self) -> Recovery { recovery_of(@outcome) }

// The ranges to reread, for a merge that ran out of budget.
pub fn Run.rereads(self) -> List<Reread> {
  :out_of_budget(advice) = @outcome else panic("the budget didn't run out")
  advice.rereads
}

// Says how the merge ended, with a recovery's stretches or the ranges to reread.
pub fn Run.summary(self) -> Text {
  match @outcome {
    :recovered(recovery) => "try {recovery.tries}, doubt {recovery.doubt}: {stretches_in(@outcome)}"
    :out_of_budget(advice) => {
      spans = advice.rereads.map(reread => "{reread.span.start}..{reread.span.end}")
      "out of budget after {advice.tries}: {spans.join(", ")}"
    }
    :exhausted(advice) => "exhausted after {advice.tries}"
  }
}

pub fn stretches_in(outcome: Outcome) -> Text {
  recovery_of(outcome).stretches
    .map(stretch => {
      verdict = if stretch.is_overruled { "overruled" } else { "kept" }
      "{stretch.span.start}..{stretch.span.end} {verdict} {stretch.sources}"
    })
    .join(", ")
}
