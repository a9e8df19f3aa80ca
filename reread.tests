import ./tests/helpers { copy_of, span }

fn torn_copies() -> List<Reading> {
  [
    copy_of("aaaaaa", unreadable: [span(4, 6)]),
    copy_of("aaaaaa", unreadable: [span(3, 6)]),
    copy_of("acaaaa", unreadable: [span(5, 6)]),
  ]
}

// Writes each range with its margin, and a ? if it's disputed.
fn describe(rereads: [Reread]) -> Text {
  rereads
    .map(r => "{r.span.start}..{r.span.end}={r.margin}{if r.is_disputed { "?" } else { "" }}")
    .join(" ")
}

fn cut_short(readings: [Reading]) -> Text {
  panel = Panel(readings)
  describe(after_out_of_budget(panel, panel.vote().disputes))
}

fn tried_all(readings: [Reading]) -> Text { describe(after_exhausted(Panel(readings))) }

test "a search that was cut short asks for the disputed bytes, with neighbors joined" {
  expect cut_short([copy_of("aaaaaa"), copy_of("abbaaa"), copy_of("aaaaac")]) == "1..3=1? 5..6=1?"
}

test "a hole comes before a dispute, and that before a part that one copy read" {
  expect cut_short(torn_copies()) == "5..6=0? 1..2=1? 4..5=1"
}

test "a search that tried everything asks for what the fewest copies agreed on" {
  expect tried_all(torn_copies()) == "4..5=1 3..4=2 0..3=3"
}

test "one weak bit is enough to make its byte worth rereading" {
  var weights = List.filled(24, u16(9))
  weights[13] = 2
  expect tried_all([Reading { bytes: [1, 2, 3], weights: :per_bit(weights) }])
    == "1..2=2 0..1=9 2..3=9"
}

test "nothing is worth rereading if every message of that size was tried" {
  expect tried_all([copy_of("a", unreadable: [span(0, 1)])]) == ""
}
