import ./reading { Reading }

fn plain(text: Str) -> Reading { Reading { bytes: text.bytes } }

fn torn(text: Str, start: Int, end: Int) -> Reading {
  Reading { bytes: text.bytes, unreadable: [Span { start, end }] }
}

// Writes each range with its margin, and a ? if it's disputed.
fn describe(rereads: [Reread]) -> Text {
  rereads
    .map(r => "{r.span.start}..{r.span.end}={r.margin}{if r.is_disputed { "?" } else { "" }}")
    .join(" ")
}

fn cut_short(readings: [Reading]) -> Text {
  panel = Panel(readings)
  describe(after_out_of_budget(panel, panel.vote().disputes))
}

fn tried_all(readings: [Reading]) -> Text { describe(after_exhausted(Panel(readings))) }

test "a search that was cut short asks for the disputed bytes, with neighbors joined" {
  expect cut_short([plain("aaaaaa"), plain("abbaaa"), plain("aaaaac")]) == "1..3=1? 5..6=1?"
}

test "a hole comes before a dispute, and that before a part that one copy read" {
  readings = [torn("aaaaaa", 4, 6), torn("aaaaaa", 3, 6), torn("acaaaa", 5, 6)]
  expect cut_short(readings) == "5..6=0? 1..2=1? 4..5=1"
}

test "a search that tried everything asks for what the fewest copies agreed on" {
  readings = [torn("aaaaaa", 4, 6), torn("aaaaaa", 3, 6), torn("acaaaa", 5, 6)]
  expect tried_all(readings) == "4..5=1 3..4=2 0..3=3"
}

test "one weak bit is enough to make its byte worth rereading" {
  var weights = List.filled(24, u16(9))
  weights[13] = 2
  expect tried_all([Reading { bytes: [1, 2, 3], weights: :per_bit(weights) }])
    == "1..2=2 0..1=9 2..3=9"
}

test "nothing is worth rereading if every message of that size was tried" {
  expect tried_all([torn("a", 0, 1)]) == ""
}
