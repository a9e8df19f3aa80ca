import ./reading { Reading }

// In the picture, x is a disputed byte, ? is a hole and a dot is agreed.
fn stretches_of(picture: Str, gap: Size?) -> Text {
  unreadable = List
    .filled_by(picture.size, at => Span { start: at, end: at + 1 })
    .filter(span => picture[span.start] == '?')
  readings =
    [picture, ".".repeat(picture.size)].map(text => Reading { bytes: text.bytes, unreadable })
  find_stretches(Panel(readings), gap).map(span => "{span.start}..{span.end}").join(" ")
}

test "disputed bytes are joined if no more than the gap lies between them" {
  expect stretches_of("xx.x..x.", 0) == "0..2 3..4 6..7"
  expect stretches_of("xx.x..x.", 1) == "0..4 6..7"
  expect stretches_of("xx.x..x.", each(2, 1 << 56)) == "0..7"
}

test "a hole is in no stretch, and nothing is joined across one" {
  expect stretches_of("?x?x.x.?.x?", 9) == "1..2 3..6 9..10"
}

test "there are no stretches without a gap, or without a disagreement" {
  expect stretches_of("xx.x", none) == ""
  expect stretches_of(each("", "..", "??"), 1) == ""
}
