import ./reading { Reading }

// In the picture, x is a contested byte, o is disputed only by a copy of weight 0, ? is a hole and
// a dot is agreed.
fn stretches_of(picture: Str, gap: Size?) -> Text {
  unreadable = List
    .filled_by(picture.size, at => Span { start: at, end: at + 1 })
    .filter(span => picture[span.start] == '?')
  readings = [
    Reading { bytes: picture.replace("o", ".").bytes, unreadable },
    Reading { bytes: ".".repeat(picture.size).bytes, unreadable },
    Reading { bytes: picture.bytes, weights: :uniform(0), unreadable },
  ]

  find_stretches(Panel(readings), gap).map(span => "{span.start}..{span.end}").join(" ")
}

test "disputed bytes are joined if no more than the gap lies between them" {
  expect stretches_of("xx.x..x.", 0) == "0..2 3..4 6..7"
  expect stretches_of("xx.x..x.", 1) == "0..4 6..7"
  expect stretches_of("xx.x..x.", each(2, 1 << 56)) == "0..7"
}

test "a hole is in no stretch, and nothing is joined across one" {
  expect stretches_of("?x?x.x.?.x?", 9) == "1..2 3..6 9..10"
}

test "there are no stretches without a gap, or without a disagreement" {
  expect stretches_of("xx.x", none) == ""
  expect stretches_of(each("", "..", "??"), 1) == ""
}

test "only contested bytes join or lengthen a contested stretch" {
  expect stretches_of("oxoxo", 0) == "0..1 1..2 2..3 3..4 4..5"
  expect stretches_of("oxooxo", 1) == "0..1 1..2 2..4 4..5 5..6"
  expect stretches_of("oxo.oxo", each(3, 1 << 56)) == "0..1 1..6 6..7"
}

test "the bytes that are left out are joined too, but not across a hole or a contested stretch" {
  expect stretches_of("oo.o..o.", 1) == "0..4 6..7"
  expect stretches_of("o.o.x.o.o", 9) == "0..3 4..5 6..9"
  expect stretches_of("xo?ox", 9) == "0..1 1..2 3..4 4..5"
}
