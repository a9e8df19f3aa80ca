import sim
import tasks
import ./tests/helpers { span }

test "readings must be of one size" {
  expect validate([]) fails :no_readings
  expect validate([Reading { bytes: [] }]) == 0
  expect validate([Reading { bytes: [1, 2] }, Reading { bytes: [3, 4] }]) == 2
  expect validate([Reading { bytes: [1, 2] }, Reading { bytes: [3] }]) fails :wrong_size(1, 1, 2)
}

test "there must be a weight for each byte or bit" {
  expect validate([Reading { bytes: [1, 2], weights: :per_byte([5, 6]) }]) == 2
  expect validate([Reading { bytes: [1], weights: :per_bit(List.filled(8, u16(1))) }]) == 1
  expect validate([Reading { bytes: [1, 2], weights: :per_byte([5]) }]) fails :wrong_weight_count(
    0,
    1,
    2,
  )
  expect validate([Reading { bytes: [1], weights: :per_bit([5]) }]) fails :wrong_weight_count(
    0,
    1,
    8,
  )
}

test "an unreadable range must lie inside its reading" {
  expect validate([Reading { bytes: [1, 2], unreadable: [span(0, 2), span(2, 2)] }]) == 2
  bad = each(span(-1, 1), span(1, 0), span(0, 3), span(0, Int.max_value()))
  expect validate([Reading { bytes: [1, 2], unreadable: [bad] }]) fails :bad_span(0, _)
}

test "an error names the first reading that's at fault" {
  good = Reading { bytes: [1, 2] }
  short = Reading { bytes: [1] }
  torn = Reading { ..good, unreadable: [span(0, 1), span(1, 3)] }
  by_byte = Reading { ..good, weights: :per_byte([1, 1, 1]) }
  by_bit = Reading { ..good, weights: :per_bit([1, 1]) }
  expect validate([good, good, short, torn]) fails :wrong_size(2, 1, 2)
  expect validate([good, good, torn, short]) fails :bad_span(2, Span { start: 1, end: 3 })
  expect validate([good, by_byte, by_bit]) fails :wrong_weight_count(1, 3, 2)
  expect validate([good, good, by_bit, by_byte]) fails :wrong_weight_count(2, 2, 16)
}

fn message_of(error: InputError) -> Text { "{error}" }

test message_of {
  :no_readings                 => "there are no readings to merge"
  :wrong_size(2, 1, 4)         => "reading 2 has 1 byte, but the first has 4"
  :wrong_weight_count(0, 3, 8) => "reading 0 has 3 weights, but needs 8"
  :bad_span(1, span(5, 2))     => "5..2 isn't a range of the bytes of reading 1"
}

test "an error says what's wrong with a header" {
  expect message_of(:header_too_long(2, 1)) == "the header has 2 bytes, but each reading has 1"
  expect message_of(:header_changes_agreed_bit(3))
    == "byte 3 of the header would change a bit on which all the readable copies agree"
}

test "by default, a copy has weight 1 and is readable throughout" {
  expect Reading { bytes: [8] } == Reading { bytes: [8], weights: :uniform(1), unreadable: [] }
}

test "a bit takes the weight of its copy, of its byte or of its own" {
  expect Reading { bytes: [0, 0], weights: :uniform(7) }.weight_at(15) == 7
  by_byte = Reading { bytes: [0, 0], weights: :per_byte([3, 4]) }
  expect by_byte.weight_at(7) == 3 and by_byte.weight_at(8) == 4
  expect Reading { bytes: [0], weights: :per_bit([0, 1, 2, 3, 4, 5, 6, 7]) }.weight_at(5) == 5
}

type Edge = Int where 0 <= it <= 12

test "unreadable ranges may overlap and be in any order" (edges: List<(Edge, Edge)>) {
  unreadable = edges.map(((a, b)) => span(min(a, b), max(a, b)))
  is_readable = Reading { bytes: List.filled(12, u8(0)), unreadable }.readable_bytes()
  expect is_readable == List.filled_by(12, at => not unreadable.any(s => s.start <= at < s.end))
}

test "a partial reading is readable in just the ranges that were read" (edges: List<(Edge, Edge)>) {
  spans = edges.map(((a, b)) => span(min(a, b), max(a, b)))
  reading = Reading.partial(List.filled(12, u8(0)), spans)
  expect validate([reading]) == 12
  expect reading.readable_bytes() == List.filled_by(12, at => spans.any(s => s.start <= at < s.end))
}

test "a partial reading keeps its bytes and its weights, which are 1 by default" {
  weights = each(Weights.uniform(7), Weights.per_byte([3, 4]))
  expect Reading.partial([8, 9], [span(0, 1)], weights)
    == Reading { bytes: [8, 9], weights, unreadable: [span(1, 2)] }

  expect Reading.partial([8, 9], [span(0, 2)]) == Reading { bytes: [8, 9], weights: :uniform(1) }
}

test "a partial reading panics at a range that isn't inside its bytes" {
  sim.allow_panics(1)
  bad = each(span(-1, 1), span(1, 0), span(0, 3), span(3, 3))
  expect tasks.isolated(() => Reading.partial([8, 9], [span(0, 1), bad])) fails tasks.StopReport(_)
}
