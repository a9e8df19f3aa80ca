// Merges that are given the bytes that the message begins with. Messages are written in hex.

import codec
import mergecopies {
  Advice, DisputedBit, Outcome, Reading, Recovery, Reread, Span, Stretch, default_budget, merge,
}

fn bytes_of(hex: Str) -> List<u8> { codec.from_hex(hex) else panic("that isn't hex") }
fn span(start: Int, end: Int) -> Span { Span { start, end } }

fn read(hex: Str, weight: u16 = 1, unreadable: [Span] = []) -> Reading {
  Reading { bytes: bytes_of(hex), weights: :uniform(weight), unreadable }
}

// `seen` has each message that the check was given.
data Run { seen: List<Text>, outcome: Outcome }

fn run(
  readings: [Reading],
  header: Str,
  passing: Str? = none,
  budget: Size = default_budget,
  gap: Size? = none,
) -> Run {
  var seen = List<Text>()
  outcome = merge(readings, message => {
    hex = codec.hex(message)
    seen.push(hex)
    passing is some(wanted) and hex == wanted
  }, budget, gap, bytes_of(header))

  Run { seen, outcome }
}

fn Run.recovery(self) -> Recovery {
  :recovered(recovery) = @outcome else panic("nothing was recovered")
  recovery
}

fn Run.urgent_spans(self) -> List<Span> {
  :out_of_budget(advice) = @outcome else panic("the budget didn't run out")
  advice.rereads.map(reread => reread.span)
}

fn merge_unchecked(readings: [Reading], header: Str, budget: Size = default_budget) -> Outcome {
  merge(readings, _ => panic("the check was called"), budget, header: bytes_of(header))
}

test "none of the budget goes on guessing the header" {
  found = run([read("ffffff01"), read("00000002")], header: "123456", passing: "12345603")
  expect found.seen == ["12345601", "12345602", "12345603"]

  recovery = found.recovery()
  expect recovery.message == bytes_of("12345603") and recovery.doubt == 0
  expect recovery.disputed.map(bit => (bit.position, bit.sources)) == [(30, [1]), (31, [0])]
}

test "an empty header is the same as none" {
  set_time_limit(120s)
  readings = [read("ffffff01"), read("00000002")]
  wanted = bytes_of("12345603")
  without = merge(readings, message => message == wanted)
  expect without is :out_of_budget(_)
  expect merge(readings, message => message == wanted, header: []) == without
}

test "the header beats any weight, and adds no doubt" {
  readings = [read("0000", weight: 5), read("7e01")]
  last_bit = DisputedBit { position: 15, value: true, sources: [1], margin: 4, is_overruled: true }
  expect run(readings, header: "7e", passing: "7e01").recovery()
    == Recovery { message: [0x7e, 1], tries: 2, doubt: 4, disputed: [last_bit] }

  without = run(readings, header: "", passing: "7e01").recovery()
  expect without.tries == 128 and without.doubt == 28
}

test "the header's bytes aren't holes, even if no copy could read them" {
  readings = ["0000000010", "0000000030"].map(hex => read(hex, unreadable: [span(0, 4)]))
  hole = Reread { span: span(3, 4), margin: 0, is_disputed: true, is_hole: true }
  tie = Reread { span: span(4, 5), margin: 0, is_disputed: true }
  expect run(readings, header: "504b03", budget: 2).outcome
    == :out_of_budget(Advice { tries: 2, rereads: [hole, tie] })

  agreed = Reread { span: span(4, 5), margin: 2, is_disputed: false }
  expect run(readings, header: "504b0304", budget: 2).outcome
    == :exhausted(Advice { tries: 2, rereads: [agreed] })
}

test "the header is in no stretch" {
  readings = [read("ffffff0000"), read("00000000ff")]
  found = run(readings, header: "5a", passing: "5a00000000", gap: 0)
  expect found.seen == ["5affff0000", "5a000000ff", "5a00000000"]
  expect found.recovery().stretches == [
    Stretch { span: span(1, 3), is_overruled: true, sources: [1] },
    Stretch { span: span(4, 5), is_overruled: false, sources: [0] },
  ]
}

test "a disagreement in the header doesn't make other bytes worth rereading" {
  readings = [
    read("000000", weight: 3, unreadable: [span(1, 3)]),
    read("800000"),
    read("000100", unreadable: [span(2, 3)]),
  ]

  expect run(readings, header: "", budget: 1).urgent_spans() == [span(1, 2), span(2, 3), span(0, 1)]
  expect run(readings, header: "00", budget: 1).urgent_spans() == [span(1, 2)]
}

test "a header that's as long as the copies is the only candidate" {
  readings = [read("0f"), read("f0")]
  expect run(readings, header: "3c", passing: "3c").recovery()
    == Recovery { message: [0x3c], tries: 1, doubt: 0, disputed: [] }

  expect run(readings, header: "3c").outcome == :exhausted(Advice { tries: 1, rereads: [] })
  expect run(readings, header: "3c", budget: 0).outcome
    == :out_of_budget(Advice { tries: 0, rereads: [] })
}

test "a longer header is refused before the check is called" {
  expect merge_unchecked([read("0f"), read("f0")], "3c00", each(0, 9)) fails :header_too_long(2, 1)
  expect merge_unchecked([read("")], "3c") fails :header_too_long(1, 0)
}

test "copies that don't fit are reported first, and then a header that's too long" {
  header = each("ff", "ffffff")
  expect merge_unchecked([], header) fails :no_readings
  expect merge_unchecked([read("00"), read("0000")], header) fails :wrong_size(1, 2, 1)
  expect merge_unchecked([read("00", unreadable: [span(1, 0)])], header) fails :bad_span(0, _)
  expect merge_unchecked([read("00")], "ffffff") fails :header_too_long(3, 1)
}

test "a header that would change an agreed bit is refused, and its first such byte is named" {
  readings = [read("0f810000"), read("f0800000")]
  header = each("3c01", "3c83", "3c83ff")
  expect merge_unchecked(readings, header, each(0, 9)) fails :header_changes_agreed_bit(1)

  // A bit is agreed even if just one copy could read it, whatever that copy's weight.
  lone = [read("7e", unreadable: [span(0, 1)]), read("7f", weight: each(0, 1))]
  expect merge_unchecked(lone, "7e") fails :header_changes_agreed_bit(0)
}

test "a header replaces bytes that every copy has wrong, once they're marked unreadable" {
  readings = ["0001", "0003"].map(hex => read(hex, unreadable: [span(0, 1)]))
  expect run(readings, header: "7e").seen == ["7e01", "7e03"]
}

test "each of two even copies is tried with the header, and not as it stands" {
  found = run([read("7e0000"), read("00ffff")], header: "7e", passing: "00ffff", budget: 2)
  expect found.seen == ["7e0000", "7effff"] and found.outcome is :out_of_budget(_)
}
