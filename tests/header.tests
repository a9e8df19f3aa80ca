// Merges that are given the bytes that the message begins with. Messages are written in hex.

import mergecopies {
  Advice, DisputedBit, Outcome, Reading, Recovery, Reread, Stretch, default_budget, merge,
}
import ./helpers { from_hex, hex_copy, hole, run, span, tie }

fn merge_unchecked(readings: [Reading], header: Str, budget: Size = default_budget) -> Outcome {
  merge(readings, _ => panic("the check was called"), budget, header: from_hex(header))
}

test "none of the budget goes on guessing the header" {
  readings = [hex_copy("ffffff01"), hex_copy("00000002")]
  found = run(readings, ["12345603"], header: [0x12, 0x34, 0x56])
  expect found.seen_in_hex() == "12345601 12345602 12345603"

  recovery = found.recovery()
  expect recovery.message == from_hex("12345603") and recovery.doubt == 0
  expect recovery.disputed.map(bit => (bit.position, bit.sources)) == [(30, [1]), (31, [0])]
}

test "an empty header is the same as none" {
  set_time_limit(120s)
  readings = [hex_copy("ffffff01"), hex_copy("00000002")]
  wanted = from_hex("12345603")
  without = merge(readings, message => message == wanted)
  expect without is :out_of_budget(_)
  expect merge(readings, message => message == wanted, header: []) == without
}

test "the header beats any weight, and adds no doubt" {
  readings = [hex_copy("0000", weight: 5), hex_copy("7e01")]
  last_bit = DisputedBit { position: 15, value: true, sources: [1], margin: 4, is_overruled: true }
  expect run(readings, ["7e01"], header: [0x7e]).recovery()
    == Recovery { message: [0x7e, 1], tries: 2, doubt: 4, disputed: [last_bit] }

  without = run(readings, ["7e01"]).recovery()
  expect without.tries == 128 and without.doubt == 28
}

test "the header's bytes aren't holes, even if no copy could read them" {
  readings = ["0000000010", "0000000030"].map(hex => hex_copy(hex, unreadable: [span(0, 4)]))
  expect run(readings, budget: 2, header: [0x50, 0x4b, 0x03]).outcome
    == :out_of_budget(Advice { tries: 2, rereads: [hole(3, 4), tie(4, 5)] })

  agreed = Reread { span: span(4, 5), margin: 2, is_disputed: false }
  expect run(readings, budget: 2, header: [0x50, 0x4b, 0x03, 0x04]).outcome
    == :exhausted(Advice { tries: 2, rereads: [agreed] })
}

test "the header is in no stretch" {
  readings = [hex_copy("ffffff0000"), hex_copy("00000000ff")]
  found = run(readings, ["5a00000000"], gap: 0, header: [0x5a])
  expect found.seen_in_hex() == "5affff0000 5a000000ff 5a00000000"
  expect found.recovery().stretches == [
    Stretch { span: span(1, 3), is_overruled: true, sources: [1] },
    Stretch { span: span(4, 5), is_overruled: false, sources: [0] },
  ]
}

test "a header, a hole and a gap work together" {
  unreadable = [span(2, 3)]
  readings = [
    hex_copy("7e03000000", weight: 2, unreadable: unreadable),
    hex_copy("0000000001", unreadable: unreadable),
  ]

  expect run(readings, ["7e00000000"], gap: 9, header: [0x7e]).summary()
    == "try 513, doubt 2: 1..2 overruled [1], 4..5 kept [0]"

  expect run(readings, ["7e00000000"], budget: 512, gap: 9, header: [0x7e]).rereads() == [
    hole(2, 3),
    Reread { span: span(1, 2), margin: 1, is_disputed: true },
    Reread { span: span(4, 5), margin: 1, is_disputed: true },
  ]
}

test "a disagreement in the header doesn't make other bytes worth rereading" {
  readings = [
    hex_copy("000000", weight: 3, unreadable: [span(1, 3)]),
    hex_copy("800000"),
    hex_copy("000100", unreadable: [span(2, 3)]),
  ]

  expect run(readings, budget: 1).summary() == "out of budget after 1: 1..2, 2..3, 0..1"
  expect run(readings, budget: 1, header: [0x00]).summary() == "out of budget after 1: 1..2"
}

test "a header that's as long as the copies is the only candidate" {
  readings = [hex_copy("0f"), hex_copy("f0")]
  expect run(readings, ["3c"], header: [0x3c]).recovery()
    == Recovery { message: [0x3c], tries: 1, doubt: 0, disputed: [] }

  expect run(readings, header: [0x3c]).outcome == :exhausted(Advice { tries: 1, rereads: [] })
  expect run(readings, budget: 0, header: [0x3c]).outcome
    == :out_of_budget(Advice { tries: 0, rereads: [] })
}

test "a longer header is refused before the check is called" {
  readings = [hex_copy("0f"), hex_copy("f0")]
  expect merge_unchecked(readings, "3c00", each(0, 9)) fails :header_too_long(2, 1)
  expect merge_unchecked([hex_copy("")], "3c") fails :header_too_long(1, 0)
}

test "copies that don't fit are reported first, and then a header that's too long" {
  header = each("ff", "ffffff")
  expect merge_unchecked([], header) fails :no_readings
  expect merge_unchecked([hex_copy("00"), hex_copy("0000")], header) fails :wrong_size(1, 2, 1)
  expect merge_unchecked([hex_copy("00", unreadable: [span(1, 0)])], header) fails :bad_span(0, _)
  expect merge_unchecked([hex_copy("00")], "ffffff") fails :header_too_long(3, 1)
}

test "a header that would change an agreed bit is refused, and its first such byte is named" {
  readings = [hex_copy("0f810000"), hex_copy("f0800000")]
  header = each("3c01", "3c83", "3c83ff")
  expect merge_unchecked(readings, header, each(0, 9)) fails :header_changes_agreed_bit(1)

  // A bit is agreed even if just one copy could read it, whatever that copy's weight.
  lone = [hex_copy("7e", unreadable: [span(0, 1)]), hex_copy("7f", weight: each(0, 1))]
  expect merge_unchecked(lone, "7e") fails :header_changes_agreed_bit(0)
}

test "a header replaces bytes that every copy has wrong, once they're marked unreadable" {
  readings = ["0001", "0003"].map(hex => hex_copy(hex, unreadable: [span(0, 1)]))
  expect run(readings, header: [0x7e]).seen_in_hex() == "7e01 7e03"
}

test "each of two even copies is tried with the header, and not as it stands" {
  found = run([hex_copy("7e0000"), hex_copy("00ffff")], ["00ffff"], budget: 2, header: [0x7e])
  expect found.seen_in_hex() == "7e0000 7effff" and found.outcome is :out_of_budget(_)
}
