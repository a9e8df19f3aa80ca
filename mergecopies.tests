import codec
import crc
import ./tests/helpers { copy_of, hole, recovery_of, run, span, tie }

fn is_hello(message: [u8]) -> Bool { crc.crc32(0, message) == 0x3610_a686 }
fn sum_of(message: [u8]) -> Int { message.sum(byte => Int(byte)) }

test "three bad copies give a good one by the vote alone" {
  readings = [copy_of("jello"), copy_of("hallo"), copy_of("hellO")]
  recovery = recovery_of(merge(readings, is_hello))
  expect recovery.message == "hello".bytes and recovery.tries == 1 and recovery.doubt == 0
}

test "a majority that's wrong is overruled" {
  readings = [copy_of("jello"), copy_of("hallo"), copy_of("hallo")]
  recovery = recovery_of(merge(readings, is_hello))
  expect recovery.message == "hello".bytes and recovery.tries == 3 and recovery.doubt == 1
}

test "the README's first example overrules one vote, on its third try" {
  readings = [
    copy_of("jello"),
    copy_of("hallo", weight: 2),
    copy_of("hal??", unreadable: [span(3, 5)]),
  ]

  merged = run(readings, [codec.hex("hello")], budget: 1000)
  expect merged.seen.map(message => message.utf8_lossy()) == ["hallo", "jallo", "hello"]
  expect merged.recovery().doubt == 2
}

test "a byte that no copy could read is guessed" {
  torn = Reading { bytes: "he?lo".bytes, unreadable: [span(2, 3)] }
  expect recovery_of(merge([torn], is_hello)).message == "hello".bytes
}

test "a block that no copy could read is first guessed to be zeros" {
  lost = Reading { bytes: "???".bytes, unreadable: [span(0, 3)] }
  recovery = recovery_of(merge([lost], block => sum_of(block[..2]) == block[2]))
  expect recovery.message == [0, 0, 0] and recovery.tries == 1
  expect recovery.disputed.all(bit => bit.sources.is_empty())
}

test "a bit that's wrong in every copy is left alone" {
  expect merge([copy_of("jello"), copy_of("jallo")], is_hello)
    is :exhausted(Advice { tries: 2, .. })
}

test "a sum passes a message whose wrong bits cancel out, where a CRC doesn't" {
  readings = [copy_of("hdllO"), copy_of("iello")]
  by_sum = recovery_of(merge(readings, message => sum_of(message) == sum_of("hello")))
  expect by_sum.message == "idllo".bytes
  expect recovery_of(merge(readings, is_hello)).message == "hello".bytes
}

test "running out of budget is told apart from running out of candidates" {
  readings = [copy_of("a"), copy_of("b")]  // They differ in two bits, so there are four candidates.
  expect merge(readings, _ => false, 0) is :out_of_budget(Advice { tries: 0, .. })
  expect merge(readings, _ => false, 3) is :out_of_budget(Advice { tries: 3, .. })
  expect merge(readings, _ => false, each(4, 5)) is :exhausted(Advice { tries: 4, .. })
}

test "the default budget is 65,536 tries, which is just enough for 16 disputed bits" {
  set_time_limit(120s)
  zeros = Reading { bytes: [0, 0, 0] }
  sixteen = [zeros, Reading { bytes: [0xff, 0xff, 0] }]
  expect merge(sixteen, _ => false) is :exhausted(Advice { tries: 65_536, .. })

  seventeen = [zeros, Reading { bytes: [0xff, 0xff, 1] }]
  expect merge(seventeen, _ => false) is :out_of_budget(Advice { tries: 65_536, .. })
}

test "an intact copy is found whether it's listed first or second" {
  good = Reading { bytes: [0xff, 0xff, 0xff] }
  bad = Reading { bytes: [0, 0, 0] }
  expect recovery_of(merge([good, bad], message => message == good.bytes)).tries == 1

  disputed = List.filled_by(24, position => {
    DisputedBit { position, value: true, sources: [1], margin: 0, is_overruled: true }
  })

  expect merge([bad, good], message => message == good.bytes, each(2, default_budget))
    == :recovered(Recovery { message: good.bytes, tries: 2, doubt: 0, disputed })
}

test "a copy's own candidate has the vote's bits where it's unreadable" {
  readings = [
    Reading { bytes: [0, 0, 0, 0x41] },
    Reading { bytes: [0xff, 0xff, 0xff, 0x99], unreadable: [span(3, 4)] },
  ]

  recovery = recovery_of(merge(readings, message => message == [0xff, 0xff, 0xff, 0x41]))
  expect recovery.tries == 2 and recovery.doubt == 0
}

test "passing over a copy that has been tried uses none of the budget" {
  readings = [copy_of([0]), copy_of([3])]
  whole = run(readings, budget: 4)
  expect whole.seen_in_hex() == "00 03 02 01" and whole.summary() == "exhausted after 4"

  short = run(readings, budget: 3)
  expect short.seen_in_hex() == "00 03 02" and short.summary() == "out of budget after 3: 0..1"
}

test "equal copies are tried once, and no copy goes ahead of a less doubtful candidate" {
  refused = run([copy_of([0x80]), copy_of([3]), copy_of([3]), copy_of([0x40])])
  expect refused.seen_in_hex() == "00 03 02 01 80 40 82 42 81 41 83 43 c0 c2 c1 c3"
  expect refused.summary() == "exhausted after 16"
}

test "copies that are outvoted go first among their equals, in the order given" {
  readings = [copy_of([0], weight: 3), copy_of([3]), copy_of([0x0c])]
  refused = run(readings)
  expect refused.seen_in_hex() == "00 08 04 02 01 03 0c 0a 09 06 05 0e 0d 0b 07 0f"
  expect refused.summary() == "exhausted after 16"

  recovery = recovery_of(merge(readings, message => message == [0x0c]))
  expect recovery.tries == 7 and recovery.doubt == 6
}

test "margins go beyond the largest weight" {
  readings = [copy_of([0], weight: 65_535), copy_of([0], weight: 65_535), copy_of([3])]
  merged = run(readings, ["03"])
  expect merged.seen_in_hex() == "00 02 01 03"

  recovery = merged.recovery()
  expect recovery.disputed.map(bit => (bit.position, bit.margin)) == [(6, 131_069), (7, 131_069)]
  expect recovery.doubt == 262_138

  with_gap = run(readings, ["03"], gap: 0).recovery()
  expect with_gap.tries == 2 and with_gap.doubt == 262_138
}

test "a copy of weight 0 has its own candidate too" {
  refused = run([copy_of([0]), copy_of([7]), copy_of([3], weight: 0)], budget: 4)
  expect refused.seen_in_hex() == "00 07 03 04"
  expect refused.summary() == "out of budget after 4: 0..1"
}

test "an intact copy that's outvoted may lie beyond the budget" {
  set_time_limit(120s)
  bad = copy_of("\0\0\0\0\0")
  expect merge([copy_of("hello"), bad, bad], is_hello) is :out_of_budget(_)
}

test "every guess at a hole comes before a vote with a margin is overruled" {
  set_time_limit(120s)
  readings = [
    Reading { bytes: [1, 0, 0], weights: :uniform(2), unreadable: [span(1, 3)] },
    Reading { bytes: [0, 0, 0], unreadable: [span(1, 3)] },
  ]

  expect recovery_of(merge(readings, message => message == [0, 0, 0], 100_000)).tries == 65_537
}

test "weight 0 doesn't put a bit in doubt, but marking its byte unreadable does" {
  unsure = Reading { bytes: [1], weights: :per_bit([1, 1, 1, 1, 1, 1, 1, 0]) }
  expect merge([unsure], message => message == [0]) is :exhausted(Advice { tries: 1, .. })

  unread = Reading { ..unsure, unreadable: [span(0, 1)] }
  expect merge([unread], message => message == [0]) is :recovered(_)
}

test "the last try in the budget can succeed" {
  expect recovery_of(merge([copy_of([0]), copy_of([3])], message => message == [1], 4)).tries == 4
}

test "an empty message has to pass the check too" {
  expect recovery_of(merge([copy_of("")], _ => true)).message.is_empty()
  expect merge([copy_of("")], _ => false) is :exhausted(Advice { tries: 1, .. })
}

test "copies that don't fit together are refused before the check is called" {
  var calls = 0
  readings = [copy_of("ab"), copy_of("abc")]
  expect merge(readings, _ => {
    calls += 1
    true
  }) fails :wrong_size(1, 3, 2)

  expect calls == 0
}

data Canceled {}

test "a check that fails stops the search" {
  var calls = 0
  expect merge([copy_of("a"), copy_of("z")], _ => {
    calls += 1
    if calls == 2 { fail Canceled {} }
    false
  }) fails Canceled {}

  expect calls == 2
}

test "each disputed bit names the copies that it came from" {
  trusted = Reading { bytes: "hallo".bytes, weights: :uniform(2) }
  readings = [copy_of("jello"), trusted, copy_of("hallo")]
  recovery = recovery_of(merge(readings, is_hello))
  expect recovery.disputed == [
    DisputedBit { position: 6, value: false, sources: [1, 2], margin: 2, is_overruled: false },
    DisputedBit { position: 13, value: true, sources: [0], margin: 2, is_overruled: true },
  ]
}

test "a copy isn't the source of a bit that it couldn't read, even if it holds the right value" {
  torn = Reading { bytes: "hello".bytes, unreadable: [span(1, 2)] }
  recovery = recovery_of(merge([torn, copy_of("hallo"), copy_of("hello")], is_hello))
  expect recovery.disputed.map(bit => (bit.position, bit.sources)) == [(13, [2])]

  guessed = recovery_of(merge([torn], is_hello)).disputed
  expect guessed.size == 8 and guessed.all(bit => bit.sources.is_empty())
}

test "what to reread depends on why the search ended" {
  readings = [copy_of("jello"), copy_of("jallo")]
  disputed = Reread { span: span(1, 2), margin: 0, is_disputed: true }
  expect merge(readings, is_hello, 1) == :out_of_budget(Advice { tries: 1, rereads: [disputed] })

  agreed = Reread { span: span(0, 5), margin: 2, is_disputed: false }
  expect merge(readings, is_hello) == :exhausted(Advice { tries: 2, rereads: [agreed] })
}

test "holes are more urgent to reread than a tie, and are in order of position" {
  unreadable = [span(4, 5), span(3, 4), span(1, 2)]
  readings = ["jello", "hello"].map(text => Reading { bytes: text.bytes, unreadable })
  expect run(readings, budget: each(0, 10)).rereads() == [hole(1, 2), hole(3, 5), tie(0, 1)]
}

test "a hole isn't joined to a tie beside it" {
  unreadable = [span(3, 5)]
  readings = [
    Reading { bytes: [1, 0, 1, 0, 0, 0], unreadable },
    Reading { bytes: [0, 0, 0, 0, 0, 0], unreadable },
  ]

  expect run(readings, budget: 1).rereads() == [hole(3, 5), tie(0, 1), tie(2, 3)]
}

test "a byte that only a copy of weight 0 could read isn't a hole" {
  readings = [Reading { bytes: [0x41, 0x42], weights: :uniform(0), unreadable: [span(1, 2)] }]
  weightless = Reread { span: span(0, 1), margin: 0, is_disputed: false, is_hole: false }
  expect run(readings, budget: 1).rereads() == [hole(1, 2), weightless]
  expect merge(readings, _ => false, 256)
    == :exhausted(Advice { tries: 256, rereads: [weightless] })
}

test "every range to reread is listed, however many there are" {
  // The copies differ in every other byte, so no two ranges can be joined.
  size = 3000
  readings = [
    Reading { bytes: List.filled(size, u8(0)) },
    Reading { bytes: List.filled_by(size, at => u8(at % 2)) },
  ]

  :out_of_budget(early) = merge(readings, _ => false, 1) else panic("no candidate was left")
  expect early.rereads == List.filled_by(size / 2, i => {
    Reread { span: span(2 * i + 1, 2 * i + 2), margin: 0, is_disputed: true }
  })

  // Each byte is trusted less than the one before it.
  fading = Reading { ..readings[0], weights: :per_byte(List.filled_by(size, at => u16(size - at))) }
  :exhausted(late) = merge([fading], _ => false) else panic("a candidate was left")
  expect late.rereads == List.filled_by(size, i => {
    Reread { span: span(size - i - 1, size - i), margin: i + 1, is_disputed: false }
  })
}
