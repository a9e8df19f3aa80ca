// Runs the package on large inputs, checks the answers and prints how long each took.

import crc
import mergecopies { Reading, Span, Weights, merge }
import random

const mebibyte = 1 << 20

fn noise(size: Size, seed: u64) -> List<u8> {
  var rng = random.new(seed)
  List.filled_by(size, _ => u8(rng.below(256)))
}

// A copy with some single bits flipped. Copies with different offsets are damaged in different
// bytes.
fn damaged(original: [u8], errors: Size, offset: Size) -> Reading {
  var bytes = copy original
  for error in 0..errors { bytes[error * (original.size / errors) + offset] ^= 4 }
  Reading { bytes }
}

fn timed(title: Str, is_right: fn() -> Bool fails mergecopies.InputError) {
  start = Clock.monotonic()
  if not is_right() { panic("wrong answer: {title}") }
  Console.print("{title}: {(Clock.monotonic() - start).ms()} ms")
}

// Whether a CRC recovers the original on the last of some tries, with so many disputed bits.
fn recovers(
  readings: [Reading],
  original: [u8],
  disputed: Size,
  tries: Size,
  gap: Size? = none,
) -> Bool {
  checksum = crc.crc32(0, original)
  merge(readings, message => crc.crc32(0, message) == checksum, tries, gap) is :recovered(recovery)
    and recovery.message == original
    and recovery.tries == tries
    and recovery.disputed.size == disputed
}

// A message of 64 MiB, and three copies that each have 1,000 wrong bits.
fn three_large_copies() -> (List<u8>, List<Reading>) {
  original = noise(64 * mebibyte, 1)
  readings = List.filled_by(3, offset => damaged(original, 1000, offset))
  (original, readings)
}

fn large_copies() {
  (original, readings) = three_large_copies()
  timed("three copies of 64 MiB, recovered", () => recovers(readings, original, 3000, tries: 1))
  timed("three copies of 64 MiB, out of budget", () => {
    merge(readings, _ => false) is :out_of_budget(advice) and advice.rereads.size == 1000
  })
}

fn long_search() {
  // Two copies tie on 20 bits. The second is right on all but the first of them, which makes the
  // original the last candidate.
  original = noise(512, 2)
  var readings = [damaged(original, 20, 0), damaged(original, 1, 0)]
  readings[0].bytes[0] = original[0]
  timed("2^20 tries on 512 bytes", () => recovers(readings, original, 20, tries: 1 << 20))
}

fn second_copy_is_intact() {
  original = noise(mebibyte, 8)
  readings = [Reading { bytes: original.map(byte => byte ^ 0x5a) }, Reading { bytes: original }]
  timed(
    "2^22 tied bits, second copy intact",
    () => recovers(readings, original, 4 * mebibyte, tries: 2),
  )
}

fn every_candidate_is_a_copy() {
  // Each value is read twice, so every bit ties, and every candidate is passed over twice.
  readings = List.filled_by(1 << 17, index => Reading { bytes: u16(index / 2).be_bytes() })
  timed("2^17 copies, 2^16 different", () => {
    merge(readings, _ => false) is :exhausted(advice) and advice.tries == 1 << 16
  })
}

fn one_copy_is_junk() {
  original = noise(mebibyte, 3)
  junk = Reading { bytes: original.map(byte => byte ^ 0x5a) }
  readings = [junk, Reading { bytes: original }, Reading { bytes: original }]
  timed("2^22 disputed bits", () => recovers(readings, original, 4 * mebibyte, tries: 1))
}

fn many_overlapping_unreadable_ranges() {
  original = noise(mebibyte, 4)
  unreadable = List.filled_by(mebibyte, start => Span { start, end: mebibyte })
  readings = [Reading { bytes: noise(mebibyte, 5), unreadable }, Reading { bytes: original }]
  timed("2^20 overlapping unreadable ranges", () => recovers(readings, original, 0, tries: 1))
}

fn many_copies() {
  original = noise(64 * 1024, 6)
  junk = Reading { bytes: original.map(byte => byte ^ 0x5a) }
  readings = [junk] + List.filled(99, Reading { bytes: original })
  timed("100 copies, 2^18 disputed bits", () => recovers(readings, original, 1 << 18, tries: 1))
}

fn many_noisy_copies() {
  // Each copy loses about half of the votes, so their own candidates are large.
  readings = List.filled_by(100, index => Reading { bytes: noise(64 * 1024, u64(100 + index)) })
  timed(
    "100 copies of noise, out of budget",
    () => merge(readings, _ => false) is :out_of_budget(_),
  )
}

fn uneven_weights() {
  // No two neighboring bytes have the same weight, so each is a range of its own to reread.
  size = 4 * mebibyte
  weights = Weights.per_byte(List.filled_by(size, at => u16(1 + at % 100)))
  readings = [Reading { bytes: noise(size, 7), weights }]
  timed("2^22 ranges to reread", () => {
    merge(readings, _ => false) is :exhausted(advice) and advice.rereads.size == size
  })
}

// A copy with every bit flipped in some bursts of one length.
fn scratched(original: [u8], starts: [Int], length: Size) -> Reading {
  var bytes = copy original
  for start in starts {
    for edit byte in bytes[start..start + length] { byte = ~byte }
  }

  Reading { bytes }
}

fn runs_out(readings: [Reading], gap: Size) -> Bool {
  merge(readings, _ => false, gap: gap) is :out_of_budget(_)
}

fn scratched_blocks() {
  timed("100 blocks with a burst in each of two copies", () => {
    List.filled_by(100, block => block).all(block => {
      original = noise(512, u64(block))
      readings = [scratched(original, [block], 4), scratched(original, [508 - 3 * block], 4)]
      recovers(readings, original, 64, tries: 3, gap: 2)
    })
  })
}

// Two copies have a burst each, and a third is a failed read.
fn mends_despite_zeros(size: Size, block: Size) -> Bool {
  original = noise(size, u64(block))
  readings = [
    scratched(original, [block], 16),
    scratched(original, [size - 16 - block], 16),
    Reading { bytes: List.filled(size, u8(0)), weights: :uniform(0) },
  ]

  // Each burst has three versions, and every other change adds doubt.
  merge(readings, message => message == original, budget: 9, gap: 2) is :recovered(_)
}

fn failed_reads() {
  timed("200 scratched blocks, with zeros at weight 0", () => {
    List.filled_by(200, block => block).all(block => mends_despite_zeros(512, block))
  })

  timed(
    "a scratched block of 1 MiB, with zeros at weight 0",
    () => mends_despite_zeros(mebibyte, 0),
  )
}

// The second copy is right in all but the first stretch, which makes the original the last splice.
fn splices_last(size: Size, stretches: Size, length: Size) -> Bool {
  original = noise(size, 9)
  starts = List.filled_by(stretches, index => index * (size / stretches))
  readings = [scratched(original, starts[1..], length), scratched(original, starts[..1], length)]
  recovers(readings, original, stretches * length * 8, tries: 1 << stretches, gap: 0)
}

fn long_searches_of_splices() {
  timed("2^20 splices of 512 bytes", () => splices_last(512, 20, 4))
  timed("2^16 splices of 64 KiB, with bursts of 2 KiB", () => splices_last(64 * 1024, 16, 2048))
}

fn large_copies_with_a_gap() {
  (_, readings) = three_large_copies()
  timed("three copies of 64 MiB, 1,000 stretches", () => runs_out(readings, 0))
  timed("three copies of 64 MiB, one stretch", () => runs_out(readings, Size.largest()))
}

fn many_changes() {
  zeros = Reading { bytes: List.filled(mebibyte, u8(0)) }
  striped = Reading { bytes: List.filled_by(mebibyte, at => u8(at % 2)) }
  timed("2^19 stretches", () => runs_out([zeros, striped], 0))

  unreadable = [Span { start: 0, end: 128 * 1024 }]
  torn = [Reading { ..zeros, unreadable }, Reading { ..striped, unreadable }]
  timed("one stretch, and a hole of 2^20 bits", () => runs_out(torn, 1))
}

fn many_versions() {
  // Nearly every copy has its own version of each stretch, and a splice has room for few of them.
  for stretches in 1..=3 {
    readings = List.filled_by(50_000, index => {
      bytes = noise(stretches * 5, u64(index))
      Reading { bytes: List.filled_by(bytes.size, at => if at % 5 == 0 { 0 } else { bytes[at] }) }
    })

    timed(
      "50,000 versions of {stretches.with_noun("stretch", "stretches")}",
      () => runs_out(readings, 0),
    )
  }

  noisy = List.filled_by(100, index => Reading { bytes: noise(64 * 1024, u64(100 + index)) })
  timed("100 copies of noise, one stretch", () => runs_out(noisy, 0))
}

fn long_headers() {
  (original, readings) = three_large_copies()

  // This would take minutes if each try copied the header or the rest.
  timed("three copies of 64 MiB, a header of nearly half, out of budget", () => {
    merge(readings, _ => false, header: original[..500 * (original.size / 1000)])
        is :out_of_budget(advice)
      and advice.rereads.size == 500
  })

  timed("three copies of 64 MiB, all header", () => {
    merge(readings, message => message == original, 1, header: original) is :recovered(recovery)
      and recovery.disputed.is_empty()
  })
}

fn packets_that_lost_their_start() {
  timed("100 packets whose copies all lost their first 3 to 6 bytes", () => {
    List.filled_by(100, packet => packet).all(packet => {
      original = noise(64, u64(packet))
      readings = List.filled_by(3, index => {
        unreadable = [Span { start: 0, end: 3 + (packet + index) % 4 }]
        Reading { ..damaged(original, 2, 8 + index), unreadable }
      })

      merge(readings, message => message == original, 1, header: original[..6]) is :recovered(_)
    })
  })
}

fn main() {
  large_copies()
  long_search()
  second_copy_is_intact()
  every_candidate_is_a_copy()
  one_copy_is_junk()
  many_overlapping_unreadable_ranges()
  many_copies()
  many_noisy_copies()
  uneven_weights()
  scratched_blocks()
  failed_reads()
  long_searches_of_splices()
  large_copies_with_a_gap()
  many_changes()
  many_versions()
  long_headers()
  packets_that_lost_their_start()
}
