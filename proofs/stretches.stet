// Why one pass over the bytes finds just the stretches.

part of stretches

// Whether a range is a stretch, except that it may go on further.
spec fn begins_stretch(span: Span, readings: [Reading], gap: Size, size: Int) -> Bool {
  has_conflict(readings, span.start)
    and has_conflict(readings, span.end - 1)
    and not is_joined(readings, gap, size, span.start)
    and every at in span.start + 1..span.end { is_joined(readings, gap, size, at) }
}

spec fn begin_stretches(spans: [Span], readings: [Reading], gap: Size, size: Int) -> Bool {
  every span in spans { begins_stretch(span, readings, gap, size) }
}

spec fn end_of(spans: [Span]) -> Int {
  if spans.size == 0 { 0 } else { spans[spans.size - 1].end }
}

// The settled spans end at the last contested byte before `at`. The others are right too, unless a
// contested byte further on will take them in.
spec fn is_done_up_to(
  spans: [Span],
  settled: Int,
  readings: [Reading],
  gap: Size,
  size: Int,
  at: Int,
) -> Bool {
  opaque

  claim if result { 0 <= settled <= spans.size }

  0 <= settled <= spans.size
    and are_apart(spans, at)
    and covers_conflicts(spans, readings, at)
    and (settled == 0 or is_contested(readings, end_of(spans[..settled]) - 1))
    and (every later in end_of(spans[..settled])..at { not is_contested(readings, later) })
    and begin_stretches(spans[..settled], readings, gap, size)
    and (is_bridged(readings, gap, size, at) or begin_stretches(spans, readings, gap, size))
}

spec fn reach_after(spans: [Span], readings: [Reading], gap: Size, at: Int) -> Int {
  last = spans.last() else return 0
  has_hole = any between in last.end..at { is_hole(readings, between) }
  if has_hole { 0 } else { last.end + gap + 1 }
}

spec fn with_byte(spans: [Span], at: Size, joins_last: Bool) -> [Span] {
  opaque

  if joins_last and spans.last() is some(last) {
    spans.with_item_at(spans.size - 1, Span { start: last.start, end: at + 1 })
  } else {
    spans + [Span { start: at, end: at + 1 }]
  }
}

pub proof fn contested_bytes_have_conflicts(readings: [Reading], size: Int) {
  claim every at in 0..size {
    if is_contested(readings, at) { has_conflict(readings, at) }
  }
}

proof fn byte_is_added(spans: [Span], at: Size, joins_last: Bool) {
  require are_apart(spans, at) and if joins_last { spans.size > 0 }

  spec after = with_byte(spans, at, joins_last)
  claim are_apart(after, at + 1) and end_of(after) == at + 1
  claim after.size == if joins_last { spans.size } else { spans.size + 1 }
  claim every index in 0..after.size - 1 { after[index] == spans[index] }
  claim every other in 0..=at {
    if is_inside(other, spans) or other == at or (joins_last and other >= end_of(spans)) {
      is_inside(other, after)
    }
  }
}

proof fn stretches_still_begin(
  spans: [Span],
  readings: [Reading],
  gap: Size,
  size: Int,
  at: Size,
  joins_last: Bool,
) {
  require are_apart(spans, at) and begin_stretches(spans, readings, gap, size)
  require has_conflict(readings, at) and joins_last == is_joined(readings, gap, size, at)
  require if joins_last {
    spans.size > 0
      and every between in end_of(spans)..=at { is_joined(readings, gap, size, between) }
  }

  claim begin_stretches(with_byte(spans, at, joins_last), readings, gap, size)
}

// `end` is just past the contested byte before `at`, or is 0 if there's none.
proof fn contested_byte_joins(readings: [Reading], gap: Size, size: Int, end: Int, at: Int) {
  require 0 <= end <= at < size and is_contested(readings, at)
  require end == 0 or is_contested(readings, end - 1)
  require every between in end..at { not is_contested(readings, between) }
  claim if end > 0 and are_near(readings, gap, end - 1, at) {
    every between in end..=at { is_joined(readings, gap, size, between) }
  } else {
    not is_bridged(readings, gap, size, at) and not is_joined(readings, gap, size, at)
  }
}

// `end` is just past the conflict before `at`, or is 0 if there's none.
proof fn left_out_byte_joins(readings: [Reading], gap: Size, size: Int, end: Int, at: Int) {
  require 0 <= end <= at < size and is_left_out(readings, gap, size, at)
  require end == 0 or has_conflict(readings, end - 1)
  require every between in end..at { not has_conflict(readings, between) }
  claim if end > 0
      and not is_contested(readings, end - 1)
      and are_near(readings, gap, end - 1, at) {
    every between in end..=at { is_joined(readings, gap, size, between) }
  } else {
    not is_joined(readings, gap, size, at)
  }

  contested_bytes_have_conflicts(readings, size)
  if end > 0 and not is_contested(readings, end - 1) and are_near(readings, gap, end - 1, at) {
    prove not is_bridged(readings, gap, size, end - 1)
    prove are_linked(readings, gap, size, end - 1, at)
  }
}

proof fn contested_byte_is_taken(
  spans: [Span],
  settled: Int,
  readings: [Reading],
  gap: Size,
  size: Int,
  at: Size,
) {
  require at < size
    and is_done_up_to(spans, settled, readings, gap, size, at)
    and is_contested(readings, at)

  spec kept = spans[..settled]
  spec joins_last = at < reach_after(kept, readings, gap, at)
  spec before = if joins_last { kept } else { spans }
  spec after = with_byte(before, at, joins_last)
  claim is_done_up_to(after, after.size, readings, gap, size, at + 1)

  contested_bytes_have_conflicts(readings, size)
  prove are_apart(kept, at)
  prove joins_last == (end_of(kept) > 0 and are_near(readings, gap, end_of(kept) - 1, at))
  contested_byte_joins(readings, gap, size, end_of(kept), at)
  byte_is_added(before, at, joins_last)
  stretches_still_begin(before, readings, gap, size, at, joins_last)
  prove covers_conflicts(after, readings, at + 1)
}

proof fn other_conflict_is_taken(
  spans: [Span],
  settled: Int,
  readings: [Reading],
  gap: Size,
  size: Int,
  at: Size,
) {
  require at < size and is_done_up_to(spans, settled, readings, gap, size, at)
  require has_conflict(readings, at) and not is_contested(readings, at)

  spec joins_last = at < reach_after(spans[settled..], readings, gap, at)
  spec after = with_byte(spans, at, joins_last)
  claim is_done_up_to(after, settled, readings, gap, size, at + 1)

  byte_is_added(spans, at, joins_last)
  prove after[..settled] == spans[..settled]
  prove is_bridged(readings, gap, size, at + 1) == is_bridged(readings, gap, size, at)
  if not is_bridged(readings, gap, size, at) {
    end = end_of(spans)
    prove joins_last
      == (end > 0 and not is_contested(readings, end - 1) and are_near(readings, gap, end - 1, at))
    left_out_byte_joins(readings, gap, size, end, at)
    stretches_still_begin(spans, readings, gap, size, at, joins_last)
  }
}

proof fn byte_is_passed_over(
  spans: [Span],
  settled: Int,
  readings: [Reading],
  gap: Size,
  size: Int,
  at: Size,
) {
  require at < size and is_done_up_to(spans, settled, readings, gap, size, at)
  claim has_conflict(readings, at) or is_done_up_to(spans, settled, readings, gap, size, at + 1)

  contested_bytes_have_conflicts(readings, size)
}

proof fn all_stretches_are_found(
  spans: [Span],
  settled: Int,
  readings: [Reading],
  gap: Size,
  size: Int,
) {
  require is_done_up_to(spans, settled, readings, gap, size, size)
  claim lists_stretches(spans, readings, gap, size) and covers_conflicts(spans, readings, size)
  claim every span in spans { span.start >= 0 and has_conflict(readings, span.start) }

  contested_bytes_have_conflicts(readings, size)
  prove are_apart(spans, size)
    and covers_conflicts(spans, readings, size)
    and begin_stretches(spans, readings, gap, size)
  prove every span in spans { not is_joined(readings, gap, size, span.end) }
}

proof fn sources_read_every_byte(reading: Reading, span: Span, message: [u8]) {
  require 0 <= span.start <= span.end <= message.size and reading.bytes.size == message.size
  claim is_source(reading, span, message)
    == (reading.bytes[span.start..span.end] == message[span.start..span.end]
      and every at in span.start..span.end { reading.can_read(at) })

  bytes_agree(reading.bytes, message, span.start, span.end)
  if is_source(reading, span, message) {
    prove every at in span.start..span.end { reading.can_read(at) } by {
      prove reading.reads(at * 8, bit(message, at * 8))
    }
  }
}
