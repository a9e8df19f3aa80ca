// Why one pass over the bytes finds just the stretches.

part of stretches

// Whether a range is a stretch, except that it may go on further.
spec fn begins_stretch(span: Span, readings: [Reading], gap: Size, size: Int) -> Bool {
  has_conflict(readings, span.start)
    and has_conflict(readings, span.end - 1)
    and not is_joined(readings, gap, size, span.start)
    and every at in span.start + 1..span.end { is_joined(readings, gap, size, at) }
}

spec fn begin_stretches(spans: [Span], readings: [Reading], gap: Size, size: Int) -> Bool {
  every span in spans { begins_stretch(span, readings, gap, size) }
}

spec fn end_of(spans: [Span]) -> Int {
  if spans.size == 0 { 0 } else { spans[spans.size - 1].end }
}

// The settled spans end at the last contested byte before `at`. The others are right too, unless a
// contested byte further on will take them in.
spec fn is_done_up_to(
  spans: [Span],
  settled: Int,
  readings: [Reading],
  gap: Size,
  size: Int,
  at: Int,
) -> Bool {
  opaque

  claim if result { 0 <= settled <= spans.size }

  0 <= settled <= spans.size
    and are_apart(spans, at)
    and covers_conflicts(spans, readings, at)
    and (settled == 0 or is_contested(readings, end_of(spans[..settled]) - 1))
    and (every later in end_of(spans[..settled])..at { not is_contested(readings, later) })
    and begin_stretches(spans[..settled], readings, gap, size)
    and (is_bridged(readings, gap, size, at) or begin_stretches(spans, readings, gap, size))
}

// Whether `start` is just past the last hole before `end`, or is 0 if there's none.
spec fn is_after_holes(start: Int, readings: [Reading], end: Int) -> Bool {
  0 <= start <= end
    and (start == 0 or is_hole(readings, start - 1))
    and every at in start..end { not is_hole(readings, at) }
}

spec fn is_near_last(spans: [Span], readings: [Reading], gap: Size, at: Int) -> Bool {
  spans.last() is some(last) and are_near(readings, gap, last.end - 1, at)
}

spec fn with_byte(spans: [Span], at: Size, joins_last: Bool) -> [Span] {
  opaque

  if joins_last and spans.last() is some(last) {
    spans.with_item_at(spans.size - 1, Span { start: last.start, end: at + 1 })
  } else {
    spans + [Span { start: at, end: at + 1 }]
  }
}

pub proof fn contested_bytes_have_conflicts(readings: [Reading], size: Int) {
  claim every at in 0..size {
    if is_contested(readings, at) { has_conflict(readings, at) }
  }
}

proof fn contested_byte_is_taken(
  spans: [Span],
  settled: Int,
  readings: [Reading],
  gap: Size,
  size: Int,
  at: Size,
) {
  require at < size
    and is_done_up_to(spans, settled, readings, gap, size, at)
    and is_contested(readings, at)

  spec kept = spans[..settled]
  spec joins_last = is_near_last(kept, readings, gap, at)
  spec before = if joins_last { kept } else { spans }
  spec after = with_byte(before, at, joins_last)
  claim is_done_up_to(after, after.size, readings, gap, size, at + 1)
}

proof fn other_conflict_is_taken(
  spans: [Span],
  settled: Int,
  readings: [Reading],
  gap: Size,
  size: Int,
  at: Size,
) {
  require at < size and is_done_up_to(spans, settled, readings, gap, size, at)
  require has_conflict(readings, at) and not is_contested(readings, at)

  spec joins_last = is_near_last(spans[settled..], readings, gap, at)
  spec after = with_byte(spans, at, joins_last)
  claim is_done_up_to(after, settled, readings, gap, size, at + 1)

  // A byte that's left out joins the conflict before it, if that's near and is left out too.
  if not is_bridged(readings, gap, size, at) {
    end = end_of(spans)
    prove joins_last
      == (end > 0 and not is_contested(readings, end - 1) and are_near(readings, gap, end - 1, at))
  }
}

proof fn byte_is_passed_over(
  spans: [Span],
  settled: Int,
  readings: [Reading],
  gap: Size,
  size: Int,
  at: Size,
) {
  require at < size and is_done_up_to(spans, settled, readings, gap, size, at)
  claim has_conflict(readings, at) or is_done_up_to(spans, settled, readings, gap, size, at + 1)
}

proof fn all_stretches_are_found(
  spans: [Span],
  settled: Int,
  readings: [Reading],
  gap: Size,
  size: Int,
) {
  require is_done_up_to(spans, settled, readings, gap, size, size)
  claim lists_stretches(spans, readings, gap, size) and covers_conflicts(spans, readings, size)
  claim every span in spans { span.start >= 0 and has_conflict(readings, span.start) }

  prove every span in spans { not is_joined(readings, gap, size, span.end) }
}

proof fn sources_read_every_byte(reading: Reading, span: Span, message: [u8]) {
  require 0 <= span.start <= span.end <= message.size and reading.bytes.size == message.size
  claim is_source(reading, span, message)
    == (reading.bytes[span.start..span.end] == message[span.start..span.end]
      and every at in span.start..span.end { reading.can_read(at) })

  bytes_agree(reading.bytes, message, span.start, span.end)
  if is_source(reading, span, message) {
    prove every at in span.start..span.end { reading.can_read(at) } by {
      prove reading.reads(at * 8, bit(message, at * 8))
    }
  }
}
