// Why one pass over the bytes finds just the stretches.

part of stretches

// Whether a range is a stretch, except that it may go on further.
spec fn begins_stretch(span: Span, readings: [Reading], gap: Size, size: Int) -> Bool {
  has_conflict(readings, span.start)
    and has_conflict(readings, span.end - 1)
    and not is_joined(readings, gap, size, span.start)
    and every at in span.start + 1..span.end { is_joined(readings, gap, size, at) }
}

spec fn is_done_up_to(spans: [Span], readings: [Reading], gap: Size, size: Int, at: Int) -> Bool {
  are_apart(spans, at)
    and covers_conflicts(spans, readings, at)
    and every span in spans { begins_stretch(span, readings, gap, size) }
}

spec fn reach_after(spans: [Span], readings: [Reading], gap: Size, at: Int) -> Int {
  last = spans.last() else return 0
  has_hole = any between in last.end..at { is_hole(readings, between) }
  if has_hole { 0 } else { last.end + gap + 1 }
}

proof fn reach_tells_joins(spans: [Span], readings: [Reading], gap: Size, size: Int, at: Int) {
  require is_done_up_to(spans, readings, gap, size, at)
    and 0 <= at < size
    and has_conflict(readings, at)
  claim if at < reach_after(spans, readings, gap, at) {
    spans.last() is some(last)
      and every later in last.end..=at { is_joined(readings, gap, size, later) }
  } else {
    not is_joined(readings, gap, size, at)
  }

  if spans.last() is some(last) {
    prove every between in last.end..at { not has_conflict(readings, between) }
    prove (at < reach_after(spans, readings, gap, at))
      == are_linked(readings, gap, last.end - 1, at)
  }
}

// A link over the end of one range would pass over the start of a later one.
proof fn range_is_a_stretch(spans: [Span], readings: [Reading], gap: Size, size: Int, span: Span) {
  require is_done_up_to(spans, readings, gap, size, size) and spans.has(span)
  claim is_stretch(readings, gap, size, span)

  prove every a in 0..span.end {
    every b in span.end..size { not are_linked(readings, gap, a, b) }
  } by {
    if spans.first_where(other => other.start <= b < other.end) is some(later) {
      prove span.end <= later.start and not is_joined(readings, gap, size, later.start)
    }
  }
}

proof fn all_stretches_are_found(spans: [Span], readings: [Reading], gap: Size, size: Int) {
  require is_done_up_to(spans, readings, gap, size, size)
  claim lists_stretches(spans, readings, gap, size)

  prove every span in spans { is_stretch(readings, gap, size, span) } by {
    range_is_a_stretch(spans, readings, gap, size, span)
  }

  prove every span: Span {
    if is_stretch(readings, gap, size, span) { spans.has(span) }
  } by {
    prove is_inside(span.start, spans)
    if spans.first_where(other => other.start <= span.start < other.end) is some(found) {
      prove is_stretch(readings, gap, size, found)
      prove found.start == span.start
      prove found.end == span.end
    }
  }
}

proof fn sources_read_every_byte(reading: Reading, span: Span, message: [u8]) {
  require 0 <= span.start <= span.end <= message.size and reading.bytes.size == message.size
  claim is_source(reading, span, message)
    == (reading.bytes[span.start..span.end] == message[span.start..span.end]
      and every at in span.start..span.end { reading.can_read(at) })

  bytes_agree(reading.bytes, message, span.start, span.end)
  if is_source(reading, span, message) {
    prove every at in span.start..span.end { reading.can_read(at) } by {
      prove reading.reads(at * 8, bit(message, at * 8))
    }
  }
}
