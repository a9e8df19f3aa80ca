// Why one pass over the bytes finds just the stretches.

part of stretches

// Whether a range is a stretch, except that it may go on further.
spec fn begins_stretch(span: Span, readings: [Reading], gap: Size, size: Int) -> Bool {
  has_conflict(readings, span.start)
    and has_conflict(readings, span.end - 1)
    and not is_joined(readings, gap, size, span.start)
    and every at in span.start + 1..span.end { is_joined(readings, gap, size, at) }
}

spec fn is_done_up_to(spans: [Span], readings: [Reading], gap: Size, size: Int, at: Int) -> Bool {
  are_apart(spans, at)
    and covers_conflicts(spans, readings, at)
    and every span in spans { begins_stretch(span, readings, gap, size) }
}

spec fn reach_after(spans: [Span], readings: [Reading], gap: Size, at: Int) -> Int {
  last = spans.last() else return 0
  has_hole = any between in last.end..at { is_hole(readings, between) }
  if has_hole { 0 } else { last.end + gap + 1 }
}

proof fn all_stretches_are_found(spans: [Span], readings: [Reading], gap: Size, size: Int) {
  require is_done_up_to(spans, readings, gap, size, size)
  claim lists_stretches(spans, readings, gap, size)
}

proof fn sources_read_every_byte(reading: Reading, span: Span, message: [u8]) {
  require 0 <= span.start <= span.end <= message.size and reading.bytes.size == message.size
  claim is_source(reading, span, message)
    == (reading.bytes[span.start..span.end] == message[span.start..span.end]
      and every at in span.start..span.end { reading.can_read(at) })

  bytes_agree(reading.bytes, message, span.start, span.end)
  if is_source(reading, span, message) {
    prove every at in span.start..span.end { reading.can_read(at) } by {
      prove reading.reads(at * 8, bit(message, at * 8))
    }
  }
}
