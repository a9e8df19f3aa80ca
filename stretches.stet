// Finds the stretches, which are the runs of disputed bytes that one burst may have ruined.
//
// The contested bytes form theirs first, so that a copy of weight 0 can't join two bursts. The
// disputed bytes that those leave out then form stretches of their own, between them.

import ./bits { bit, bytes_agree, masks_cover_a_byte }
import ./reading { Reading, Span, are_apart, is_inside }
import ./terms { doubt_in, is_contested, is_disputed, is_hole, is_voted, keeps_agreed_bits, winner }
import ./vote { Panel }

part proofs/stretches

// A stretch of a recovered message, and where it came from. `sources` has the index of each reading
// that could read all of it, and read it as the message has it, so it may be empty. `is_overruled`
// says that the message differs from the voted one there.
pub data Stretch { span: Span, is_overruled: Bool, sources: List<Size> }

// The stretches, in order of position. Without a gap, there are none.
pub fn find_stretches(panel: Panel, gap: Size?) -> List<Span> {
  claim lists_stretches(result, panel.amended, gap, panel.size)
  claim every span in result { span.start >= panel.header.size }
  claim if gap is none {
    result.size == 0
  } else {
    covers_conflicts(result, panel.amended, panel.size)
  }

  gap_size = gap else return []

  // `found` ends with the latest stretch of contested bytes. The stretches after that one are only
  // `pending`, since it takes them in if it reaches another contested byte.
  var found = List<Span>(), pending = List<Span>(), after_holes = 0
  for at in 0..panel.size {
    invariant is_done_up_to(found + pending, found.size, panel.amended, gap_size, panel.size, at)
    invariant is_after_holes(after_holes, panel.amended, at)

    spec spans = found + pending
    proof masks_cover_a_byte(panel.disputed_bits(at), at)
    prove if is_hole(panel.amended, at) { is_disputed(panel.amended, at * 8) }
    proof byte_is_passed_over(spans, found.size, panel.amended, gap_size, panel.size, at)
    if panel.disputed_bits(at) == 0 { continue }
    if panel.is_hole(at) {
      after_holes = at + 1
    } else if panel.is_contested(at) {
      proof contested_byte_is_taken(spans, found.size, panel.amended, gap_size, panel.size, at)
      joins_last = last_can_reach(found, at, gap_size, after_holes)
      if not joins_last and not pending.is_empty() { found.extend(pending) }
      pending.clear()
      add_byte(edit found, at, joins_last)
    } else {
      proof other_conflict_is_taken(spans, found.size, panel.amended, gap_size, panel.size, at)
      joins_last = last_can_reach(pending, at, gap_size, after_holes)
      add_byte(edit pending, at, joins_last)
    }
  }

  proof all_stretches_are_found(found + pending, found.size, panel.amended, gap_size, panel.size)
  found.append(pending)
  found
}

// Whether at most `gap` bytes lie between the last span and this byte, and none is a hole.
// `after_holes` is where the holes before this byte end.
fn last_can_reach(spans: [Span], at: Size, gap: Size, after_holes: Size) -> Bool {
  last = spans.last() else return false
  at - gap <= last.end and after_holes <= last.end
}

fn add_byte(edit spans: List<Span>, at: Size, joins_last: Bool) {
  proved require if joins_last { spans.size > 0 }
  claim spans == with_byte(old spans, at, joins_last)

  if joins_last {
    spans[spans.size - 1].end = at + 1
  } else {
    spans.push(Span { start: at, end: at + 1 })
  }
}

pub fn trace_stretches(panel: Panel, spans: [Span], voted: [u8], message: [u8]) -> List<Stretch> {
  proved require are_apart(spans, panel.size)
    and voted.size == panel.size
    and message.size == panel.size
  proved require every span in spans { span.start >= panel.header.size }
  claim every stretch in result { stretch.span.start >= panel.header.size }
  claim result.map(stretch => stretch.span) == spans
  claim every gap: Size? {
    if is_voted(panel.amended, voted) and lists_stretches(spans, panel.amended, gap, panel.size) {
      describes_stretches(result, panel.amended, gap, message)
    }
  }

  spans.map(span => trace_stretch(panel, span, voted, message))
}

fn trace_stretch(panel: Panel, span: Span, voted: [u8], message: [u8]) -> Stretch {
  proved require panel.header.size <= span.start <= span.end <= panel.size
  proved require voted.size == panel.size and message.size == panel.size
  claim result.span == span
  claim if is_voted(panel.amended, voted) { is_traced(result, panel.amended, message) }

  var sources = List<Size>()
  for index, reading in panel.readings {
    invariant sources.strictly_sorted((a, b) => a < b)
      and every source in sources { source < index }
    invariant every done in 0..index {
      sources.has(done) == is_source(panel.amended[done], span, message)
    }

    proof sources_read_every_byte(reading, span, message)
    if panel.can_read_all(index, span) and span.of(reading.bytes) == span.of(message) {
      sources.push(index)
    }
  }

  proof bytes_agree(message, voted, span.start, span.end)
  Stretch { span, is_overruled: span.of(message) != span.of(voted), sources }
}

// The terms below are for claims, and are never compiled.

// Whether a byte has a disputed bit, and isn't a hole.
pub spec fn has_conflict(readings: [Reading], at: Int) -> Bool {
  opaque

  not is_hole(readings, at)
    and any position in at * 8..at * 8 + 8 { is_disputed(readings, position) }
}

pub spec fn covers_conflicts(spans: [Span], readings: [Reading], end: Int) -> Bool {
  every at in 0..end {
    if has_conflict(readings, at) { is_inside(at, spans) }
  }
}

// Whether at most `gap` bytes lie between two others, and none is a hole.
pub spec fn are_near(readings: [Reading], gap: Size, a: Int, b: Int) -> Bool {
  b - a - 1 <= gap and every at in a + 1..b { not is_hole(readings, at) }
}

// Whether a byte and the one before it are in the same stretch of those that contested bytes form.
pub spec fn is_bridged(readings: [Reading], gap: Size, size: Int, at: Int) -> Bool {
  opaque

  any a in 0..at {
    any b in at..size {
      is_contested(readings, a) and is_contested(readings, b) and are_near(readings, gap, a, b)
    }
  }
}

// Whether a byte has a conflict, but is in none of the stretches that contested bytes form.
pub spec fn is_left_out(readings: [Reading], gap: Size, size: Int, at: Int) -> Bool {
  has_conflict(readings, at)
    and not is_contested(readings, at)
    and not is_bridged(readings, gap, size, at)
}

// Whether two bytes are near, and are both contested, or both left out with no contested byte
// between them.
pub spec fn are_linked(readings: [Reading], gap: Size, size: Int, a: Int, b: Int) -> Bool {
  are_near(readings, gap, a, b)
    and ((is_contested(readings, a) and is_contested(readings, b))
      or (is_left_out(readings, gap, size, a)
        and is_left_out(readings, gap, size, b)
        and every at in a + 1..b { not is_contested(readings, at) }))
}

// Whether a byte is in the same stretch as the one before it.
pub spec fn is_joined(readings: [Reading], gap: Size, size: Int, at: Int) -> Bool {
  opaque

  any a in 0..at {
    any b in at..size { are_linked(readings, gap, size, a, b) }
  }
}

pub spec fn is_stretch(readings: [Reading], gap: Size?, size: Int, span: Span) -> Bool {
  opaque

  gap is some(gap_size)
    and 0 <= span.start < span.end <= size
    and has_conflict(readings, span.start)
    and has_conflict(readings, span.end - 1)
    and not is_joined(readings, gap_size, size, span.start)
    and not is_joined(readings, gap_size, size, span.end)
    and every at in span.start + 1..span.end { is_joined(readings, gap_size, size, at) }
}

// Whether these are all the stretches and nothing else, in order.
pub spec fn lists_stretches(spans: [Span], readings: [Reading], gap: Size?, size: Int) -> Bool {
  opaque

  are_apart(spans, size)
    and every span: Span { spans.has(span) == is_stretch(readings, gap, size, span) }
}

// Whether a copy could read a whole stretch, and read it as the message has it.
pub spec fn is_source(reading: Reading, span: Span, message: [u8]) -> Bool {
  every position in span.start * 8..span.end * 8 { reading.reads(position, bit(message, position)) }
}

// Whether a stretch has just its sources, in order, and says truly whether it differs from the
// vote.
pub spec fn is_traced(stretch: Stretch, readings: [Reading], message: [u8]) -> Bool {
  opaque

  stretch.is_overruled != has_voted_version(readings, stretch.span, message)
    and (every index in stretch.sources { index < readings.size })
    and stretch.sources.strictly_sorted((a, b) => a < b)
    and every index, reading in readings {
      stretch.sources.has(index) == is_source(reading, stretch.span, message)
    }
}

pub spec fn describes_stretches(
  stretches: [Stretch],
  readings: [Reading],
  gap: Size?,
  message: [u8],
) -> Bool {
  opaque

  lists_stretches(stretches.map(stretch => stretch.span), readings, gap, message.size)
    and every stretch in stretches { is_traced(stretch, readings, message) }
}

pub spec fn has_voted_version(readings: [Reading], span: Span, message: [u8]) -> Bool {
  every position in span.start * 8..span.end * 8 {
    bit(message, position) == winner(readings, position)
  }
}

// Whether a message holds what one copy's own candidate does in a stretch.
pub spec fn has_own_version(
  readings: [Reading],
  reading: Reading,
  span: Span,
  message: [u8],
) -> Bool {
  every position in span.start * 8..span.end * 8 {
    bit(message, position)
      == if reading.can_read(position / 8) {
        bit(reading.bytes, position)
      } else {
        winner(readings, position)
      }
  }
}

// Whether a candidate has a version in every stretch. It may have anything in the holes. Without a
// gap there are no stretches, so this is true of every candidate.
pub spec fn is_splice(readings: [Reading], gap: Size?, message: [u8]) -> Bool {
  opaque

  claim if result { keeps_agreed_bits(readings, message) }
  claim if gap is none { result == keeps_agreed_bits(readings, message) }

  keeps_agreed_bits(readings, message) and every span: Span {
    if is_stretch(readings, gap, message.size, span) {
      has_voted_version(readings, span, message)
        or any reading in readings { has_own_version(readings, reading, span, message) }
    }
  }
}

// A splice is less doubtful than any other candidate. Otherwise, the smaller sum of margins is.
pub spec fn is_less_doubtful(readings: [Reading], gap: Size?, a: [u8], b: [u8]) -> Bool {
  opaque

  if is_splice(readings, gap, a) == is_splice(readings, gap, b) {
    doubt_in(readings, a) < doubt_in(readings, b)
  } else {
    is_splice(readings, gap, a)
  }
}

// Whether there are no more splices than this.
pub spec fn has_few_splices(readings: [Reading], gap: Size?, most: Int) -> Bool {
  opaque

  any listed: List<List<u8>> {
    listed.size <= most and every message: List<u8> {
      if is_splice(readings, gap, message) { listed.has(message) }
    }
  }
}
