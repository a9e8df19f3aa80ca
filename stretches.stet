// Finds the stretches, which are the runs of disputed bytes that one burst may have ruined.

import ./reading { Span }
import ./vote { Panel }

// A stretch of a recovered message, and where it came from. `sources` has the index of each reading
// that could read all of it, and read it as the message has it, so it may be empty. `is_overruled`
// says that the message differs from the voted one there.
pub data Stretch { span: Span, is_overruled: Bool, sources: List<Size> }

// The stretches, in order of position. Without a gap, there are none.
pub fn find_stretches(panel: Panel, gap: Size?) -> List<Span> {
  widest = gap else return []

  // A disputed byte joins the last stretch if it's before `reach`.
  var spans = List<Span>(), reach = 0
  for at in 0..panel.size {
    if panel.disputed_bits(at) == 0 { continue }
    if panel.is_hole(at) {
      reach = 0
      continue
    }

    if at < reach {
      spans[spans.size - 1].end = at + 1
    } else {
      spans.push(Span { start: at, end: at + 1 })
    }

    reach = at + widest + 2
  }

  spans
}

pub fn trace_stretch(panel: Panel, span: Span, voted: [u8], message: [u8]) -> Stretch {
  var sources = List<Size>()
  for index, reading in panel.readings {
    if panel.can_read_all(index, span) and span.of(reading.bytes) == span.of(message) {
      sources.push(index)
    }
  }

  Stretch { span, is_overruled: span.of(message) != span.of(voted), sources }
}
