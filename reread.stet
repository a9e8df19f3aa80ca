// Chooses the ranges that are most worth reading again, when no candidate has passed.

import ./bits { masks_cover_a_byte }
import ./header { bits_are_read }
import ./overflow { too_heavy }
import ./reading { Reading, Span }
import ./terms { margin_of }
import ./vote { Dispute, Panel, lists_disputes }

part proofs/reread

// A run of bytes that are equally in doubt. `margin` is the weight behind the weakest of the bits
// that may be wrong in each. `is_disputed` is false if the only worry is that the copies agree on
// a wrong value. `is_hole` says that no copy could read these bytes, so they're disputed, with a
// margin of 0.
pub data Reread { span: Span, margin: Size, is_disputed: Bool, is_hole: Bool = false }

// For a search that was cut short: the disputed bytes, and any others whose vote was as narrow as
// one of the disputes. Without those, an error in a part that only one copy could read would never
// be pointed out, however often the disputed bytes were reread.
pub fn after_out_of_budget(panel: Panel, disputes: [Dispute]) -> List<Reread> {
  spec worries = worries_if_cut_short(panel.amended, panel.header.size, panel.size)
  spec is_sound = are_true_disputes(disputes, panel.amended, panel.size)
  claim if is_sound { ranks_bytes(result, worries) }
  claim if is_sound {
    covers_past_header(result, panel.readings, panel.header.size, true)
  } by {
    disputed_bits_are_covered(result, panel)
  }

  claim if is_sound {
    lists_holes_first(result, panel.amended, panel.size) and marks_holes(result, panel.amended)
  } by {
    holes_come_first(result, panel.amended, panel.header.size, panel.size)
  }

  widest = disputes.max_by(dispute => dispute.margin) else return []
  prove if is_sound { is_widest(widest.margin, panel.amended, panel.size) }
  var rereads = List<Reread>()
  for at in panel.header.size..panel.size {
    invariant if is_sound { is_done_up_to(rereads, worries, at) }

    spec before = rereads
    margin = panel.narrowest_margin(at, 0xff) else never  // The mask isn't empty.
    prove weakest(panel.amended, at * 8, at * 8 + 8, false) == margin
    if margin <= widest.margin {
      add_byte(edit rereads, at, margin, panel.disputed_bits(at) != 0, panel.is_hole(at))
    }

    prove if is_sound { is_done_up_to(rereads, worries, at + 1) } by {
      worry_follows_widest(panel, at, margin, widest.margin)
      byte_is_done(before, rereads, worries, at)
    }
  }

  most_urgent_first(rereads)
}

// For a search that tried everything. The disputed bits can't be to blame, so this ranks the bytes
// by the bits that the copies agreed on.
pub fn after_exhausted(panel: Panel) -> List<Reread> {
  spec worries = worries_if_exhausted(panel.amended, panel.header.size, panel.size)
  claim ranks_bytes(result, worries)
  claim covers_past_header(result, panel.readings, panel.header.size, false) by {
    agreed_bits_are_covered(result, panel)
  }

  claim before too_heavy() { panel.size > 0 and panel.readings.size > 1 << 40 }

  var rereads = List<Reread>()
  for at in panel.header.size..panel.size {
    invariant is_done_up_to(rereads, worries, at)

    spec before = rereads
    proof masks_cover_a_byte(panel.disputed_bits(at), at)
    if panel.narrowest_margin(at, ~panel.disputed_bits(at)) is some(margin) {
      prove weakest(panel.amended, at * 8, at * 8 + 8, true) == margin
      prove worries[at] == Worry { margin, is_disputed: false, is_hole: false }
      add_byte(edit rereads, at, margin, is_disputed: false, is_hole: false)
    }

    proof byte_is_done(before, rereads, worries, at)
  }

  most_urgent_first(rereads)
}

// Extends the last range if this byte follows it and is equally in doubt, or else starts a new one.
fn add_byte(edit rereads: List<Reread>, at: Size, margin: Size, is_disputed: Bool, is_hole: Bool) {
  claim adds_byte(old rereads, rereads, at, Worry { margin, is_disputed, is_hole })

  if edit rereads.last() is some(last)
      and last.span.end == at
      and (last.margin, last.is_disputed, last.is_hole) == (margin, is_disputed, is_hole) {
    last.span.end += 1
  } else {
    rereads.push(Reread { span: Span { start: at, end: at + 1 }, margin, is_disputed, is_hole })
  }
}

fn most_urgent_first(take rereads: List<Reread>) -> List<Reread> {
  claim is_permutation(result, old rereads)
  claim if are_in_place(old rereads) { result.strictly_sorted(is_more_urgent) }

  rereads.sort_by(reread => (not reread.is_hole, reread.margin, not reread.is_disputed))
  rereads
}

// The terms below are for claims, and are never compiled.

// Why one byte is worth rereading.
pub spec data Worry { margin: Int, is_disputed: Bool, is_hole: Bool }

// The bytes before `start` are the header's, and are never a worry.
pub spec fn worries_if_cut_short(readings: [Reading], start: Int, size: Int) -> [Worry?] {
  range_list(0, size)
    .map(at => if at < start { none } else { worry_if_cut_short(readings, size, at) })
}

pub spec fn worries_if_exhausted(readings: [Reading], start: Int, size: Int) -> [Worry?] {
  range_list(0, size).map(at => if at < start { none } else { worry_if_exhausted(readings, at) })
}

// A byte is a worry if its weakest bit was won by no more than some disputed bit was.
pub spec fn worry_if_cut_short(readings: [Reading], size: Int, at: Int) -> Worry? {
  margin = try weakest(readings, at * 8, at * 8 + 8, false)
  is_narrow = any position in 0..size * 8 {
    terms.is_disputed(readings, position) and margin <= margin_of(readings, position)
  }

  is_disputed = any position in at * 8..at * 8 + 8 { terms.is_disputed(readings, position) }
  if is_narrow {
    Worry { margin, is_disputed, is_hole: terms.is_hole(readings, at) }
  } else {
    none
  }
}

// A byte is a worry if it has an agreed bit.
pub spec fn worry_if_exhausted(readings: [Reading], at: Int) -> Worry? {
  margin = try weakest(readings, at * 8, at * 8 + 8, true)
  Worry { margin, is_disputed: false, is_hole: false }
}

// The narrowest margin among some bits, or among just those of them that are agreed.
pub spec fn weakest(readings: [Reading], start: Int, end: Int, only_agreed: Bool) -> Int? {
  claim every position in start..end {
    if not (only_agreed and terms.is_disputed(readings, position)) {
      result is some(margin) and margin <= margin_of(readings, position)
    }
  }

  claim if result is some(margin) {
    any position in start..end {
      not (only_agreed and terms.is_disputed(readings, position))
        and margin == margin_of(readings, position)
    }
  }

  decreases end - start

  if end <= start { return none }
  earlier = weakest(readings, start, end - 1, only_agreed)
  if only_agreed and terms.is_disputed(readings, end - 1) { return earlier }
  last = margin_of(readings, end - 1)
  min(last, earlier else last)
}

pub spec fn covers(rereads: [Reread], at: Int) -> Bool {
  any reread in rereads { reread.span.start <= at < reread.span.end }
}

// Whether the ranges leave out the header, and cover every disputed bit past it, or else every
// agreed one.
pub spec fn covers_past_header(
  rereads: [Reread],
  readings: [Reading],
  header_size: Int,
  is_disputed: Bool,
) -> Bool {
  opaque

  readings.size > 0
    and (every listed in rereads { listed.span.start >= header_size })
    and every position in header_size * 8..readings[0].bytes.size * 8 {
      if terms.is_disputed(readings, position) == is_disputed { covers(rereads, position / 8) }
    }
}

// Whether every hole is listed, and ahead of every byte that some copy could read.
pub spec fn lists_holes_first(rereads: [Reread], readings: [Reading], size: Int) -> Bool {
  every hole in 0..size {
    if terms.is_hole(readings, hole) {
      any index, listed in rereads {
        listed.span.start <= hole < listed.span.end and every earlier in 0..=index {
          every at in rereads[earlier].span.start..rereads[earlier].span.end {
            terms.is_hole(readings, at)
          }
        }
      }
    }
  }
}

// Whether each range says truly of all its bytes whether they're holes.
pub spec fn marks_holes(rereads: [Reread], readings: [Reading]) -> Bool {
  every listed in rereads {
    every at in listed.span.start..listed.span.end { listed.is_hole == terms.is_hole(readings, at) }
  }
}

// Whether there's one range for each run of bytes that have the same worry, in order of urgency.
pub spec fn ranks_bytes(rereads: [Reread], worries: [Worry?]) -> Bool {
  lists_runs(rereads, worries, worries.size) and rereads.strictly_sorted(is_more_urgent)
}

pub spec fn is_more_urgent(a: Reread, b: Reread) -> Bool {
  if a.is_hole != b.is_hole { return a.is_hole }
  if a.margin != b.margin { return a.margin < b.margin }
  if a.is_disputed != b.is_disputed { return a.is_disputed }
  a.span.start < b.span.start
}

spec fn lists_runs(rereads: [Reread], worries: [Worry?], size: Int) -> Bool {
  0 <= size <= worries.size
    and (every reread in rereads { is_run(reread, worries, size) })
    and every at in 0..size { worries[at] is none or covers(rereads, at) }
}

// Whether each byte in a range has its worry, and the bytes on either side don't.
spec fn is_run(reread: Reread, worries: [Worry?], size: Int) -> Bool {
  Span { start, end } = reread.span
  worry = Worry { margin: reread.margin, is_disputed: reread.is_disputed, is_hole: reread.is_hole }
  0 <= start < end <= size <= worries.size
    and (every at in start..end { worries[at] == worry })
    and (start == 0 or worries[start - 1] != worry)
    and (end == size or worries[end] != worry)
}
