// Why adding bytes one at a time gives whole runs.

part of reread

spec fn are_in_place(rereads: [Reread]) -> Bool {
  every j in 0..rereads.size {
    every i in 0..j {
      rereads[i].span.start < rereads[i].span.end <= rereads[j].span.start
    }
  }
}

spec fn is_done_up_to(rereads: [Reread], worries: [Worry?], at: Int) -> Bool {
  lists_runs(rereads, worries, at) and are_in_place(rereads)
}

spec fn worry_of(reread: Reread) -> Worry {
  Worry { margin: reread.margin, is_disputed: reread.is_disputed, is_hole: reread.is_hole }
}

spec fn adds_byte(before: [Reread], after: [Reread], at: Int, worry: Worry) -> Bool {
  added = after.last() else return false
  worry_of(added) == worry
    and added.span.end == at + 1
    and if before.last() is some(last) and last.span.end == at and worry_of(last) == worry {
      after.size == before.size and added.span.start == last.span.start
    } else {
      after.size == before.size + 1 and added.span.start == at
    }
    and every i in 0..after.size - 1 { after[i] == before[i] }
}

// Only the last range can end at this byte, so it's the only one that the byte could lengthen.
proof fn byte_is_done(before: [Reread], after: [Reread], worries: [Worry?], at: Int) {
  require is_done_up_to(before, worries, at) and at < worries.size
  require if worries[at] is some(worry) {
    adds_byte(before, after, at, worry)
  } else {
    after == before
  }

  claim is_done_up_to(after, worries, at + 1)
}

spec fn are_true_disputes(disputes: [Dispute], readings: [Reading], size: Int) -> Bool {
  lists_disputes(disputes, readings, size * 8)
    and every dispute in disputes { dispute.margin == margin_of(readings, dispute.position) }
}

spec fn is_widest(widest: Int, readings: [Reading], size: Int) -> Bool {
  (any position in 0..size * 8 {
    terms.is_disputed(readings, position) and margin_of(readings, position) == widest
  })
    and every position in 0..size * 8 {
      if terms.is_disputed(readings, position) { margin_of(readings, position) <= widest }
    }
}

proof fn worry_follows_widest(panel: Panel, at: Size, margin: Int, widest: Int) {
  require at < panel.size and is_widest(widest, panel.amended, panel.size)
  require weakest(panel.amended, at * 8, at * 8 + 8, false) == margin
  claim worry_if_cut_short(panel.amended, panel.size, at)
    == if margin <= widest {
      Worry { margin, is_disputed: panel.disputed_bits(at) != 0, is_hole: panel.is_hole(at) }
    } else {
      none
    }

  masks_cover_a_byte(panel.disputed_bits(at), at)
}

proof fn holes_come_first(rereads: [Reread], readings: [Reading], start: Int, size: Int) {
  require ranks_bytes(rereads, worries_if_cut_short(readings, start, size))
  require every position in 0..start * 8 { not terms.is_disputed(readings, position) }
  claim lists_holes_first(rereads, readings, size) and marks_holes(rereads, readings)

  prove marks_holes(rereads, readings)

  // A hole's bits are disputed, so it's always listed.
  prove every at in 0..size {
    if terms.is_hole(readings, at) { covers(rereads, at) }
  } by {
    prove terms.is_disputed(readings, at * 8)
  }
}

proof fn disputed_bits_are_covered(rereads: [Reread], panel: Panel) {
  require ranks_bytes(rereads, worries_if_cut_short(panel.amended, panel.header.size, panel.size))
  claim covers_past_header(rereads, panel.readings, panel.header.size, true)

  worries = worries_if_cut_short(panel.amended, panel.header.size, panel.size)
  prove every listed in rereads { worries[listed.span.start] is not none }

  bits_are_read(panel.amended, panel.readings, panel.header, panel.size)
}

proof fn agreed_bits_are_covered(rereads: [Reread], panel: Panel) {
  require ranks_bytes(rereads, worries_if_exhausted(panel.amended, panel.header.size, panel.size))
  claim covers_past_header(rereads, panel.readings, panel.header.size, false)

  worries = worries_if_exhausted(panel.amended, panel.header.size, panel.size)
  prove every listed in rereads { worries[listed.span.start] is not none }

  bits_are_read(panel.amended, panel.readings, panel.header, panel.size)
}
