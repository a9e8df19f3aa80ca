// Copies of weight 0 change no vote and contest no byte. So the contested bytes form the stretches
// that there were without them, and every splice has the vote's version of any new stretch.

part of proved

// Whether `all` is `few` and then copies of weight 0, where `few` leave no hole, and have weights
// above 0 wherever they disagree.
spec fn adds_weightless(few: [Reading], all: [Reading], size: Int) -> Bool {
  opaque

  0 < few.size <= all.size
    and (every reading in all { reading.bytes.size == size })
    and (every index in 0..few.size { all[index] == few[index] })
    and (every at in 0..size { not is_hole(few, at) })
    and every position in 0..size * 8 {
      (every index in few.size..all.size { all[index].weight(position) == 0 })
        and if is_disputed(few, position) {
          every reading in few { reading.weight(position) > 0 }
        }
    }
}

proof fn amended_copies_stay_weightless(
  trusted: [Reading],
  useless: [Reading],
  header: [u8],
  size: Size,
) {
  require can_merge(trusted, header) and every reading in trusted + useless { reading.fits(size) }
  require every at in header.size..size { not is_hole(trusted, at) }
  require every position in header.size * 8..size * 8 {
    (every reading in trusted { reading.weight(position) > 0 })
      and every reading in useless { reading.weight(position) == 0 }
  }

  claim adds_weightless(amend(trusted, header), amend(trusted + useless, header), size)

  header_is_read_by_all(trusted, header, size)
  header_is_read_by_all(trusted + useless, header, size)
  bits_are_read(amend(trusted, header), trusted, header, size)
  amend_keeps_places(trusted, useless, header)
}

proof fn winner_is_kept(few: [Reading], all: [Reading], size: Int, position: Int) {
  require adds_weightless(few, all, size) and 0 <= position < size * 8
  claim winner(all, position) == winner(few, position)

  rest = all[few.size..]
  prove all == few + rest
}

proof fn conflicts_become_contests(few: [Reading], all: [Reading], size: Int) {
  require adds_weightless(few, all, size)
  claim every at in 0..size { not is_hole(few, at) and not is_hole(all, at) }
  claim every at in 0..size { is_contested(few, at) == has_conflict(few, at) }
  claim every at in 0..size { is_contested(all, at) == is_contested(few, at) }

  // With no hole and no weight of 0, a disputed bit was read both ways by copies that count.
  prove every position in 0..size * 8 {
    is_disputed(few, position)
      == (is_backed(few, position, true) and is_backed(few, position, false))
  }
}

// A byte is joined as it was, unless it and the one before it were in no stretch.
proof fn joins_are_kept(few: [Reading], all: [Reading], gap: Size, size: Int) {
  require adds_weightless(few, all, size)
  claim every at in 0..=size {
    if is_joined(few, gap, size, at)
        or (at < size and has_conflict(few, at))
        or (at > 0 and has_conflict(few, at - 1)) {
      is_joined(all, gap, size, at) == is_joined(few, gap, size, at)
    }
  }

  conflicts_become_contests(few, all, size)
}

proof fn stretches_are_kept(few: [Reading], all: [Reading], gap: Size?, size: Int) {
  require adds_weightless(few, all, size)
  claim every span: Span {
    if is_stretch(few, gap, size, span) { is_stretch(all, gap, size, span) }
  }

  // The ends of an old stretch are contested, so they can still end one.
  contested_bytes_have_conflicts(all, size)
  if gap is some(gap_size) { joins_are_kept(few, all, gap_size, size) }
}

spec fn is_in_contested_stretch(readings: [Reading], gap: Size, size: Int, at: Int) -> Bool {
  is_contested(readings, at) or is_bridged(readings, gap, size, at)
}

proof fn stretch_is_of_one_kind(readings: [Reading], gap: Size, size: Int, start: Int, end: Int) {
  require 0 <= start < end <= size
    and every at in start + 1..end { is_joined(readings, gap, size, at) }
  claim every at in start + 1..end {
    is_in_contested_stretch(readings, gap, size, at)
        == is_in_contested_stretch(readings, gap, size, start)
      and is_bridged(readings, gap, size, at) == is_in_contested_stretch(readings, gap, size, start)
  }

  decreases end - start

  if start + 1 < end { stretch_is_of_one_kind(readings, gap, size, start, end - 1) }
}

proof fn new_stretch_was_agreed(few: [Reading], all: [Reading], gap: Size?, size: Int, span: Span) {
  require adds_weightless(few, all, size) and is_stretch(all, gap, size, span)
  claim 0 <= span.start < span.end <= size
  claim is_stretch(few, gap, size, span)
    or every at in span.start..span.end { not has_conflict(few, at) }

  conflicts_become_contests(few, all, size)
  if gap is some(gap_size) {
    prove every at in 0..=size {
      is_joined(few, gap_size, size, at) == is_bridged(all, gap_size, size, at)
    }

    prove not is_bridged(all, gap_size, size, span.start)
      and not is_bridged(all, gap_size, size, span.end)
    stretch_is_of_one_kind(all, gap_size, size, span.start, span.end)
  }
}

proof fn candidate_is_kept(few: [Reading], all: [Reading], size: Int, message: [u8]) {
  require adds_weightless(few, all, size) and keeps_agreed_bits(few, message)
  claim message.size == size and keeps_agreed_bits(all, message)
  claim every position in 0..size * 8 {
    if not has_conflict(few, position / 8) { bit(message, position) == winner(few, position) }
  } by {
    agreed_bit_wins(few, position, bit(message, position))
  }
}

proof fn splice_is_kept(few: [Reading], all: [Reading], gap: Size?, size: Int, message: [u8]) {
  require adds_weightless(few, all, size) and is_splice(few, gap, message)
  claim is_splice(all, gap, message)

  candidate_is_kept(few, all, size, message)
  prove every position in 0..size * 8 { winner(all, position) == winner(few, position) } by {
    winner_is_kept(few, all, size, position)
  }

  prove every span: Span {
    if is_stretch(all, gap, size, span) {
      has_voted_version(all, span, message)
        or any reading in few { has_own_version(all, reading, span, message) }
    }
  } by {
    new_stretch_was_agreed(few, all, gap, size, span)
  }
}
