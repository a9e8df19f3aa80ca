// Readings that are read alike have the same vote, so the search goes the same way for both. The
// rest of the outcome is then fixed by what merge claims of it.

part of proved

spec fn vote_alike(a: [Reading], b: [Reading], size: Int) -> Bool {
  every position in 0..size * 8 {
    was_read_as(a, position, true) == was_read_as(b, position, true)
      and was_read_as(a, position, false) == was_read_as(b, position, false)
      and winner(a, position) == winner(b, position)
      and margin_of(a, position) == margin_of(b, position)
  }
}

proof fn bits_are_alike(a: [Reading], b: [Reading], size: Int) {
  require read_alike(a, b, size)
  claim every position in 0..size * 8 {
    was_read_as(a, position, true) == was_read_as(b, position, true)
      and was_read_as(a, position, false) == was_read_as(b, position, false)
      and winner(a, position) == winner(b, position)
      and margin_of(a, position) == margin_of(b, position)
  } by {
    prove every index in 0..a.size {
      a[index].reads(position, true) == b[index].reads(position, true)
        and a[index].can_read(position / 8) == b[index].can_read(position / 8)
    }

    prove was_first_read_as_one(a, position) == was_first_read_as_one(b, position)
  }
}

proof fn headers_are_alike(a: [Reading], b: [Reading], header: [u8], size: Int) {
  require a.size > 0 and read_alike(a, b, size)
  claim can_merge(a, header) == can_merge(b, header) by { bits_are_alike(a, b, size) }
  claim read_alike(amend(a, header), amend(b, header), size)

  if header.size <= size {
    header_is_read_by_all(a, header, size)
    header_is_read_by_all(b, header, size)
  }
}

spec fn is_vote_of(ballot: Vote, readings: [Reading], size: Int) -> Bool {
  ballot.message.size == size
    and keeps_agreed_bits(readings, ballot.message)
    and lists_disputes(ballot.disputes, readings, size * 8)
    and has_true_margins(ballot.disputes, readings, ballot.message)
    and ballot.disputes.strictly_sorted(is_narrower)
}

proof fn votes_are_alike(a: [Reading], b: [Reading], size: Int, first: Vote, second: Vote) {
  require vote_alike(a, b, size) and is_vote_of(first, a, size) and is_vote_of(second, b, size)
  claim first == second

  same_bits(first.message, second.message)
  same_members_sorted(first.disputes, second.disputes, is_narrower)
}

proof fn weakest_is_alike(
  a: [Reading],
  b: [Reading],
  size: Int,
  start: Int,
  end: Int,
  only_agreed: Bool,
) {
  require vote_alike(a, b, size) and 0 <= start and end <= size * 8
  claim weakest(a, start, end, only_agreed) == weakest(b, start, end, only_agreed)
}

proof fn worries_are_alike(a: [Reading], b: [Reading], start: Int, size: Int) {
  require vote_alike(a, b, size)
  claim worries_if_cut_short(a, start, size) == worries_if_cut_short(b, start, size)
  claim worries_if_exhausted(a, start, size) == worries_if_exhausted(b, start, size)

  prove every at in 0..size {
    worry_if_cut_short(a, size, at) == worry_if_cut_short(b, size, at)
  } by {
    weakest_is_alike(a, b, size, at * 8, at * 8 + 8, false)
    prove is_hole(a, at) != (was_read_as(a, at * 8, true) or was_read_as(a, at * 8, false))
    prove is_hole(b, at) != (was_read_as(b, at * 8, true) or was_read_as(b, at * 8, false))
  }

  prove every at in 0..size { worry_if_exhausted(a, at) == worry_if_exhausted(b, at) } by {
    weakest_is_alike(a, b, size, at * 8, at * 8 + 8, true)
  }
}

// Two whole runs that share a byte are the same run, and no two runs tie in the order.
proof fn ranking_is_unique(first: [Reread], second: [Reread], worries: [Worry?]) {
  require ranks_bytes(first, worries) and ranks_bytes(second, worries)
  claim first == second

  prove every run in first { second.has(run) }
  prove every run in second { first.has(run) }
}

proof fn has_same_bit(
  listed: DisputedBit,
  first: [DisputedBit],
  second: [DisputedBit],
  a: [Reading],
  b: [Reading],
  message: [u8],
) {
  require read_alike(a, b, message.size) and vote_alike(a, b, message.size) and first.has(listed)
  require names_sources(first, a, message) and describes_votes(first, a)
  require names_sources(second, b, message) and describes_votes(second, b)
  claim second.has(listed)

  prove every index in 0..a.size {
    a[index].reads(listed.position, listed.value) == b[index].reads(listed.position, listed.value)
  }

  prove every other in second {
    if other.position == listed.position { other == listed }
  } by {
    prove every index in 0..a.size {
      listed.sources.has(index) == a[index].reads(listed.position, listed.value)
    }

    prove every index in 0..a.size {
      other.sources.has(index) == b[index].reads(listed.position, listed.value)
    }

    prove every index in other.sources { listed.sources.has(index) }
    prove every index in listed.sources { other.sources.has(index) }
    same_members_sorted(other.sources, listed.sources, (x, y) => x < y)
  }
}

proof fn disputed_bits_are_alike(
  first: [DisputedBit],
  second: [DisputedBit],
  a: [Reading],
  b: [Reading],
  message: [u8],
) {
  require read_alike(a, b, message.size) and vote_alike(a, b, message.size)
  require names_sources(first, a, message) and describes_votes(first, a)
  require names_sources(second, b, message) and describes_votes(second, b)
  claim first == second

  prove every listed in first { second.has(listed) } by {
    has_same_bit(listed, first, second, a, b, message)
  }

  same_members_sorted(first, second, (x, y) => x.position < y.position)
}

proof fn all_votes_are_alike(a: [Reading], b: [Reading], size: Int) {
  require vote_alike(a, b, size)
  claim every first: Vote {
    every second: Vote {
      if is_vote_of(first, a, size) and is_vote_of(second, b, size) { first == second }
    }
  } by {
    votes_are_alike(a, b, size, first, second)
  }
}

proof fn lost_votes_are_alike(
  a: [Reading],
  b: [Reading],
  ballot: Vote,
  first: [List<Size>],
  second: [List<Size>],
) {
  require read_alike(a, b, ballot.message.size)
  require lists_all_lost_votes(first, a, ballot) and lists_all_lost_votes(second, b, ballot)
  claim first == second

  prove every index in 0..a.size { first[index] == second[index] } by {
    same_ranks(first[index], second[index], ballot.disputes.size)
  }
}

proof fn all_lost_votes_are_alike(a: [Reading], b: [Reading], size: Int) {
  require read_alike(a, b, size)
  claim every ballot: Vote {
    every first: List<List<Size>> {
      every second: List<List<Size>> {
        if ballot.message.size == size
            and lists_all_lost_votes(first, a, ballot)
            and lists_all_lost_votes(second, b, ballot) {
          first == second
        }
      }
    }
  } by {
    lost_votes_are_alike(a, b, ballot, first, second)
  }
}

proof fn contests_are_alike(a: [Reading], b: [Reading], size: Int) {
  require read_alike(a, b, size)
  claim every at in 0..size { is_contested(a, at) == is_contested(b, at) }
}

proof fn joins_are_alike(a: [Reading], b: [Reading], gap: Size, size: Int) {
  require every at in 0..size {
    is_hole(a, at) == is_hole(b, at)
      and has_conflict(a, at) == has_conflict(b, at)
      and is_contested(a, at) == is_contested(b, at)
  }

  claim every at in 0..=size { is_joined(a, gap, size, at) == is_joined(b, gap, size, at) }

  prove every at in 0..=size { is_bridged(a, gap, size, at) == is_bridged(b, gap, size, at) }
}

proof fn spans_are_alike(
  a: [Reading],
  b: [Reading],
  gap: Size?,
  size: Int,
  first: [Span],
  second: [Span],
) {
  require read_alike(a, b, size) and vote_alike(a, b, size)
  require lists_stretches(first, a, gap, size) and lists_stretches(second, b, gap, size)
  claim first == second

  prove every at in 0..size {
    is_hole(a, at) == is_hole(b, at) and has_conflict(a, at) == has_conflict(b, at)
  } by {
    prove is_hole(a, at) != (was_read_as(a, at * 8, true) or was_read_as(a, at * 8, false))
  }

  contests_are_alike(a, b, size)
  if gap is some(gap_size) { joins_are_alike(a, b, gap_size, size) }
}

proof fn all_spans_are_alike(a: [Reading], b: [Reading], gap: Size?, size: Int) {
  require read_alike(a, b, size) and vote_alike(a, b, size)
  claim every first: List<Span> {
    every second: List<Span> {
      if lists_stretches(first, a, gap, size) and lists_stretches(second, b, gap, size) {
        first == second
      }
    }
  } by {
    spans_are_alike(a, b, gap, size, first, second)
  }
}

proof fn stretch_is_alike(
  first: Stretch,
  second: Stretch,
  a: [Reading],
  b: [Reading],
  message: [u8],
) {
  require read_alike(a, b, message.size) and vote_alike(a, b, message.size)
  require first.span == second.span and 0 <= first.span.start and first.span.end <= message.size
  require is_traced(first, a, message) and is_traced(second, b, message)
  claim first == second

  prove every index in 0..a.size {
    is_source(a[index], first.span, message) == is_source(b[index], first.span, message)
  }

  prove every index in first.sources {
    index < a.size and first.sources.has(index) and second.sources.has(index)
  }

  prove every index in second.sources {
    index < a.size and second.sources.has(index) and first.sources.has(index)
  }

  same_members_sorted(first.sources, second.sources, (x, y) => x < y)
}

proof fn stretches_are_alike(
  first: [Stretch],
  second: [Stretch],
  a: [Reading],
  b: [Reading],
  gap: Size?,
  message: [u8],
) {
  require read_alike(a, b, message.size) and vote_alike(a, b, message.size)
  require describes_stretches(first, a, gap, message)
    and describes_stretches(second, b, gap, message)
  claim first == second

  spans = first.map(stretch => stretch.span)
  spans_are_alike(a, b, gap, message.size, spans, second.map(stretch => stretch.span))
  prove every index in 0..first.size { first[index] == second[index] } by {
    stretch_is_alike(first[index], second[index], a, b, message)
  }
}

spec fn end_alike(first: Outcome, second: Outcome) -> Bool {
  match (first, second) {
    (:recovered(x), :recovered(y)) =>
      x.message == y.message and x.tries == y.tries and x.doubt == y.doubt
    (:out_of_budget(x), :out_of_budget(y)) => x.tries == y.tries
    (:exhausted(x), :exhausted(y)) => x.tries == y.tries
    else => false
  }
}

spec fn has_true_details(
  outcome: Outcome,
  readings: [Reading],
  gap: Size?,
  start: Int,
  size: Int,
) -> Bool {
  match outcome {
    :recovered(recovery) => recovery.message.size == size
      and names_sources(recovery.disputed, readings, recovery.message)
      and describes_votes(recovery.disputed, readings)
      and describes_stretches(recovery.stretches, readings, gap, recovery.message)
    :out_of_budget(advice) =>
      ranks_bytes(advice.rereads, worries_if_cut_short(readings, start, size))
    :exhausted(advice) => ranks_bytes(advice.rereads, worries_if_exhausted(readings, start, size))
  }
}

proof fn outcomes_are_alike(
  first: Outcome?,
  second: Outcome?,
  a: [Reading],
  b: [Reading],
  gap: Size?,
  start: Int,
  size: Int,
) {
  require read_alike(a, b, size) and vote_alike(a, b, size)
  require (first is none) == (second is none)
  require if first is some(x) and second is some(y) {
    end_alike(x, y)
      and has_true_details(x, a, gap, start, size)
      and has_true_details(y, b, gap, start, size)
  }

  claim first == second

  worries_are_alike(a, b, start, size)
  if first is some(:recovered(x)) and second is some(:recovered(y)) {
    disputed_bits_are_alike(x.disputed, y.disputed, a, b, x.message)
    stretches_are_alike(x.stretches, y.stretches, a, b, gap, x.message)
  }

  if first is some(:out_of_budget(x)) and second is some(:out_of_budget(y)) {
    ranking_is_unique(x.rereads, y.rereads, worries_if_cut_short(a, start, size))
  }

  if first is some(:exhausted(x)) and second is some(:exhausted(y)) {
    ranking_is_unique(x.rereads, y.rereads, worries_if_exhausted(a, start, size))
  }
}
