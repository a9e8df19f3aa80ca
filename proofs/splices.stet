// Splices and sets of changes without rivals correspond one to one, and have the same doubt.

part of splices

// Whether a candidate differs from the voted message only in the stretches.
spec fn stays_inside(message: [u8], vote: Vote, stretches: [Span]) -> Bool {
  opaque

  claim if result { message.size == vote.message.size }

  is_candidate(vote, message) and every position in 0..message.size * 8 {
    is_inside(position / 8, stretches) or bit(message, position) == bit(vote.message, position)
  }
}

spec fn Pieces.come_from(self, lost_votes: [List<Size>]) -> Bool {
  opaque

  lost_votes.size == @own_candidates.size and every index, ranks in lost_votes {
    is_set(ranks, @vote.disputes.size)
      and differs_at(@own_candidates[index], @vote.message, @vote, ranks)
  }
}

spec fn Pieces.have_own_sets(self, sets: [List<Size>]) -> Bool {
  sets.size == @own_candidates.size and every index, message in @own_candidates {
    @can_make(message) and sets[index] == @found_in(message)
  }
}

spec fn Pieces.list_by_copy(self, sets: [List<Size>], count: Int) -> Bool {
  count <= @changes.size and sets.size == @own_candidates.size and every index, ranks in sets {
    is_set(ranks, count)
      and every rank in 0..count { ranks.has(rank) == @changes[rank].is_from(index) }
  }
}

spec fn Pieces.are_ranked_by(self, doubts: [Doubt], groups: [Size]) -> Bool {
  doubts.size == @changes.size and groups.size == @changes.size and every rank, change in @changes {
    doubts[rank] == change.doubt() and groups[rank] == change.start_bit()
  }
}

// Whether these changes can be made together.
spec fn Pieces.fit(self, ranks: [Size]) -> Bool {
  opaque

  is_set(ranks, @changes.size) and every j in 0..ranks.size {
    every i in 0..j {
      @changes[ranks[i]].start_bit() != @changes[ranks[j]].start_bit()
    }
  }
}

// Whether a change overrules the vote on one bit.
spec fn Pieces.flips(self, change: Change, position: Int) -> Bool {
  change.start_bit() <= position < change.end_bit() and match change {
    :version(version) => version.first_copy() < @own_candidates.size
      and bit(@own_candidates[version.first_copy()], position) != bit(@vote.message, position)
    :guess(_) => true
  }
}

spec fn Pieces.any_flips(self, ranks: [Size], position: Int) -> Bool {
  any rank in ranks { rank < @changes.size and @flips(@changes[rank], position) }
}

// Whether a message is the voted one with just these changes.
spec fn Pieces.make(self, ranks: [Size], message: [u8]) -> Bool {
  message.size == @vote.message.size and every position in 0..message.size * 8 {
    (bit(message, position) != bit(@vote.message, position)) == @any_flips(ranks, position)
  }
}

// Whether a message has a change, whatever it has elsewhere.
spec fn Pieces.is_made(self, change: Change, message: [u8]) -> Bool {
  every position in change.start_bit()..change.end_bit() {
    (bit(message, position) != bit(@vote.message, position)) == @flips(change, position)
  }
}

// This is `is_splice_by_ranks`, in terms of bytes.
spec fn Pieces.can_make(self, message: [u8]) -> Bool {
  opaque

  is_candidate(@vote, message) and every span in @stretches { @can_fill(span, message) }
}

spec fn Pieces.can_fill(self, span: Span, message: [u8]) -> Bool {
  agree(message, @vote.message, span.start * 8, span.end * 8)
    or any source in @own_candidates { agree(message, source, span.start * 8, span.end * 8) }
}

// The ranks of the changes that a message has.
spec fn Pieces.found_in(self, message: [u8]) -> [Size] {
  opaque

  claim is_set(result, @changes.size) and result.size <= @changes.size
  claim every rank, change in @changes { result.has(rank) == @is_made(change, message) }

  @found_below(message, @changes.size)
}

spec fn Pieces.found_below(self, message: [u8], count: Int) -> [Size] {
  require 0 <= count <= @changes.size
  claim is_set(result, count) and result.size <= count
  claim every rank in 0..count { result.has(rank) == @is_made(@changes[rank], message) }
  decreases count

  if count == 0 { return [] }
  lower = @found_below(message, count - 1)
  if @is_made(@changes[count - 1], message) { lower + [Size(count - 1)] } else { lower }
}

// Whether a change is inside the message, and any copies that it names exist.
spec fn Pieces.has_shape(self, change: Change) -> Bool {
  0 <= change.start_bit() < change.end_bit() <= @vote.message.size * 8
    and if change is :version(version) { is_set(version.copies, @own_candidates.size) }
}

// Whether a change overrules some votes and nothing else, and has their doubt and its true copies.
spec fn Pieces.is_sound(self, change: Change) -> Bool {
  opaque

  not @is_made(change, @vote.message)
    and (every position in change.start_bit()..change.end_bit() {
      if @flips(change, position) {
        any dispute in @vote.disputes { dispute.position == position }
      }
    })
    and change.doubt() == @doubt_of_change(change)
    and every index, message in @own_candidates {
      change.is_from(index) == @is_made(change, message)
    }
}

spec fn Pieces.doubt_of_change(self, change: Change) -> Int {
  @vote.disputes.sum(dispute => if @flips(change, dispute.position) { dispute.margin } else { 0 })
}

spec fn Pieces.doubt_of_set(self, ranks: [Size]) -> Int {
  @vote.disputes.sum(dispute => if @any_flips(ranks, dispute.position) {
    dispute.margin
  } else {
    0
  })
}

proof fn own_candidates_stay_inside(
  vote: Vote,
  lost_votes: [List<Size>],
  own_candidates: [List<u8>],
  stretches: [Span],
) {
  require stretches.size > 0
    and can_splice(vote, lost_votes, stretches)
    and own_candidates.size == lost_votes.size
  require every index, ranks in lost_votes {
    differs_at(own_candidates[index], vote.message, vote, ranks)
  }

  claim every index, message in own_candidates { stays_inside(message, vote, stretches) } by {
    prove differs_at(message, vote.message, vote, lost_votes[index])
  }
}

proof fn versions_agree(a: [u8], b: [u8], span: Span) {
  require 0 <= span.start <= span.end <= a.size and a.size == b.size
  claim (version_in(a, span) == version_in(b, span)) == agree(a, b, span.start * 8, span.end * 8)

  bytes_agree(a, b, span.start, span.end)
}

proof fn version_is_sound(pieces: Pieces, version: Version) {
  spec span = version.span
  spec change = Change.version(version)

  require pieces.stretches.has(span)
    and is_version(version, span, pieces.vote, pieces.own_candidates, pieces.own_candidates.size)

  claim pieces.has_shape(change) and pieces.is_sound(change)

  vote = pieces.vote
  source = pieces.own_candidates[version.first_copy()]
  versions_agree(source, vote.message, span)
  prove every index, message in pieces.own_candidates {
    change.is_from(index) == pieces.is_made(change, message)
  } by {
    versions_agree(message, source, span)
  }

  prove change.doubt() == pieces.doubt_of_change(change) by {
    filter_sum(
      vote.disputes,
      dispute => span.start <= dispute.position / 8 < span.end,
      dispute => if is_overruled(vote, source, dispute) { dispute.margin } else { 0 },
    )
  }
}

proof fn changes_are_sound(pieces: Pieces) {
  claim every change in pieces.changes { pieces.has_shape(change) and pieces.is_sound(change) } by {
    if change is :version(version) { version_is_sound(pieces, version) }
  }
}

// Two changes either don't overlap, or are different versions of one stretch.
proof fn changes_are_apart(pieces: Pieces) {
  claim every a in pieces.changes {
    every b in pieces.changes {
      a.end_bit() <= b.start_bit()
        or b.end_bit() <= a.start_bit()
        or (a.start_bit() == b.start_bit() and a.end_bit() == b.end_bit())
    }
  }
}

proof fn rivals_exclude(pieces: Pieces, i: Size, j: Size, message: [u8]) {
  require i < j < pieces.changes.size

  spec a = pieces.changes[i]
  spec b = pieces.changes[j]

  require pieces.is_made(a, message) and pieces.is_made(b, message)

  claim a.start_bit() != b.start_bit()

  if a.start_bit() == b.start_bit() {
    changes_are_sound(pieces)

    // A guess shares its position with no other change.
    prove a is :version(_) and b is :version(_)
    if a is :version(first) and b is :version(second) {
      // They'd have the same copies, and so be the same change.
      prove first.span == second.span
      prove every index, source in pieces.own_candidates {
        pieces.is_made(a, source) == pieces.is_made(b, source)
          and a.is_from(index) == b.is_from(index)
      }

      same_ranks(first.copies, second.copies, pieces.own_candidates.size)
      prove a == b
    }
  }
}

proof fn change_stands_alone(pieces: Pieces, ranks: [Size], at: Size) {
  require pieces.fit(ranks) and at < ranks.size
  claim ranks[at] < pieces.changes.size and pieces.has_shape(pieces.changes[ranks[at]])
  claim every position in 0..pieces.vote.message.size * 8 {
    change = pieces.changes[ranks[at]]
    if change.start_bit() <= position < change.end_bit() {
      not pieces.any_flips(ranks[..at], position)
        and pieces.any_flips(ranks[..at + 1], position) == pieces.flips(change, position)
        and pieces.any_flips(ranks, position) == pieces.flips(change, position)
    } else {
      pieces.any_flips(ranks[..at + 1], position) == pieces.any_flips(ranks[..at], position)
    }
  }

  changes_are_apart(pieces)
}

proof fn doubts_add_up(
  pieces: Pieces,
  doubts: [Doubt],
  groups: [Size],
  ranks: [Size],
  count: Size,
) {
  require pieces.are_ranked_by(doubts, groups) and pieces.fit(ranks) and count <= ranks.size
  claim doubt_of(ranks[..count], doubts) == pieces.doubt_of_set(ranks[..count])
  decreases count

  if count > 0 {
    doubts_add_up(pieces, doubts, groups, ranks, count - 1)
    change_stands_alone(pieces, ranks, count - 1)
    change = pieces.changes[ranks[count - 1]]
    prove change.doubt() == pieces.doubt_of_change(change) by { changes_are_sound(pieces) }
  }
}

proof fn only_heavy_splices_overflow(pieces: Pieces, doubts: [Doubt], groups: [Size]) {
  require pieces.are_ranked_by(doubts, groups)
  claim is_too_heavy(pieces.vote) or not can_overflow(doubts, groups)

  prove every ranks: List<Size> {
    if is_allowed(ranks, doubts.size, groups) {
      doubt_of(ranks, doubts) <= pieces.vote.disputes.sum(dispute => dispute.margin)
    }
  } by {
    doubts_add_up(pieces, doubts, groups, ranks, ranks.size)
  }
}

proof fn set_is_found(pieces: Pieces, ranks: [Size], message: [u8]) {
  require pieces.fit(ranks) and pieces.make(ranks, message)
  claim pieces.found_in(message) == ranks

  prove every at, rank in ranks { pieces.is_made(pieces.changes[rank], message) } by {
    change_stands_alone(pieces, ranks, at)
  }

  prove every rank, change in pieces.changes {
    if pieces.is_made(change, message) { ranks.has(rank) }
  } by {
    prove pieces.has_shape(change) and not pieces.is_made(change, pieces.vote.message) by {
      changes_are_sound(pieces)
    }

    prove any other in ranks { pieces.changes[other].start_bit() == change.start_bit() } by {
      changes_are_apart(pieces)
    }

    prove every other in ranks {
      if other != rank { pieces.changes[other].start_bit() != change.start_bit() }
    } by {
      rivals_exclude(pieces, min(rank, other), max(rank, other), message)
    }
  }

  same_ranks(pieces.found_in(message), ranks, pieces.changes.size)
}

proof fn change_fills_its_stretch(pieces: Pieces, change: Change, span: Span, message: [u8]) {
  require pieces.changes.has(change)
    and pieces.stretches.has(span)
    and pieces.is_made(change, message)
  require change.start_bit() < span.end * 8 and span.start * 8 < change.end_bit()
  claim pieces.can_fill(span, message)
}

proof fn set_makes_a_splice(pieces: Pieces, ranks: [Size], message: [u8]) {
  require pieces.found_in(message) == ranks and pieces.make(ranks, message)
  claim pieces.can_make(message)

  prove every span in pieces.stretches { pieces.can_fill(span, message) } by {
    prove every rank in ranks {
      if pieces.changes[rank].start_bit() < span.end * 8
          and span.start * 8 < pieces.changes[rank].end_bit() {
        pieces.can_fill(span, message)
      }
    } by {
      change_fills_its_stretch(pieces, pieces.changes[rank], span, message)
    }
  }
}

proof fn version_is_found(pieces: Pieces, span: Span, index: Size, message: [u8], position: Int) {
  require pieces.stretches.has(span)
    and index < pieces.own_candidates.size
    and span.start * 8 <= position < span.end * 8
  require agree(message, pieces.own_candidates[index], span.start * 8, span.end * 8)
  require bit(message, position) != bit(pieces.vote.message, position)
  claim any change in pieces.changes {
    change.start_bit() <= position < change.end_bit() and pieces.is_made(change, message)
  }

  if pieces.changes.first_where(
    change => change.start_bit() == span.start * 8 and change.is_from(index)
  ) is some(found) {
    prove pieces.is_made(found, pieces.own_candidates[index]) by { changes_are_sound(pieces) }
  }
}

proof fn flip_is_found(pieces: Pieces, message: [u8], position: Int) {
  require pieces.can_make(message) and 0 <= position < message.size * 8
  require bit(message, position) != bit(pieces.vote.message, position)
  claim any change in pieces.changes {
    change.start_bit() <= position < change.end_bit() and pieces.is_made(change, message)
  }

  if pieces.stretches.first_where(span => span.start <= position / 8 < span.end) is some(stretch) {
    if pieces.own_candidates.find_where(
      source => agree(message, source, stretch.start * 8, stretch.end * 8)
    ) is some(index) {
      version_is_found(pieces, stretch, index, message, position)
    }
  }
}

proof fn splice_is_a_set(pieces: Pieces, message: [u8]) {
  require pieces.can_make(message)

  spec ranks = pieces.found_in(message)
  claim pieces.fit(ranks) and pieces.make(ranks, message)

  prove every j in 0..ranks.size {
    every i in 0..j {
      pieces.changes[ranks[i]].start_bit() != pieces.changes[ranks[j]].start_bit()
    }
  } by {
    rivals_exclude(pieces, ranks[i], ranks[j], message)
  }

  prove every position in 0..message.size * 8 {
    if bit(message, position) != bit(pieces.vote.message, position) {
      pieces.any_flips(ranks, position)
    }
  } by {
    flip_is_found(pieces, message, position)
  }
}

proof fn set_names_one_splice(pieces: Pieces, ranks: [Size], message: [u8]) {
  require pieces.fit(ranks) and pieces.make(ranks, message)
  claim pieces.can_make(message) and pieces.found_in(message) == ranks
  claim every other: List<u8> {
    if pieces.can_make(other) and pieces.found_in(other) == ranks { other == message }
  } by {
    splice_is_a_set(pieces, other)
    same_bits(other, message)
  }

  set_is_found(pieces, ranks, message)
  set_makes_a_splice(pieces, ranks, message)
}

proof fn splices_are_sets(pieces: Pieces, doubts: [Doubt], groups: [Size]) {
  require pieces.are_ranked_by(doubts, groups)
  claim every ranks: List<Size> { pieces.fit(ranks) == is_allowed(ranks, doubts.size, groups) }
  claim every message: List<u8> {
    if pieces.can_make(message) {
      is_allowed(pieces.found_in(message), doubts.size, groups)
        and doubt_of(pieces.found_in(message), doubts) == doubt_against(pieces.vote, message)
    }
  } by {
    ranks = pieces.found_in(message)
    splice_is_a_set(pieces, message)
    doubts_add_up(pieces, doubts, groups, ranks, ranks.size)
  }
}

proof fn bytes_and_ranks_agree(pieces: Pieces, lost_votes: [List<Size>]) {
  require pieces.come_from(lost_votes)
  claim lost_votes.size == pieces.own_candidates.size
  claim every message: List<u8> {
    pieces.can_make(message)
      == is_splice_by_ranks(pieces.vote, lost_votes, pieces.stretches, message)
  } by {
    prove every span in pieces.stretches {
      every index in 0..lost_votes.size {
        follows(pieces.vote, lost_votes[index], message, span)
          == agree(message, pieces.own_candidates[index], span.start * 8, span.end * 8)
      }
    }
  }

  claim every index, source in pieces.own_candidates {
    every message: List<u8> {
      is_own_candidate_by_ranks(pieces.vote, lost_votes, index, message) == (message == source)
    }
  } by {
    set_names_one_candidate(pieces.vote, lost_votes[index], source)
  }
}

proof fn copies_have_their_changes(pieces: Pieces, sets: [List<Size>]) {
  require pieces.list_by_copy(sets, pieces.changes.size)
  claim pieces.have_own_sets(sets) and every ranks in sets { pieces.fit(ranks) }

  prove every index, message in pieces.own_candidates {
    pieces.can_make(message) and sets[index] == pieces.found_in(message) and pieces.fit(sets[index])
  } by {
    splice_is_a_set(pieces, message)
    changes_are_sound(pieces)
    same_ranks(sets[index], pieces.found_in(message), pieces.changes.size)
  }
}

proof fn own_sets_go_first(
  pieces: Pieces,
  lost_votes: [List<Size>],
  sets: [List<Size>],
  message: List<u8>,
) {
  require message.size <= Size.max_items()
  require pieces.come_from(lost_votes) and pieces.have_own_sets(sets) and pieces.can_make(message)
  claim every other: List<u8> {
    if goes_ahead_by_ranks(pieces.vote, lost_votes, other, message) {
      doubt_against(pieces.vote, other) <= doubt_against(pieces.vote, message)
        and any index, ranks in sets {
          ranks == pieces.found_in(other)
            and every earlier in 0..=index { sets[earlier] != pieces.found_in(message) }
        }
    }
  }

  bytes_and_ranks_agree(pieces, lost_votes)
  prove every index, source in pieces.own_candidates {
    source == message or sets[index] != pieces.found_in(message)
  } by {
    splice_is_a_set(pieces, message)
    set_names_one_splice(pieces, pieces.found_in(message), message)
  }
}
