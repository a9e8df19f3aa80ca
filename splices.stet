// Makes each splice in turn, smallest sum of margins first. A splice is a set of changes, so
// `Order` lists them just as it lists sets of votes, with the versions of one stretch as rivals.

import ./bits { agree, bit, bytes_agree, flip, same_bits }
import ./changes { Change, Version, is_version, lists_changes, rank_changes, version_in }
import ./order { Order }
import ./overflow { too_heavy }
import ./overrules {
  differs_at, doubt_against, flip_votes, goes_ahead_by_ranks, is_candidate, is_overruled,
  is_own_candidate_by_ranks, is_too_heavy, set_names_one_candidate,
}
import ./rank_sets { Doubt, RankSets, can_overflow, doubt_of, is_allowed, is_set, same_ranks }
import ./reading { Span, are_apart, is_inside }
import ./versions { can_splice, follows, is_splice_by_ranks }
import ./vote { Vote }

part proofs/splices

// What splices are made from.
type Pieces {
  vote: read Vote,
  stretches: [Span],
  own_candidates: List<List<u8>>,
  changes: List<Change>,
}
  claim are_apart(@stretches, @vote.message.size)
  claim every message in @own_candidates { stays_inside(message, @vote, @stretches) }
  claim lists_changes(@changes, @vote, @own_candidates, @stretches, @stretches.size)

// `message` is the latest splice, and `ranks` has its changes.
pub type Splices {
  pieces: Pieces,
  pub readonly lost_votes: ProofOnly<List<List<Size>>>,
  order: Order,
  pub readonly message: List<u8>,
  ranks: List<Size>,
}
  claim @pieces.come_from(@lost_votes) and @pieces.have_own_sets(@order.own_sets)
  claim @pieces.are_ranked_by(@order.rest.doubts, @order.rest.rivals.groups)
  claim @pieces.fit(@ranks) and @pieces.make(@ranks, @message)

// Begins at the voted message. `lost_votes` has the ranks of the votes that each copy lost.
pub fn Splices.new(vote: Vote, lost_votes: [List<Size>], stretches: [Span]) -> Splices {
  from vote, stretches
  proved require stretches.size > 0 and can_splice(vote, lost_votes, stretches)
  claim result.vote() == vote
    and result.lost_votes == lost_votes
    and result.stretches() == stretches
  claim every other: List<u8> { result.has_given(other) == (other == vote.message) }
  claim before too_heavy() { is_too_heavy(vote) }

  own_candidates = lost_votes.map(ranks => own_candidate(vote, ranks))
  proof own_candidates_stay_inside(vote, lost_votes, own_candidates, stretches)
  ranked = rank_changes(vote, own_candidates, stretches)

  // Only versions of the same stretch share a position, so it can name their group of rivals.
  groups = ranked.map(change => change.position())
  sets = RankSets(ranked.map(change => change.doubt()), groups)
  pieces = Pieces { vote, stretches, own_candidates, changes: ranked }
  proof only_heavy_splices_overflow(pieces, sets.doubts, sets.rivals.groups)
  proof splices_are_sets(pieces, sets.doubts, sets.rivals.groups)
  proof set_names_one_splice(pieces, [], vote.message)
  order = Order(sets, pieces.own_sets())
  Splices { pieces, lost_votes: proof_only(lost_votes), order, message: vote.message, ranks: [] }
}

// Moves on to the next splice, and returns its doubt.
pub fn Splices.next(edit self) -> Int? {
  claim @vote() == (old self).vote()
    and @lost_votes == old @lost_votes
    and @stretches() == (old self).stretches()
  claim before too_heavy() { is_too_heavy((old self).vote()) }

  // Each splice is given once, with its true doubt.
  claim if result is some(doubt) {
    is_splice_by_ranks(@vote(), @lost_votes, @stretches(), @message)
      and doubt == doubt_against(@vote(), @message)
      and not (old self).has_given(@message)
  }

  claim every other: List<u8> {
    @has_given(other) == ((old self).has_given(other) or (result is not none and other == @message))
  }

  // While any splice is left, one is given, and that splice shouldn't have gone first.
  claim every other: List<u8> {
    if is_splice_by_ranks(@vote(), @lost_votes, @stretches(), other)
        and not (old self).has_given(other) {
      result is some(doubt)
        and doubt <= doubt_against(@vote(), other)
        and not goes_ahead_by_ranks(@vote(), @lost_votes, other, @message)
    }
  }

  proof only_heavy_splices_overflow(@pieces, @order.rest.doubts, @order.rest.rivals.groups)
  proof splices_are_sets(@pieces, @order.rest.doubts, @order.rest.rivals.groups)
  proof bytes_and_ranks_agree(@pieces, @lost_votes)
  splice = try @order.next()
  @pieces.undo(edit @message, @ranks)
  @pieces.apply(edit @message, splice.ranks)
  proof set_names_one_splice(@pieces, splice.ranks, @message)
  proof own_sets_go_first(@pieces, @lost_votes, @order.own_sets, @message)
  @ranks = take splice.ranks
  splice.doubt
}

fn own_candidate(vote: Vote, ranks: [Size]) -> List<u8> {
  proved require is_set(ranks, vote.disputes.size)
  claim differs_at(result, vote.message, vote, ranks)

  var message = copy vote.message
  flip_votes(edit message, vote, ranks)
  message
}

// For each copy, the ranks of the changes that make its own candidate.
fn Pieces.own_sets(self) -> List<List<Size>> {
  claim @have_own_sets(result) and every ranks in result { @fit(ranks) }

  var sets = List.filled(@own_candidates.size, List<Size>())
  for rank, change in @changes {
    invariant @list_by_copy(sets, rank)

    if change is :version(version) { add_to_each(edit sets, version.copies, rank) }
  }

  proof copies_have_their_changes(self, sets)
  sets
}

fn add_to_each(edit sets: [List<Size>], indexes: [Size], rank: Size) {
  proved require is_set(indexes, sets.size)
  claim every index, ranks in old sets {
    sets[index] == if indexes.has(index) { ranks + [rank] } else { ranks }
  }

  for index in indexes { sets[index].push(rank) }
}

// A version is copied whole, which for a long burst is far faster than overruling its votes.
fn Pieces.apply(self, edit message: [u8], ranks: [Size]) {
  proved require @fit(ranks) and @make([], message)
  claim @make(ranks, message)

  for done, rank in ranks {
    // The message has just the changes that are done.
    invariant @make(ranks[..done], message)

    // The changes don't overlap, so making one leaves the earlier ones as they are.
    proof change_stands_alone(self, ranks, done)
    match @changes[rank] {
      :version(version) =>
        copy_stretch(edit message, @own_candidates[version.first_copy()], version.span)
      :guess(dispute) => flip(edit message, dispute.position)
    }
  }
}

fn Pieces.undo(self, edit message: [u8], ranks: [Size]) {
  proved require @fit(ranks) and @make(ranks, message)
  claim @make([], message)

  for left in reverse 0..ranks.size {
    invariant @make(ranks[..left], message)

    proof change_stands_alone(self, ranks, left)
    match @changes[ranks[left]] {
      :version(version) => copy_stretch(edit message, @vote.message, version.span)
      :guess(dispute) => flip(edit message, dispute.position)
    }
  }
}

fn copy_stretch(edit message: [u8], source: [u8], span: Span) {
  proved require source.size == message.size and 0 <= span.start < span.end <= message.size
  claim every position in 0..message.size * 8 {
    bit(message, position)
      == if span.start * 8 <= position < span.end * 8 {
        bit(source, position)
      } else {
        bit(old message, position)
      }
  }

  message[span.start..span.end].copy_from(span.of(source))
}

// These are what it was made from.
pub spec fn Splices.vote(self) -> Vote { @pieces.vote }
pub spec fn Splices.stretches(self) -> [Span] { @pieces.stretches }

// Whether a message is the voted one, or one that `next` has moved to.
pub spec fn Splices.has_given(self, message: [u8]) -> Bool {
  opaque

  @pieces.can_make(message) and @order.has_given(@pieces.found_in(message))
}
