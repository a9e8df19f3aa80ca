// Visits each candidate after the voted message once: first the splices, and then the others.

import ./overflow { too_heavy }
import ./overrules { Overrules, doubt_against, goes_ahead_by_ranks, is_candidate, is_too_heavy }
import ./reading { Span }
import ./splices { Splices }
import ./versions { Versions, can_splice, is_splice_by_ranks, own_candidates_are_splices }
import ./vote { Vote }

// With no stretches, the walk is `plain`, since there's no version to splice.
type Stage = plain | splicing(Splices) | after_splices(Versions)

// `given` has the voted message, and each one that `next` has moved to.
pub type Walk {
  pub readonly stretches: [Span],
  pub readonly given: ProofOnly<List<List<u8>>>,
  stage: Stage,
  rest: Overrules,
}
  claim can_splice(@rest.vote, @rest.order.own_sets, @stretches)
    and @stage.suits(@rest.vote, @rest.order.own_sets, @stretches)
  claim every other: List<u8> {
    @given.has(other) == (@stage.has_given(other) or @rest.has_given(other))
  }
  claim if @stage is :splicing(splices) {
    every other: List<u8> {
      if @rest.has_given(other) { splices.has_given(other) }
    }
  }

// `lost_votes` has the ranks of the votes that each copy lost.
pub fn Walk.new(vote: Vote, take lost_votes: List<List<Size>>, stretches: [Span]) -> Walk {
  proved require can_splice(vote, lost_votes, stretches)
  claim result.vote() == vote
    and result.lost_votes() == old lost_votes
    and result.stretches == stretches
  claim result.given == [vote.message]
  claim before too_heavy() { is_too_heavy(vote) }

  stage: Stage = if stretches.is_empty() {
    :plain
  } else {
    :splicing(Splices(vote, lost_votes, stretches))
  }

  Walk { stretches, given: proof_only([vote.message]), stage, rest: Overrules(vote, lost_votes) }
}

pub fn Walk.message(self) -> [u8] {
  if @stage is :splicing(splices) { splices.message } else { @rest.message }
}

// Moves on to the next candidate, and returns its doubt.
pub fn Walk.next(edit self) -> Int? {
  claim @vote() == (old self).vote()
    and @lost_votes() == (old self).lost_votes()
    and @stretches == old @stretches
  claim before too_heavy() { is_too_heavy((old self).vote()) }

  // Each candidate is given once, with its true doubt.
  claim if result is some(doubt) {
    is_candidate(@vote(), @message())
      and doubt == doubt_against(@vote(), @message())
      and not (old @given).has(@message())
      and @given == old @given + [@message()]
  } else {
    @given == old @given
  }

  // While any candidate is left, one is given, and that candidate shouldn't have gone first.
  claim every other: List<u8> {
    if is_candidate(@vote(), other) and not (old @given).has(other) {
      result is not none
        and not is_less_doubtful_by_ranks(@vote(), @lost_votes(), @stretches, other, @message())
        and not goes_ahead_by_ranks(@vote(), @lost_votes(), other, @message())
    }
  }

  proof own_candidates_are_splices(@rest.vote, @rest.order.own_sets, @stretches)
  if edit @stage is :splicing(splices) {
    if splices.next() is some(doubt) {
      @given = proof_only(@given + [splices.message])
      return doubt
    }

    @stage = :after_splices(Versions(@rest.vote, @rest.order.own_sets, @stretches))
  }

  doubt = try next_untried(edit @rest, @stage, @given)
  @given = proof_only(@given + [@rest.message])
  doubt
}

// Moves on to the next candidate that wasn't tried as a splice. Each one that's passed over is in
// `given`, which shows that this ends.
fn next_untried(edit rest: Overrules, stage: Stage, given: ProofOnly<List<List<u8>>>) -> Int? {
  proved require stage is :plain
    or (stage is :after_splices(versions) and versions.vote == rest.vote)
  proved require every other: List<u8> {
    if stage.has_given(other) { given.has(other) }
  }

  claim rest.vote == old rest.vote and rest.order.own_sets == old rest.order.own_sets
  claim before too_heavy() { is_too_heavy(old rest.vote) }
  claim if result is some(doubt) {
    is_candidate(rest.vote, rest.message)
      and doubt == doubt_against(rest.vote, rest.message)
      and not (old rest).has_given(rest.message)
      and not stage.has_given(rest.message)
  }

  claim every other: List<u8> {
    stage.has_given(other)
      or rest.has_given(other)
        == ((old rest).has_given(other) or (result is not none and other == rest.message))
  }

  claim every other: List<u8> {
    if is_candidate(rest.vote, other)
        and not (old rest).has_given(other)
        and not stage.has_given(other) {
      result is some(doubt)
        and doubt <= doubt_against(rest.vote, other)
        and not goes_ahead_by_ranks(rest.vote, rest.order.own_sets, other, rest.message)
    }
  }

  spec var ahead = given[..]
  loop {
    decreases ahead.size
    invariant rest.vote == old rest.vote and rest.order.own_sets == old rest.order.own_sets
    invariant every other: List<u8> {
      if stage.has_given(other) {
        rest.has_given(other) or ahead.has(other)
      } else {
        rest.has_given(other) == (old rest).has_given(other)
      }
    }

    doubt = try rest.next()
    was_tried = stage is :after_splices(versions) and versions.is_splice(rest.ranks)
    prove was_tried == stage.has_given(rest.message)
    if not was_tried { return doubt }
    spec ahead = ahead.filter(other => other != rest.message)
  }
}

// These are what it was made from.
pub spec fn Walk.vote(self) -> Vote { @rest.vote }
pub spec fn Walk.lost_votes(self) -> [List<Size>] { @rest.order.own_sets }

// Whether `a` is a splice and `b` isn't, or else they're of one kind and `a` has the smaller sum.
pub spec fn is_less_doubtful_by_ranks(
  vote: Vote,
  lost_votes: [List<Size>],
  stretches: [Span],
  a: [u8],
  b: [u8],
) -> Bool {
  if is_splice_by_ranks(vote, lost_votes, stretches, a)
      == is_splice_by_ranks(vote, lost_votes, stretches, b) {
    doubt_against(vote, a) < doubt_against(vote, b)
  } else {
    is_splice_by_ranks(vote, lost_votes, stretches, a)
  }
}

spec fn Stage.suits(self, vote: Vote, lost_votes: [List<Size>], stretches: [Span]) -> Bool {
  match self {
    :plain => stretches.size == 0
    :splicing(splices) => splices.vote() == vote
      and splices.lost_votes == lost_votes
      and splices.stretches() == stretches
    :after_splices(versions) => versions.vote == vote
      and versions.lost_votes == lost_votes
      and versions.stretches == stretches
  }
}

// Whether a message has been given as a splice.
spec fn Stage.has_given(self, message: [u8]) -> Bool {
  match self {
    :plain => false
    :splicing(splices) => splices.has_given(message)
    :after_splices(versions) =>
      is_splice_by_ranks(versions.vote, versions.lost_votes, versions.stretches, message)
  }
}
