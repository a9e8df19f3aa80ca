// Tries candidate messages against the user's check, least doubtful first.
//
// The search works from the `Vote`, and not from the readings. It knows a dispute by its rank,
// which is its place in the order of margins, and a copy by the ranks of the votes that it lost.
// Those are its `lost_votes`, and overruling them gives its own candidate. Changes have ranks too,
// in a separate list.
//
//   search.stet     calls the check, and keeps to the budget
//   walk.stet       gives each candidate once, first from splices.stet and then overrules.stet
//   splices.stet    makes a message from a set of the changes that changes.stet ranks
//   overrules.stet  makes a message from a set of votes
//   versions.stet   tells the walk which sets of votes it has already given as splices
//   order.stet      orders either kind of set, with the copies' own first among equals
//   rank_sets.stet  lists sets for that order by doubt, except those that rivals.stet forbids
//
// merge's claims are about the readings. A term that ends in `_by_ranks` says the same as its
// namesake there, but of a `Vote` and its ranks, and proofs/search.stet connects the two.

import ./bits { agree, bit, same_bits }
import ./overflow { too_heavy }
import ./overrules {
  doubt_against, goes_ahead_by_ranks, is_among, is_candidate, is_overruled,
  is_own_candidate_by_ranks, is_too_heavy, ranks_of, ranks_tell_apart,
}
import ./rank_sets { is_set, same_ranks }
import ./reading { Reading, Span }
import ./stretches {
  covers_conflicts, has_conflict, has_few_splices, has_own_version, has_voted_version,
  is_less_doubtful, is_splice, lists_stretches,
}
import ./terms {
  are_even_pair, doubt_at, doubt_in, goes_ahead, is_disputed, is_hole, is_own_candidate, is_voted,
  keeps_agreed_bits, winner,
}
import ./versions { can_splice, follows, is_splice_by_ranks }
import ./vote { Panel, Vote, lists_disputes, lists_lost_votes }
import ./walk { Walk, is_less_doubtful_by_ranks }

part proofs/search

pub type Ending = found(message: List<u8>, doubt: Int) | out_of_budget | exhausted
pub data Report { ending: Ending, tries: Size }

// The voted message often passes, so nothing else is worked out until it has been refused.
pub fn search<E>(
  panel: Panel,
  vote: Vote,
  stretches: [Span],
  check: fn([u8]) -> Bool fails E,
  budget: Size,
) -> Report fails E {
  proved require vote.message.size == panel.size
    and panel.leaves_header(vote)
    and hold_lost_votes(stretches, vote, panel.amended)

  if budget == 0 { return Report { ending: :out_of_budget, tries: 0 } }
  if try_candidate(vote.message, check) {
    return Report { ending: :found(vote.message, 0), tries: 1 }
  }

  search_further(vote, all_lost_votes(panel, vote), stretches, check, budget)
}

// Tries the candidates other than the voted message. The budget and the report count that try too.
fn search_further<E>(
  vote: Vote,
  take lost_votes: List<List<Size>>,
  stretches: [Span],
  check: fn([u8]) -> Bool fails E,
  budget: Size,
) -> Report fails E {
  require budget > 0
  proved require can_splice(vote, lost_votes, stretches)

  // The check only sees candidates, and never the same one twice.
  claim before try_candidate(message, _) { is_alternative(vote, message) }
  claim before try_candidate(message, _) {
    every try_candidate(earlier, _) returned _ { earlier != message }
  }

  // A candidate is tried only after all that are less doubtful.
  claim before try_candidate(message, _) {
    every other: List<u8> {
      if is_alternative(vote, other)
          and is_less_doubtful_by_ranks(vote, old lost_votes, stretches, other, message) {
        was_refused(other)
      }
    }
  }

  // Among equals, the copies' own candidates come first, in order.
  claim before try_candidate(message, _) {
    every other: List<u8> {
      if other != vote.message and goes_ahead_by_ranks(vote, old lost_votes, other, message) {
        was_refused(other)
      }
    }
  }

  claim if succeeds and result.ending is not :found(_, _) and budget >= 2 {
    every other: List<u8> {
      if is_second(vote, old lost_votes, other) { was_refused(other) }
    }
  }

  // A budget of the number of splices is enough to try them all.
  claim if succeeds
      and result.ending is :out_of_budget
      and has_few_splices_by_ranks(vote, old lost_votes, stretches, budget) {
    every other: List<u8> {
      if other != vote.message and is_splice_by_ranks(vote, old lost_votes, stretches, other) {
        was_refused(other)
      }
    }
  }

  // The calls that these claims name are calls of the check that was given.
  claim every try_candidate(message, _) returned is_good {
    check(message) returns answer and answer == is_good
  }

  // The search stops at a candidate that passes, and returns it, or at a check that fails.
  claim before try_candidate(_, _) { were_all_refused() }
  claim succeeds == try_candidate never failed
  claim if succeeds and result.ending is not :found(_, _) { were_all_refused() }
  claim if succeeds and result.ending is :found(message, _) { passed_only(message) }

  // The budget is kept, and the report says truly why the search ended.
  claim 1 + try_candidate.calls.size <= budget
  claim if succeeds { result.tries == 1 + try_candidate.calls.size }
  claim if succeeds and result.ending is :found(message, its_doubt) {
    is_alternative(vote, message)
      and its_doubt == doubt_against(vote, message)
      and has_passed(message)
  }

  claim if succeeds and result.ending is :found(message, _) {
    every other: List<u8> {
      if is_alternative(vote, other)
          and is_less_doubtful_by_ranks(vote, old lost_votes, stretches, other, message) {
        was_refused(other)
      }
    }
  }

  claim if succeeds and result.ending is :out_of_budget {
    result.tries == budget
      and any other: List<u8> { is_alternative(vote, other) and not was_refused(other) }
  }

  claim if succeeds and result.ending is :exhausted {
    every other: List<u8> {
      if is_alternative(vote, other) { was_refused(other) }
    }
  }

  claim before too_heavy() { is_too_heavy(vote) }

  var walk = Walk(vote, lost_votes, stretches), tries: Size = 1
  loop {
    decreases budget - tries
    invariant tries == 1 + try_candidate.calls.size and tries <= budget and tries == walk.given.size
    invariant walk.vote() == vote
      and walk.lost_votes() == old lost_votes
      and walk.stretches == stretches
    invariant walk.given.has(vote.message)
    invariant every try_candidate(earlier, _) returned _ { walk.given.has(earlier) }
    invariant every other: List<u8> {
      if other != vote.message and walk.given.has(other) { was_refused(other) }
    }

    invariant has_splices_first(walk.given, vote, old lost_votes, stretches)

    spec given = walk.given
    doubt = walk.next() else return Report { ending: :exhausted, tries }
    proof splices_stay_first(given, walk.message(), vote, old lost_votes, stretches)
    if tries == budget { return Report { ending: :out_of_budget, tries } }

    tries += 1
    if try_candidate(walk.message(), check) {
      return Report { ending: :found(walk.message(), doubt), tries }
    }
  }
}

// For each copy, the ranks of the votes that it lost, which its own candidate overrules.
fn all_lost_votes(panel: Panel, vote: Vote) -> List<List<Size>> {
  proved require vote.message.size == panel.size and panel.leaves_header(vote)
  claim lists_all_lost_votes(result, panel.amended, vote)
  claim every ranks in result { is_set(ranks, vote.disputes.size) }
  claim every other: List<u8> {
    every message: List<u8> {
      if is_true_to(vote, panel.amended)
          and is_candidate(vote, message)
          and goes_ahead(panel.amended, other, message) {
        goes_ahead_by_ranks(vote, result, other, message)
      }
    }
  } by {
    priority_is_true(vote, panel.amended, result, other, message)
  }

  claim if is_true_to(vote, panel.amended) and are_even_pair(panel.amended) {
    panel.amended[0].bytes == vote.message
      and (panel.amended[1].bytes == vote.message
        or is_second(vote, result, panel.amended[1].bytes))
  } by {
    pair_comes_first(vote, panel.amended, result)
  }

  List.filled_by(panel.readings.size, index => panel.lost_votes(index, vote))
}

// Claims can't name the calls of a closure, so they name this function's.
pub fn try_candidate<E>(message: [u8], check: fn([u8]) -> Bool fails E) -> Bool fails E {
  claim if check(message) returns answer { succeeds and result == answer } else { fails }

  check(message)
}

pub spec fn was_refused(message: [u8]) -> Bool {
  any try_candidate(tried, _) returned false { tried == message }
}

pub spec fn has_passed(message: [u8]) -> Bool {
  any try_candidate(tried, _) returned true { tried == message }
}

pub spec fn were_all_refused() -> Bool {
  try_candidate never failed and every try_candidate(_, _) returned is_good { not is_good }
}

pub spec fn passed_only(message: [u8]) -> Bool {
  every try_candidate(tried, _) returned is_good { is_good == (tried == message) }
}

pub spec fn lists_all_lost_votes(
  lost_votes: [List<Size>],
  readings: [Reading],
  vote: Vote,
) -> Bool {
  opaque

  lost_votes.size == readings.size and every index, ranks in lost_votes {
    lists_lost_votes(ranks, readings[index], vote, vote.disputes.size)
  }
}

spec fn is_alternative(vote: Vote, message: [u8]) -> Bool {
  is_candidate(vote, message) and message != vote.message
}
