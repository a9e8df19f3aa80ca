// This file is only here for its proofs, and the package's users can't import it.
//
// The claims of a function that takes a closure are proved for the closures that it's given. The
// check here passes any one list of messages and fails on any other, so it can stand for every
// check that depends only on the message.

import ./bits { bit, same_bits }
import ./header {
  amend, amend_keeps_places, begins_with, bits_are_read, can_merge, header_is_read_by_all,
}
import ./mergecopies {
  DisputedBit, Outcome, Reading, Reread, Span, Weights, describes_votes, merge, names_sources,
}
import ./overflow { too_heavy }
import ./rank_sets { same_ranks }
import ./reread {
  Worry, ranks_bytes, weakest, worries_if_cut_short, worries_if_exhausted, worry_if_cut_short,
  worry_if_exhausted,
}
import ./search { lists_all_lost_votes, try_candidate }
import ./stretches {
  Stretch, contested_bytes_have_conflicts, describes_stretches, has_conflict, has_few_splices,
  has_own_version, has_voted_version, is_bridged, is_joined, is_less_doubtful, is_source, is_splice,
  is_stretch, is_traced, lists_stretches,
}
import ./terms {
  agreed_bit_wins, are_even_pair, doubt_in, is_backed, is_contested, is_disputed, is_hole,
  keeps_agreed_bits, margin_of, read_alike, was_first_read_as_one, was_read_as, winner,
}
import ./vote { Vote, has_true_margins, is_narrower, lists_disputes }

part proofs/proved, proofs/weightless

pub data CheckFailed { message: List<u8> }

pub fn merge_with_any_check(
  readings: [Reading],
  passing: [List<u8>],
  failing: [List<u8>],
  budget: Size,
  gap: Size?,
  header: [u8],
) -> Outcome {
  spec amended = amend(readings, header)

  // merge comes to an end, and can only panic if the copies hold more than 1 TiB between them.
  claim terminates
  claim never panics except [too_heavy]
  claim before too_heavy() {
    readings.size > 0 and readings.size * readings[0].bytes.size > 1 << 40
  }

  // These name the check's own answers, so merge can't meet them by asking some other check.
  claim if succeeds and result is :recovered(recovery) {
    passing.has(recovery.message) and not failing.has(recovery.message)
  }

  // No message that passes, and keeps the header and the agreed bits, is less doubtful than the one
  // returned.
  claim if succeeds and result is :recovered(recovery) {
    every message in passing {
      if keeps_agreed_bits(amended, message) {
        not is_less_doubtful(amended, gap, message, recovery.message)
      }
    }
  }

  // So no splice that passes has a smaller sum, and without a gap, no candidate does.
  claim if succeeds and result is :recovered(recovery) {
    every message in passing {
      if is_splice(amended, gap, message) or (gap is none and keeps_agreed_bits(amended, message)) {
        recovery.doubt <= doubt_in(amended, message)
      }
    }
  }

  // If any splice passes, a budget of the number of splices recovers a message.
  claim if succeeds and has_few_splices(amended, gap, budget) and result is not :recovered(_) {
    every message in passing { not is_splice(amended, gap, message) }
  }

  claim if succeeds and result is :exhausted(_) {
    every message in passing {
      not (keeps_agreed_bits(readings, message) and begins_with(message, header))
    }
  }

  // With two fully readable copies of equal weight, either of which begins with the header and
  // passes, a budget of 2 is enough.
  claim if succeeds
      and budget >= 2
      and are_even_pair(readings)
      and ((passing.has(readings[0].bytes) and begins_with(readings[0].bytes, header))
        or (passing.has(readings[1].bytes) and begins_with(readings[1].bytes, header))) {
    result is :recovered(_)
  }

  merge(
    readings,
    message => if failing.has(message) {
      fail CheckFailed { message }
    } else {
      passing.has(message)
    },
    budget,
    gap,
    header,
  )
}

// merge's claims only see the calls of the check that go through `try_candidate`. These see every
// call, so they rule out one that goes around it.
pub fn merge_with_watched_check(
  readings: [Reading],
  passing: [List<u8>],
  failing: [List<u8>],
  budget: Size,
  gap: Size?,
  header: [u8],
) -> Outcome {
  claim ask.calls.size == try_candidate.calls.size
  claim ask.calls.size <= budget
  claim before ask(message, _, _) { keeps_agreed_bits(readings, message) }
  claim before ask(message, _, _) { begins_with(message, header) }

  // A check that has failed isn't called again, and its own failure is the one that's passed on.
  claim before ask(_, _, _) { ask never failed }
  claim ask never failed or fails CheckFailed(_)
  claim if fails CheckFailed(failure) { failing.has(failure.message) }

  merge(readings, message => ask(message, passing, failing), budget, gap, header)
}

fn ask(message: [u8], passing: [List<u8>], failing: [List<u8>]) -> Bool fails CheckFailed {
  if failing.has(message) { fail CheckFailed { message } }
  passing.has(message)
}

// What an unreadable range holds makes no difference to any part of the outcome.
pub fn unreadable_ranges_are_ignored(
  a: [Reading],
  b: [Reading],
  size: Size,
  passing: [List<u8>],
  failing: [List<u8>],
  budget: Size,
  gap: Size?,
  header: [u8],
) -> Bool {
  proved require a.size > 0 and read_alike(a, b, size)
  claim result

  spec amended_a = amend(a, header)
  spec amended_b = amend(b, header)
  proof headers_are_alike(a, b, header, size)
  proof bits_are_alike(amended_a, amended_b, size)
  proof all_votes_are_alike(amended_a, amended_b, size)
  proof all_lost_votes_are_alike(amended_a, amended_b, size)
  proof all_spans_are_alike(amended_a, amended_b, gap, size)
  first: Outcome? = merge_with_any_check(a, passing, failing, budget, gap, header) catch _ { none }
  second: Outcome? = merge_with_any_check(b, passing, failing, budget, gap, header) catch _ { none }
  prove (first is none) == (second is none)
  prove if first is some(x) and second is some(y) { end_alike(x, y) }
  prove if first is some(x) { has_true_details(x, amended_a, gap, header.size, size) }
  prove if second is some(y) { has_true_details(y, amended_b, gap, header.size, size) }
  proof outcomes_are_alike(first, second, amended_a, amended_b, gap, header.size, size)
  first == second
}

// If some copies leave no hole and all their weights are above 0, then listing copies of weight 0
// after them keeps every stretch and every splice, whatever those hold. merge's claims say that it
// lists just these stretches, and tries these splices first.
pub proof fn weight_0_spoils_no_splice(
  trusted: [Reading],
  useless: [Reading],
  size: Size,
  gap: Size?,
  header: [u8],
) {
  require can_merge(trusted, header) and every reading in trusted + useless { reading.fits(size) }
  require every at in header.size..size { not is_hole(trusted, at) }
  require every position in header.size * 8..size * 8 {
    (every reading in trusted { reading.weight(position) > 0 })
      and every reading in useless { reading.weight(position) == 0 }
  }

  spec few = amend(trusted, header)
  spec all = amend(trusted + useless, header)
  claim every span: Span {
    if is_stretch(few, gap, size, span) { is_stretch(all, gap, size, span) }
  }

  claim every message: List<u8> {
    if is_splice(few, gap, message) { is_splice(all, gap, message) }
  }

  // They can only get the header refused in a byte that none of the others could read.
  claim can_merge(trusted + useless, header) or any at in 0..header.size { is_hole(trusted, at) }

  amended_copies_stay_weightless(trusted, useless, header, size)
  stretches_are_kept(few, all, gap, size)
  prove every message: List<u8> {
    if is_splice(few, gap, message) { is_splice(all, gap, message) }
  } by {
    splice_is_kept(few, all, gap, size, message)
  }
}

// `Reading.partial`'s own claims would let it refuse good spans too. This shows that it doesn't.
pub fn partial_takes_any_spans_inside(bytes: List<u8>, spans: [Span], weights: Weights) -> Reading {
  proved require every span in spans { 0 <= span.start <= span.end <= bytes.size }
  claim terminates
  claim never panics

  Reading.partial(bytes, spans, weights)
}
