// The changes that splices are made of.

import ./bits { bit_at }
import ./overflow { too_heavy }
import ./overrules { is_overruled, is_too_heavy }
import ./rank_sets { Doubt }
import ./reading { Span, are_apart, is_inside }
import ./vote { Dispute, Vote }

part proofs/changes

// New contents for the bits from `start` up to `end`. In a stretch, they're the version that
// `copies` have in their own candidates. If there are no copies, it's a guess at one bit of a hole.
pub data Change { doubt: Doubt, start: Size, end: Size, copies: List<Size> }

// Every change, ranked by doubt, then by position, and then by the first copy that has it.
// `own_candidates` has each copy's own candidate.
pub fn rank_changes(vote: Vote, own_candidates: [List<u8>], stretches: [Span]) -> List<Change> {
  proved require are_apart(stretches, vote.message.size)
  proved require every message in own_candidates { message.size == vote.message.size }
  claim lists_changes(result, vote, own_candidates, stretches, stretches.size)
  claim result.map(change => change.doubt).is_sorted()
  claim before too_heavy() { is_too_heavy(vote) }

  disputes = group_disputes(vote.disputes, stretches)
  var changes = disputes.in_holes.map(dispute => guess(dispute))
  proof guesses_are_listed(changes, disputes.in_holes, vote, own_candidates, stretches)
  for index, span in stretches {
    invariant lists_changes(changes, vote, own_candidates, stretches, index)

    changes.append(versions_of(span, disputes.by_stretch[index], vote, own_candidates))
  }

  // The sort is stable, so versions that tie stay in the order of their first copies.
  spec unsorted = changes
  changes.sort_by(change => (change.doubt, change.start))
  proof order_is_ignored(unsorted, changes, vote, own_candidates, stretches)
  changes
}

// A dispute that's in no stretch is a bit of a hole.
data GroupedDisputes { by_stretch: List<List<Dispute>>, in_holes: List<Dispute> }

fn group_disputes(disputes: [Dispute], stretches: [Span]) -> GroupedDisputes {
  proved require are_apart(stretches, Size.max_items())
  claim result.by_stretch.size == stretches.size
  claim every index, span in stretches { result.by_stretch[index] == disputes_in(disputes, span) }
  claim result.in_holes == disputes_outside(disputes, stretches)

  var by_stretch = List.filled(stretches.size, List<Dispute>()), in_holes = List<Dispute>()
  for done, dispute in disputes {
    invariant every index, span in stretches {
      by_stretch[index] == disputes_in(disputes[..done], span)
    }

    match stretch_at(stretches, dispute.position) {
      some(index) => by_stretch[index].push(dispute)
      none => in_holes.push(dispute)
    }
  }

  GroupedDisputes { by_stretch, in_holes }
}

// The index of the stretch that a bit is in.
fn stretch_at(stretches: [Span], position: Size) -> Size? {
  proved require are_apart(stretches, Size.max_items())
  claim if result is some(place) { place < stretches.size }
  claim every place, span in stretches {
    (result == place) == (span.start <= position / 8 < span.end)
  }

  index = stretches.partition_point(span => span.end <= position / 8)
  if index < stretches.size and stretches[index].start <= position / 8 { index } else { none }
}

fn guess(dispute: Dispute) -> Change {
  proved require dispute.position < Size.max_items() * 8

  Change { doubt: dispute.margin, start: dispute.position, end: dispute.position + 1, copies: [] }
}

// A change for each version of a stretch but the vote's, in the order of their first copies.
fn versions_of(
  span: Span,
  disputes: [Dispute],
  vote: Vote,
  own_candidates: [List<u8>],
) -> List<Change> {
  proved require 0 <= span.start < span.end <= vote.message.size
  proved require every message in own_candidates { message.size == vote.message.size }
  proved require disputes == disputes_in(vote.disputes, span)
  claim lists_versions(result, span, vote, own_candidates, own_candidates.size)
  claim before too_heavy() { is_too_heavy(vote) }

  var changes = List<Change>(), places = Map<List<u8>, Size>()
  for index, message in own_candidates {
    invariant lists_versions(changes, span, vote, own_candidates, index)
    invariant finds_versions(places, changes, span, own_candidates)

    spec before = changes
    version = span.of(message)
    if version == span.of(vote.message) { continue }
    if places.get(version) is some(place) {
      changes[place].copies.push(index)
      proof copy_is_added(before, changes, place, span, vote, own_candidates, index)
    } else {
      places[version] = changes.size
      doubt = doubt_among(disputes, vote, message)
      changes.push(Change { doubt, start: span.start * 8, end: span.end * 8, copies: [index] })
      proof version_is_added(before, changes[before.size], span, vote, own_candidates, index)
    }
  }

  changes
}

// The sum of the margins that a message overrules among some of the disputes.
fn doubt_among(disputes: [Dispute], vote: Vote, message: [u8]) -> Doubt {
  proved require message.size == vote.message.size
  proved require every dispute in disputes { dispute.position < message.size * 8 }
  claim result == margins_lost(disputes, vote, message)
  claim before too_heavy() { disputes.sum(dispute => dispute.margin) > Int.max_value() }

  var doubt: Doubt = 0
  for done, dispute in disputes {
    invariant doubt <= disputes[..done].sum(earlier => earlier.margin)

    is_lost = bit_at(message, dispute.position) != bit_at(vote.message, dispute.position)
    doubt = doubt.checked_add(if is_lost { dispute.margin } else { 0 }) else too_heavy()
  }

  doubt
}

// The terms below are for claims, and are never compiled.

// Whether these are the guesses and the versions of the first `count` stretches, once each.
pub spec fn lists_changes(
  changes: [Change],
  vote: Vote,
  own_candidates: [List<u8>],
  stretches: [Span],
  count: Int,
) -> Bool {
  opaque

  0 <= count <= stretches.size
    and (every change in changes {
      is_guess(change, vote, stretches) or any index in 0..count {
        is_version(change, stretches[index], vote, own_candidates, own_candidates.size)
      }
    })
    and changes.all_distinct(change => (change.start, first_copy(change)))
    and (every dispute in vote.disputes {
      is_inside(dispute.position / 8, stretches)
        or any change in changes { change.start == dispute.position }
    })
    and every place in 0..count {
      every index in 0..own_candidates.size {
        has_version(changes, stretches[place], vote, own_candidates, index)
      }
    }
}

pub spec fn first_copy(change: Change) -> Int {
  if change.copies.size == 0 { -1 } else { change.copies[0] }
}

pub spec fn is_guess(change: Change, vote: Vote, stretches: [Span]) -> Bool {
  change.copies.size == 0
    and change.end == change.start + 1
    and not is_inside(change.start / 8, stretches)
    and any dispute in vote.disputes {
      dispute.position == change.start and dispute.margin == change.doubt
    }
}

// Whether a change is a version other than the vote's, and lists those of the first `count` copies
// that have it.
pub spec fn is_version(
  change: Change,
  span: Span,
  vote: Vote,
  own_candidates: [List<u8>],
  count: Int,
) -> Bool {
  first = first_copy(change)
  change.start == span.start * 8
    and change.end == span.end * 8
    and 0 <= first < count <= own_candidates.size
    and version_in(own_candidates[first], span) != version_in(vote.message, span)
    and change.doubt == margins_lost(disputes_in(vote.disputes, span), vote, own_candidates[first])
    and change.copies.strictly_sorted((a, b) => a < b)
    and (every index in change.copies { index < count })
    and every index in 0..count {
      change.copies.has(index)
        == (version_in(own_candidates[index], span) == version_in(own_candidates[first], span))
    }
}

// Whether one copy's version of a stretch is the vote's, or else is among the changes.
pub spec fn has_version(
  changes: [Change],
  span: Span,
  vote: Vote,
  own_candidates: [List<u8>],
  index: Int,
) -> Bool {
  0 <= index < own_candidates.size
    and (version_in(own_candidates[index], span) == version_in(vote.message, span)
      or any change in changes { change.start == span.start * 8 and change.copies.has(index) })
}

pub spec fn version_in(message: [u8], span: Span) -> [u8] {
  opaque

  if 0 <= span.start <= span.end <= message.size { message[span.start..span.end] } else { [] }
}

pub spec fn disputes_in(disputes: [Dispute], span: Span) -> [Dispute] {
  disputes.filter(dispute => span.start <= dispute.position / 8 < span.end)
}

spec fn disputes_outside(disputes: [Dispute], stretches: [Span]) -> [Dispute] {
  disputes.filter(dispute => not is_inside(dispute.position / 8, stretches))
}

pub spec fn margins_lost(disputes: [Dispute], vote: Vote, message: [u8]) -> Int {
  opaque

  disputes.sum(dispute => if is_overruled(vote, message, dispute) { dispute.margin } else { 0 })
}
