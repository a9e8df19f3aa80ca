// The changes that splices are made of.

import ./bits { bit_at }
import ./overflow { too_heavy }
import ./overrules { is_overruled, is_too_heavy }
import ./rank_sets { Doubt }
import ./reading { Span, are_apart, is_inside }
import ./vote { Dispute, Vote }

part proofs/changes

// A change puts a version into its stretch, or guesses 1 for one bit of a hole.
pub type Change = version(Version) | guess(Dispute)

// What some copies' own candidates hold in a stretch, where the voted message holds something else.
pub data Version { doubt: Doubt, span: Span, copies: List<Size> }
  where 0 <= span.start < span.end <= Size.max_items() and copies.size > 0

pub fn Version.first_copy(self) -> Size { @copies[0] }

pub fn Change.doubt(self) -> Doubt {
  match self {
    :version(version) => version.doubt
    :guess(dispute) => dispute.margin
  }
}

// The position of the first bit of its stretch, or of the bit that it guesses.
pub fn Change.position(self) -> Size {
  claim result == @start_bit()

  match self {
    :version(version) => version.span.start * 8
    :guess(dispute) => dispute.position
  }
}

// Every change, ranked by doubt, then by position, and then by the first copy that has it.
pub fn rank_changes(vote: Vote, own_candidates: [List<u8>], stretches: [Span]) -> List<Change> {
  proved require are_apart(stretches, vote.message.size)
  proved require every message in own_candidates { message.size == vote.message.size }
  claim lists_changes(result, vote, own_candidates, stretches, stretches.size)
  claim result.map(change => change.doubt()).is_sorted()
  claim before too_heavy() { is_too_heavy(vote) }

  disputes = group_disputes(vote.disputes, stretches)
  var changes = disputes.in_holes.map(dispute => Change.guess(dispute))
  proof guesses_are_listed(changes, disputes.in_holes, vote, own_candidates, stretches)
  for index, span in stretches {
    invariant lists_changes(changes, vote, own_candidates, stretches, index)

    versions = versions_of(span, disputes.by_stretch[index], vote, own_candidates)
    add_versions(edit changes, versions)
  }

  // The sort is stable, so versions that tie stay in the order of their first copies.
  spec unsorted = changes
  changes.sort_by(change => (change.doubt(), change.position()))
  proof order_is_ignored(unsorted, changes, vote, own_candidates, stretches)
  changes
}

fn add_versions(edit changes: List<Change>, take versions: List<Version>) {
  claim changes == old changes + (old versions).map(version => Change.version(version))

  for version in take versions { changes.push(:version(version)) }
}

// A dispute that's in no stretch is a bit of a hole.
data GroupedDisputes { by_stretch: List<List<Dispute>>, in_holes: List<Dispute> }

fn group_disputes(disputes: [Dispute], stretches: [Span]) -> GroupedDisputes {
  proved require are_apart(stretches, Size.max_items())
  claim result.by_stretch.size == stretches.size
  claim every index, span in stretches { result.by_stretch[index] == disputes_in(disputes, span) }
  claim result.in_holes == disputes_outside(disputes, stretches)

  var by_stretch = List.filled(stretches.size, List<Dispute>()), in_holes = List<Dispute>()
  for done, dispute in disputes {
    invariant every index, span in stretches {
      by_stretch[index] == disputes_in(disputes[..done], span)
    }

    match stretch_at(stretches, dispute.position) {
      some(index) => by_stretch[index].push(dispute)
      none => in_holes.push(dispute)
    }
  }

  GroupedDisputes { by_stretch, in_holes }
}

// The index of the stretch that a bit is in.
fn stretch_at(stretches: [Span], position: Size) -> Size? {
  proved require are_apart(stretches, Size.max_items())
  claim if result is some(place) { place < stretches.size }
  claim every place, span in stretches {
    (result == place) == (span.start <= position / 8 < span.end)
  }

  index = stretches.partition_point(span => span.end <= position / 8)
  if index < stretches.size and stretches[index].start <= position / 8 { index } else { none }
}

// Each version of a stretch but the vote's, in the order of their first copies.
fn versions_of(
  span: Span,
  disputes: [Dispute],
  vote: Vote,
  own_candidates: [List<u8>],
) -> List<Version> {
  proved require 0 <= span.start < span.end <= vote.message.size
  proved require every message in own_candidates { message.size == vote.message.size }
  proved require disputes == disputes_in(vote.disputes, span)
  claim lists_versions(result, span, vote, own_candidates, own_candidates.size)
  claim before too_heavy() { is_too_heavy(vote) }

  var versions = List<Version>(), places = Map<[u8], Size>()
  for index, message in own_candidates {
    invariant lists_versions(versions, span, vote, own_candidates, index)
    invariant finds_versions(places, versions, span, own_candidates)

    spec before = versions
    bytes = span.of(message)
    if bytes == span.of(vote.message) { continue }
    if places.get(bytes) is some(place) {
      versions[place].copies.push(index)
      proof copy_is_added(before, versions, place, span, vote, own_candidates, index)
    } else {
      places[bytes] = versions.size
      doubt = doubt_among(disputes, vote, message)
      versions.push(Version { doubt, span, copies: [index] })
      proof version_is_added(before, versions[before.size], span, vote, own_candidates, index)
    }
  }

  versions
}

// The sum of the margins that a message overrules among some of the disputes.
fn doubt_among(disputes: [Dispute], vote: Vote, message: [u8]) -> Doubt {
  proved require message.size == vote.message.size
  proved require every dispute in disputes { dispute.position < message.size * 8 }
  claim result == margins_lost(disputes, vote, message)
  claim before too_heavy() { disputes.sum(dispute => dispute.margin) > Int.max_value() }

  var doubt: Doubt = 0
  for done, dispute in disputes {
    invariant doubt <= disputes[..done].sum(earlier => earlier.margin)

    is_lost = bit_at(message, dispute.position) != bit_at(vote.message, dispute.position)
    doubt = doubt.checked_add(if is_lost { dispute.margin } else { 0 }) else too_heavy()
  }

  doubt
}

// The terms below are for claims, and are never compiled.

// A change covers the bits from `start_bit` up to `end_bit`.
pub spec fn Change.start_bit(self) -> Int {
  match self {
    :version(version) => version.span.start * 8
    :guess(dispute) => dispute.position
  }
}

pub spec fn Change.end_bit(self) -> Int {
  match self {
    :version(version) => version.span.end * 8
    :guess(dispute) => dispute.position + 1
  }
}

// Whether a change is one copy's version of a stretch.
pub spec fn Change.is_from(self, index: Int) -> Bool {
  self is :version(version) and version.copies.has(index)
}

// Whether these are the guesses and the versions of the first `count` stretches, once each.
pub spec fn lists_changes(
  changes: [Change],
  vote: Vote,
  own_candidates: [List<u8>],
  stretches: [Span],
  count: Int,
) -> Bool {
  opaque

  0 <= count <= stretches.size
    and (every change in changes {
      match change {
        :version(version) => any index in 0..count {
          is_version(version, stretches[index], vote, own_candidates, own_candidates.size)
        }
        :guess(dispute) =>
          vote.disputes.has(dispute) and not is_inside(dispute.position / 8, stretches)
      }
    })
    and changes.all_distinct(change => change)
    and (every dispute in vote.disputes {
      is_inside(dispute.position / 8, stretches) or changes.has(:guess(dispute))
    })
    and every place in 0..count {
      every index in 0..own_candidates.size {
        has_version(changes, stretches[place], vote, own_candidates, index)
      }
    }
}

// Whether a version differs from the vote's, has its true doubt, and lists those of the first
// `count` copies that have it.
pub spec fn is_version(
  version: Version,
  span: Span,
  vote: Vote,
  own_candidates: [List<u8>],
  count: Int,
) -> Bool {
  first = version.first_copy()
  version.span == span
    and first < count <= own_candidates.size
    and version_in(own_candidates[first], span) != version_in(vote.message, span)
    and version.doubt == margins_lost(disputes_in(vote.disputes, span), vote, own_candidates[first])
    and version.copies.strictly_sorted((a, b) => a < b)
    and (every index in version.copies { index < count })
    and every index in 0..count {
      version.copies.has(index)
        == (version_in(own_candidates[index], span) == version_in(own_candidates[first], span))
    }
}

// Whether one copy's version of a stretch is the vote's, or else is among the changes.
pub spec fn has_version(
  changes: [Change],
  span: Span,
  vote: Vote,
  own_candidates: [List<u8>],
  index: Int,
) -> Bool {
  0 <= index < own_candidates.size
    and (version_in(own_candidates[index], span) == version_in(vote.message, span)
      or any change in changes {
        change.start_bit() == span.start * 8 and change.is_from(index)
      })
}

pub spec fn version_in(message: [u8], span: Span) -> [u8] {
  opaque

  if 0 <= span.start <= span.end <= message.size { message[span.start..span.end] } else { [] }
}

pub spec fn disputes_in(disputes: [Dispute], span: Span) -> [Dispute] {
  disputes.filter(dispute => span.start <= dispute.position / 8 < span.end)
}

spec fn disputes_outside(disputes: [Dispute], stretches: [Span]) -> [Dispute] {
  disputes.filter(dispute => not is_inside(dispute.position / 8, stretches))
}

pub spec fn margins_lost(disputes: [Dispute], vote: Vote, message: [u8]) -> Int {
  opaque

  disputes.sum(dispute => if is_overruled(vote, message, dispute) { dispute.margin } else { 0 })
}
