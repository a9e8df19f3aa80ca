// The changes that splices are made of.

import ./bits { bit_at }
import ./candidates { Doubt }
import ./overflow { too_heavy }
import ./reading { Span }
import ./vote { Dispute, Vote }

// New contents for the bits from `start` up to `end`. In a stretch, they're the version that
// `copies` have in their own candidates. If there are no copies, it's a guess at one bit of a hole.
pub data Change { doubt: Doubt, start: Size, end: Size, copies: List<Size> }

// Every change, ranked by doubt, then by position, and then by the first copy that has it. `own`
// has each copy's own candidate.
pub fn rank_changes(vote: Vote, own: [List<u8>], stretches: [Span]) -> List<Change> {
  disputes = sort_into(stretches, vote.disputes)
  var changes = disputes[stretches.size].map(guess)
  for index, span in stretches {
    changes.append(versions_of(span, disputes[index], vote, own))
  }

  // The sort is stable, so versions that tie stay in the order of their first copies.
  changes.sort_by(change => (change.doubt, change.start))
  changes
}

// The disputes of each stretch, and then those that are in none, which are the bits of the holes.
fn sort_into(stretches: [Span], disputes: [Dispute]) -> List<List<Dispute>> {
  var groups = List.filled(stretches.size + 1, List<Dispute>())
  for dispute in disputes {
    groups[stretch_at(stretches, dispute.position)].push(dispute)
  }

  groups
}

// The index of the stretch that a bit is in, or else the number of stretches.
fn stretch_at(stretches: [Span], position: Size) -> Size {
  index = stretches.partition_point(span => span.end <= position / 8)
  if index < stretches.size and stretches[index].start <= position / 8 {
    index
  } else {
    stretches.size
  }
}

fn guess(dispute: Dispute) -> Change {
  Change { doubt: dispute.margin, start: dispute.position, end: dispute.position + 1, copies: [] }
}

// A change for each version of a stretch but the vote's, in the order of their first copies.
fn versions_of(span: Span, disputes: [Dispute], vote: Vote, own: [List<u8>]) -> List<Change> {
  var changes = List<Change>(), places = Map<List<u8>, Size>()
  for index, message in own {
    version = span.of(message)
    if version == span.of(vote.message) { continue }
    if places.get(version) is some(place) {
      changes[place].copies.push(index)
    } else {
      places[version] = changes.size
      doubt = doubt_among(disputes, vote, message)
      changes.push(Change { doubt, start: span.start * 8, end: span.end * 8, copies: [index] })
    }
  }

  changes
}

// The sum of the margins that a message overrules among some of the disputes.
fn doubt_among(disputes: [Dispute], vote: Vote, message: [u8]) -> Doubt {
  var doubt: Doubt = 0
  for dispute in disputes {
    is_lost = bit_at(message, dispute.position) != bit_at(vote.message, dispute.position)
    doubt = doubt.checked_add(if is_lost { dispute.margin } else { 0 }) else too_heavy()
  }

  doubt
}
