// Makes each splice in turn, smallest sum of margins first. A splice is a set of changes, so
// `Order` lists them just as it lists sets of votes, with the versions of one stretch as rivals.

import ./bits { flip }
import ./candidates { Candidates }
import ./changes { Change, rank_changes }
import ./order { Order }
import ./overrules { overrule }
import ./reading { Span }
import ./vote { Vote }

// `own` has each copy's own candidate. `message` is the latest splice, and `ranks` has its changes.
pub type Splices {
  pub readonly vote: read Vote,
  own: List<List<u8>>,
  changes: List<Change>,
  order: Order,
  pub readonly message: List<u8>,
  ranks: List<Size>,
}

// Begins at the voted message. `lost` has the ranks of the votes that each copy lost.
pub fn Splices.new(vote: Vote, lost: [List<Size>], stretches: [Span]) -> Splices {
  from vote

  own = lost.map(ranks => own_candidate(vote, ranks))
  ranked = rank_changes(vote, own, stretches)
  sets = Candidates(ranked.map(change => change.doubt), ranked.map(change => change.start))
  order = Order(sets, own_changes(ranked, own.size))
  Splices { vote, own, changes: ranked, order, message: vote.message, ranks: [] }
}

// Moves on to the next splice, and returns its doubt.
pub fn Splices.next(edit self) -> Int? {
  splice = try @order.next()
  undo(edit @message, @vote, @changes, @ranks)
  apply(edit @message, @own, @changes, splice.ranks)
  @ranks = take splice.ranks
  splice.doubt
}

fn own_candidate(vote: Vote, lost: [Size]) -> List<u8> {
  var message = copy vote.message
  overrule(edit message, vote, lost)
  message
}

// For each copy, the ranks of the changes that make its own candidate.
fn own_changes(changes: [Change], copies: Size) -> List<List<Size>> {
  var sets = List.filled(copies, List<Size>())
  for rank, change in changes {
    for index in change.copies { sets[index].push(rank) }
  }

  sets
}

// A version is copied whole, which for a long burst is far faster than overruling its votes.
fn apply(edit message: [u8], own: [List<u8>], changes: [Change], ranks: [Size]) {
  for rank in ranks {
    change = changes[rank]
    if change.copies.first() is some(index) {
      copy_stretch(edit message, own[index], change)
    } else {
      flip(edit message, change.start)
    }
  }
}

fn undo(edit message: [u8], vote: Vote, changes: [Change], ranks: [Size]) {
  for rank in ranks {
    change = changes[rank]
    if change.copies.is_empty() {
      flip(edit message, change.start)
    } else {
      copy_stretch(edit message, vote.message, change)
    }
  }
}

fn copy_stretch(edit message: [u8], source: [u8], change: Change) {
  message[change.start / 8..change.end / 8].copy_from(source[change.start / 8..change.end / 8])
}
