// Makes each candidate in turn by overruling single votes, in the order that `Order` gives.

import ./bits { bit, flip }
import ./candidates { Candidates, Doubt, doubt_of, is_set }
import ./order { Order }
import ./vote { Dispute, Vote }

part proofs/overrules

// `message` is the latest candidate, and `ranks` has the votes that it overrules.
pub type Overrules {
  pub readonly vote: read Vote,
  pub readonly order: Order,
  pub readonly message: List<u8>,
  pub readonly ranks: List<Size>,
}

// Begins at the voted message. `own` has the ranks that each copy's own candidate overrules.
pub fn Overrules.new(vote: Vote, take own: List<List<Size>>) -> Overrules {
  Overrules { vote, order: Order(candidates_of(vote), own), message: vote.message, ranks: [] }
}

// Moves on to the next candidate, and returns its doubt.
pub fn Overrules.next(edit self) -> Int? {
  candidate = try @order.next()
  overrule(edit @message, @vote, @ranks)
  overrule(edit @message, @vote, candidate.ranks)
  @ranks = take candidate.ranks
  candidate.doubt
}

fn candidates_of(vote: Vote) -> Candidates {
  claim result.margins.sum() == vote.disputes.sum(dispute => dispute.margin)
  claim are_margins_of(result.margins, vote) and result.given.size == 0

  Candidates(vote.disputes.map(dispute => Doubt(dispute.margin)))
}

// Overrules some votes, or restores them. Working in place keeps the cost of a try, apart from the
// check itself, independent of the message's size.
pub fn overrule(edit message: [u8], vote: Vote, ranks: [Size]) {
  require message.size == vote.message.size
  proved require ranks.all(rank => rank < vote.disputes.size)
  claim if is_set(ranks, vote.disputes.size) { differs_at(message, old message, vote, ranks) }

  for rank in ranks { flip(edit message, vote.disputes[rank].position) }
}

// Whether a message differs from the vote's only in disputed bits.
pub spec fn is_candidate(vote: Vote, message: [u8]) -> Bool {
  message.size == vote.message.size and every position in 0..message.size * 8 {
    bit(message, position) == bit(vote.message, position)
      or any dispute in vote.disputes { dispute.position == position }
  }
}

// The sum of the margins of the votes that a message overrules.
pub spec fn doubt_against(vote: Vote, message: [u8]) -> Int {
  vote.disputes.sum(dispute => if is_overruled(vote, message, dispute) {
    dispute.margin
  } else {
    0
  })
}

pub spec fn is_overruled(vote: Vote, message: [u8], dispute: Dispute) -> Bool {
  bit(message, dispute.position) != bit(vote.message, dispute.position)
}
