// The search adds up doubt over a vote's disputes, and merge's claims add it up over every bit.
// These show that the two sums are equal, and how large they can be.

part of mergecopies

spec fn is_listed(disputes: [Dispute], position: Int) -> Bool {
  any dispute in disputes { dispute.position == position }
}

proof fn sum_by_position(disputes: [Dispute], readings: [Reading], message: [u8]) {
  require every dispute in disputes { dispute.position < message.size * 8 }
  require every j in 0..disputes.size {
    every i in 0..j { disputes[i].position != disputes[j].position }
  }

  claim disputes.sum(dispute => doubt_at(readings, message, dispute.position))
    == range_list(0, message.size * 8).sum(position => if is_listed(disputes, position) {
      doubt_at(readings, message, position)
    } else {
      0
    })

  decreases disputes.size

  if disputes.last() is some(last) {
    rest = disputes[..disputes.size - 1]
    sum_by_position(rest, readings, message)

    sum_differs_at(
      range_list(0, message.size * 8),
      last.position,
      position => if is_listed(disputes, position) {
        doubt_at(readings, message, position)
      } else {
        0
      },
      position => if is_listed(rest, position) { doubt_at(readings, message, position) } else { 0 },
    )
  }
}

proof fn vote_has_the_winners(ballot: Vote, readings: [Reading]) {
  require keeps_agreed_bits(readings, ballot.message)
  require lists_disputes(ballot.disputes, readings, ballot.message.size * 8)
  require has_true_margins(ballot.disputes, readings, ballot.message)
  claim is_voted(readings, ballot.message)

  prove every position in 0..ballot.message.size * 8 {
    if not is_disputed(readings, position) {
      bit(ballot.message, position) == winner(readings, position)
    }
  } by {
    agreed_bit_wins(readings, position, bit(ballot.message, position))
  }
}

proof fn doubt_is_true(ballot: Vote, readings: [Reading], message: [u8]) {
  require lists_disputes(ballot.disputes, readings, message.size * 8)
  require has_true_margins(ballot.disputes, readings, ballot.message)
  require keeps_agreed_bits(readings, message)
  claim doubt_against(ballot, message) == doubt_in(readings, message)

  sum_by_position(ballot.disputes, readings, message)
  prove doubt_against(ballot, message)
    == ballot.disputes.sum(dispute => doubt_at(readings, message, dispute.position))
  prove every position in 0..message.size * 8 {
    if not is_listed(ballot.disputes, position) { doubt_at(readings, message, position) == 0 }
  } by {
    agreed_bit_wins(readings, position, bit(message, position))
  }
}

proof fn doubts_are_true(ballot: Vote, readings: [Reading]) {
  require readings.size > 0 and keeps_agreed_bits(readings, ballot.message)
  require lists_disputes(ballot.disputes, readings, ballot.message.size * 8)
  require has_true_margins(ballot.disputes, readings, ballot.message)
  claim every message: List<u8> {
    is_candidate(ballot, message) == keeps_agreed_bits(readings, message)
  }

  claim every message: List<u8> {
    if keeps_agreed_bits(readings, message) {
      doubt_against(ballot, message) == doubt_in(readings, message)
    }
  } by {
    doubt_is_true(ballot, readings, message)
  }
}

proof fn margins_are_bounded(ballot: Vote, readings: [Reading]) {
  require has_true_margins(ballot.disputes, readings, ballot.message)
  claim ballot.disputes.sum(dispute => dispute.margin)
    <= 0xffff * 8 * (readings.size * ballot.message.size)

  pigeonhole_in_range(ballot.disputes, dispute => dispute.position, 0, ballot.message.size * 8)
  sum_bounds(ballot.disputes, dispute => dispute.margin, 0, 0xffff * readings.size)
}
