// Rebuilds a message from several damaged copies of it.
//
// The copies vote on each bit. If the result fails your check, the closest votes are overruled,
// singly and in combination, until a message passes or the budget runs out.
//
// Bits are numbered as they're written, so bit 0 is the most significant bit of the first byte.

pub module

must only panic explicitly

import ./bits { bit, bit_at }
import ./header {
  amend, begins_with, can_merge, candidates_have_the_header, explains_refusal, pair_stays_even,
}
import ./overflow { too_heavy }
import ./overrules { doubt_against, is_candidate }
import ./reading { are_apart }
import ./reread
import ./search {
  Report, has_passed, lost_votes_are_in_stretches, search, splices_are_true, try_candidate,
  was_refused, were_all_refused,
}
import ./stretches {
  covers_conflicts, describes_stretches, find_stretches, has_few_splices, is_less_doubtful,
  is_splice, trace_stretches,
}
import ./terms {
  agreed_bit_wins, are_even_pair, doubt_at, doubt_in, goes_ahead, is_disputed, is_voted,
  keeps_agreed_bits, margin_of, winner,
}
import ./vote { Dispute, Panel, Vote, has_true_margins, lists_disputes }

part proofs/mergecopies

pub type Reading = reading.Reading
pub type Span = reading.Span
pub type Weights = reading.Weights
pub type InputError = reading.InputError
pub type Reread = reread.Reread
pub type Stretch = stretches.Stretch

// This is enough for every combination of 16 disputed bits. It suits a CRC or a hash of 32 bits or
// more, since one of n bits passes about one wrong candidate in 2^n. A sum or an XOR passes far
// more of them, whatever its size.
pub const default_budget = 65_536

// `out_of_budget` means that candidates were left untried, so a larger budget may find the message.
// `exhausted` means that every candidate failed, so only other copies can help.
pub type Outcome = recovered(Recovery) | out_of_budget(Advice) | exhausted(Advice)

// A message that passed the check. `tries` counts the calls of the check, including the last.
// `doubt` is the sum of the margins of the votes that were overruled.
// `disputed` and `stretches` are in order of position, and there are no stretches without a gap.
pub data Recovery {
  message: List<u8>,
  tries: Size,
  doubt: Int,
  disputed: List<DisputedBit>,
  stretches: List<Stretch> = [],
}

// A bit that the readable copies disagreed on, or that none could read, and where its value came
// from. `sources` has the index of each reading that read that value, so it's empty if the value
// was guessed. `margin` is the weight by which the vote was won, and `is_overruled` says that the
// message has the value that lost.
pub data DisputedBit {
  position: Size,
  value: Bool,
  sources: List<Size>,
  margin: Size,
  is_overruled: Bool,
}

// What to do when no candidate passed. `rereads` has the range that's most worth rereading first,
// so take as many as you can afford. Out of budget, they cover every disputed bit, and begin with
// the holes. Once exhausted, they cover every agreed bit, since that's where the damage must be.
// They never include the header.
pub data Advice { tries: Size, rereads: List<Reread> }

// Returns the least doubtful message that passes `check`, which is called at most `budget` times.
// The voted message is tried first, and each copy goes ahead of other candidates that are as
// doubtful. If `check` fails, the search stops, and its failure is passed on.
//
// Give a `gap` if the damage comes in bursts. The splices, which take each stretch of damage whole
// from the vote or from one copy, then count as less doubtful than every other candidate. Stretches
// are formed first from the bytes on which copies of weight above 0 disagree, and then from any
// other bytes on which copies disagree. Two such bytes are joined if at most `gap` bytes lie
// between them, and none of those is unreadable in every copy or in a stretch that was formed
// first.
//
// Give a `header` if you know how the message begins. Every candidate then begins with it, and the
// rest is merged as if the copies began after it, though positions still count from the start. It's
// refused if it's longer than the copies, or would change a bit that the readable ones agree on.
pub fn merge<E>(
  readings: [Reading],
  check: fn([u8]) -> Bool fails E,
  budget: Size = default_budget,
  gap: Size? = none,
  header: [u8] = [],
) -> Outcome fails InputError | E {
  // The copies as they'd be if each had read the header. Without one, they're just `readings`.
  spec amended = amend(readings, header)

  // --- Failures ---

  // Unless the check fails, the only failure is for readings or a header that don't fit together.
  claim if try_candidate never failed { succeeds == can_merge(readings, header) }

  // That failure names the first fault, and comes before any call of the check.
  claim if try_candidate never failed and fails InputError(error) {
    explains_refusal(error, readings, header) and try_candidate never called
  }

  // If the check fails, merge does.
  claim if succeeds { try_candidate never failed }

  // The weights can only overflow if the copies hold more than 1 TiB between them.
  claim before too_heavy() {
    readings.size > 0 and readings.size * readings[0].bytes.size > 1 << 40
  }

  // --- What your check sees ---

  // The calls of `try_candidate` that these claims name are calls of the user's check.
  claim every try_candidate(message, _) returned is_good {
    check(message) returns answer and answer == is_good
  }

  // Every message that the check sees begins with the header.
  claim before try_candidate(message, _) { begins_with(message, header) }

  // The check only sees messages that keep the agreed bits, and never the same one twice.
  claim before try_candidate(message, _) { keeps_agreed_bits(readings, message) }
  claim before try_candidate(message, _) {
    every try_candidate(earlier, _) returned _ { earlier != message }
  }

  // A candidate is only tried once all that are less doubtful have been refused. Without a gap,
  // those are the ones with a smaller sum of margins.
  claim before try_candidate(message, _) {
    every other: List<u8> {
      if keeps_agreed_bits(amended, other) and is_less_doubtful(amended, gap, other, message) {
        was_refused(other)
      }
    }
  }

  // The voted message is the first try. After that, of the candidates that are as doubtful as a
  // copy's own, only an earlier copy's is tried before it.
  claim before try_candidate(message, _) {
    try_candidate.calls.size > 0 or is_voted(amended, message)
  }

  claim before try_candidate(message, _) {
    every other: List<u8> {
      if try_candidate.calls.size > 0 and goes_ahead(amended, other, message) { was_refused(other) }
    }
  }

  // The budget is never exceeded.
  claim try_candidate.calls.size <= budget

  // Once the check has passed a message or failed, it isn't called again.
  claim before try_candidate(_, _) { were_all_refused() }

  // --- The outcome ---

  // A message is only returned if it passed the check, and it keeps every agreed bit.
  claim if succeeds and result is :recovered(recovery) {
    has_passed(recovery.message) and keeps_agreed_bits(readings, recovery.message)
  }

  // It begins with the header.
  claim if succeeds and result is :recovered(recovery) { begins_with(recovery.message, header) }

  // The message that's returned is the least doubtful one that passes.
  claim if succeeds and result is :recovered(recovery) {
    every other: List<u8> {
      if keeps_agreed_bits(amended, other)
          and is_less_doubtful(amended, gap, other, recovery.message) {
        was_refused(other)
      }
    }
  }

  // A message that passes the check is returned, even on the last try that the budget allows.
  claim if succeeds {
    every try_candidate(message, _) returned is_good {
      is_good == (result is :recovered(recovery) and recovery.message == message)
    }
  }

  // Running out of budget means that all of it was used, and a candidate was left.
  claim if succeeds and result is :out_of_budget(advice) {
    advice.tries == budget and try_candidate.calls.size == budget and any message: List<u8> {
      keeps_agreed_bits(amended, message) and not was_refused(message)
    }
  }

  // It never says "exhausted" unless the check has refused every message that keeps the agreed
  // bits.
  claim if succeeds and result is :exhausted(advice) {
    advice.tries == try_candidate.calls.size and every message: List<u8> {
      if keeps_agreed_bits(amended, message) { was_refused(message) }
    }
  }

  // A budget of 2 is enough to try both of two fully readable copies of equal weight, each with the
  // header.
  claim if succeeds and result is not :recovered(_) and budget >= 2 and are_even_pair(readings) {
    was_refused(amended[0].bytes) and was_refused(amended[1].bytes)
  }

  // A budget of the number of splices is enough to try them all.
  claim if succeeds and result is :out_of_budget(_) and has_few_splices(amended, gap, budget) {
    every message: List<u8> {
      if is_splice(amended, gap, message) { was_refused(message) }
    }
  }

  // --- A recovery ---

  // A message comes with each disputed bit, and just the copies that read that bit as it has it.
  claim if succeeds and result is :recovered(recovery) {
    names_sources(recovery.disputed, amended, recovery.message)
  }

  // It comes with each stretch too, and just the copies that read all of it as it has it.
  claim if succeeds and result is :recovered(recovery) {
    describes_stretches(recovery.stretches, amended, gap, recovery.message)
  }

  // With a gap, every disputed byte that isn't a hole is in a stretch, and no two of those overlap.
  claim if succeeds and result is :recovered(recovery) and gap is not none {
    listed = recovery.stretches.map(stretch => stretch.span)
    covers_conflicts(listed, amended, recovery.message.size)
      and are_apart(listed, recovery.message.size)
  }

  // The header has no disputed bit, and is in no stretch.
  claim if succeeds and result is :recovered(recovery) {
    (every listed in recovery.disputed { listed.position >= header.size * 8 })
      and every stretch in recovery.stretches { stretch.span.start >= header.size }
  }

  // A recovery's other details are true too.
  claim if succeeds and result is :recovered(recovery) {
    recovery.tries == try_candidate.calls.size
      and recovery.doubt == doubt_in(amended, recovery.message)
      and describes_votes(recovery.disputed, amended)
  }

  // --- The ranges to reread ---

  // Out of budget, the ranges to reread cover every disputed bit past the header. Once exhausted,
  // they cover every agreed bit past it. They never include the header.
  claim if succeeds and result is :out_of_budget(advice) {
    reread.covers_past_header(advice.rereads, readings, header.size, is_disputed: true)
  }

  claim if succeeds and result is :exhausted(advice) {
    reread.covers_past_header(advice.rereads, readings, header.size, is_disputed: false)
  }

  // Out of budget, every hole is marked as one, and is ahead of every byte that some copy could
  // read.
  claim if succeeds and result is :out_of_budget(advice) {
    reread.lists_holes_first(advice.rereads, amended, readings[0].bytes.size)
      and reread.marks_holes(advice.rereads, amended)
  }

  // The ranges have just the bytes that are worth rereading, with their true margins. Holes come
  // first, and then the narrowest margins.
  claim if succeeds and result is :out_of_budget(advice) {
    reread.ranks_bytes(
      advice.rereads,
      reread.worries_if_cut_short(amended, header.size, readings[0].bytes.size),
    )
  }

  claim if succeeds and result is :exhausted(advice) {
    reread.ranks_bytes(
      advice.rereads,
      reread.worries_if_exhausted(amended, header.size, readings[0].bytes.size),
    )
  }

  panel = Panel(readings, header)
  proof candidates_have_the_header(readings, header)
  proof pair_stays_even(readings, header)
  ballot = panel.vote()
  proof doubts_are_true(ballot, amended)
  proof vote_has_the_winners(ballot, amended)
  proof margins_are_bounded(ballot, amended)
  spans = find_stretches(panel, gap)
  proof lost_votes_are_in_stretches(ballot, amended, gap, spans)
  proof splices_are_true(ballot, amended, gap, spans, budget)
  Report { ending, tries } = search(panel, ballot, spans, check, budget)
  match take ending {
    :found(message, doubt) => {
      disputed = trace_sources(panel, ballot, message)
      traced = trace_stretches(panel, spans, ballot.message, message)
      :recovered(Recovery { message, tries, doubt, disputed, stretches: traced })
    }
    :out_of_budget => {
      rereads = reread.after_out_of_budget(panel, ballot.disputes)
      :out_of_budget(Advice { tries, rereads })
    }
    :exhausted => :exhausted(Advice { tries, rereads: reread.after_exhausted(panel) })
  }
}

fn trace_sources(panel: Panel, ballot: Vote, message: [u8]) -> List<DisputedBit> {
  proved require message.size == panel.size and ballot.message.size == panel.size
  proved require panel.leaves_header(ballot)
  claim every listed in result { listed.position >= panel.header.size * 8 }
  claim if lists_disputes(ballot.disputes, panel.amended, message.size * 8) {
    names_sources(result, panel.amended, message)
  }

  claim if lists_disputes(ballot.disputes, panel.amended, message.size * 8)
      and has_true_margins(ballot.disputes, panel.amended, ballot.message) {
    describes_votes(result, panel.amended)
  }

  var disputes = copy ballot.disputes
  disputes.sort_by_int(dispute => dispute.position)
  disputes.map(dispute => {
    Dispute { position, margin } = dispute
    value = bit_at(message, position)
    is_overruled = value != bit_at(ballot.message, position)
    DisputedBit { position, value, sources: panel.sources(position, value), margin, is_overruled }
  })
}

internal spec fn names_sources(
  disputed: [DisputedBit],
  readings: [Reading],
  message: [u8],
) -> Bool {
  (every position in 0..message.size * 8 {
    is_disputed(readings, position) == any listed in disputed { listed.position == position }
  })
    and every listed in disputed {
      listed.position < message.size * 8
        and listed.value == bit(message, listed.position)
        and (every index in listed.sources { index < readings.size })
        and listed.sources.strictly_sorted((a, b) => a < b)
        and every index, each_copy in readings {
          listed.sources.has(index) == each_copy.reads(listed.position, listed.value)
        }
    }
}

// Whether the bits are in order of position, and each says truly how its vote went.
internal spec fn describes_votes(disputed: [DisputedBit], readings: [Reading]) -> Bool {
  disputed.strictly_sorted((a, b) => a.position < b.position) and every listed in disputed {
    listed.margin == margin_of(readings, listed.position)
      and listed.is_overruled == (listed.value != winner(readings, listed.position))
  }
}
