// Rebuilds a message from several damaged copies of it.
//
// The copies vote on each bit. If the result fails your check, the closest votes are overruled,
// singly and in combination, until a message passes or the budget runs out.
//
// Bits are numbered as they're written, so bit 0 is the most significant bit of the first byte.

pub module

import ./bits { bit_at }
import ./reading
import ./reread
import ./search { Report, search }
import ./vote { Dispute, Panel, Vote }

pub type Reading = reading.Reading
pub type Span = reading.Span
pub type Weights = reading.Weights
pub type InputError = reading.InputError
pub type Reread = reread.Reread

// This is enough for every combination of 16 disputed bits. It suits a check of 32 bits or more,
// since a check of n bits passes about one wrong candidate in 2^n.
pub const default_budget = 65_536

// `out_of_budget` means that candidates were left untried, so a larger budget may find the message.
// `exhausted` means that every candidate failed, so only other copies can help.
pub type Outcome = recovered(Recovery) | out_of_budget(Advice) | exhausted(Advice)

// A message that passed the check. `tries` counts the calls of the check, including the last.
// `doubt` is the sum of the margins of the votes that were overruled.
// `disputed` is in order of position.
pub data Recovery { message: List<u8>, tries: Size, doubt: Int, disputed: List<DisputedBit> }

// A bit that the readable copies disagreed on, or that none could read, and where its value came
// from. `sources` has the index of each reading that read that value, so it's empty if the value
// was guessed. `margin` is the weight by which the vote was won, and `is_overruled` says that the
// message has the value that lost.
pub data DisputedBit {
  position: Size,
  value: Bool,
  sources: List<Size>,
  margin: Size,
  is_overruled: Bool,
}

// What to do when no candidate passed. `rereads` has the range that's most worth rereading first,
// so take as many as you can afford. Out of budget, they cover every disputed bit. Once exhausted,
// they cover every agreed bit, since that's where the damage must be.
pub data Advice { tries: Size, rereads: List<Reread> }

// Returns the least doubtful message that passes `check`, which is called at most `budget` times.
// If `check` fails, the search stops, and its failure is passed on.
pub fn merge<E>(
  readings: [Reading],
  check: fn([u8]) -> Bool fails E,
  budget: Size = default_budget,
) -> Outcome fails InputError | E {
  panel = Panel(readings)
  ballot = panel.vote()
  Report { ending, tries } = search(ballot, check, budget)
  match take ending {
    :found(message, doubt) => {
      disputed = trace_sources(panel, ballot, message)
      :recovered(Recovery { message, tries, doubt, disputed })
    }
    :out_of_budget => {
      rereads = reread.after_out_of_budget(panel, ballot.disputes)
      :out_of_budget(Advice { tries, rereads })
    }
    :exhausted => :exhausted(Advice { tries, rereads: reread.after_exhausted(panel) })
  }
}

fn trace_sources(panel: Panel, ballot: Vote, message: [u8]) -> List<DisputedBit> {
  var disputes = copy ballot.disputes
  disputes.sort_by_int(dispute => dispute.position)
  disputes.map(dispute => {
    Dispute { position, margin } = dispute
    value = bit_at(message, position)
    is_overruled = value != bit_at(ballot.message, position)
    DisputedBit { position, value, sources: panel.sources(position, value), margin, is_overruled }
  })
}
