// This file is only here for its proofs, and the package's users can't import it.
//
// A function that takes a closure is proved for the closures that it's given. The check here passes
// any list of messages, so it can stand for every check that depends only on the message.

import ./mergecopies { Outcome, Reading, merge }
import ./reading { keeps_agreed_bits, validate }
import ./search { try_candidate }

pub fn merge_with_any_check(readings: [Reading], passing: [List<u8>], budget: Size) -> Outcome {
  // Only readings that don't fit together are refused.
  claim succeeds == validate(readings) succeeds

  claim if succeeds and result is :recovered(recovery) { passing.has(recovery.message) }

  // If a message that keeps the agreed bits would pass, only the budget can stop it being found.
  claim if succeeds and result is :exhausted(_) {
    every message in passing { not keeps_agreed_bits(readings, message) }
  }

  outcome = merge(readings, message => passing.has(message), budget)
  prove every try_candidate(tried, _) returned has_passed { has_passed == passing.has(tried) }
  outcome
}
