// This file is only here for its proofs, and the package's users can't import it.
//
// The claims of a function that takes a closure are proved for the closures that it's given. The
// check here passes any one list of messages and fails on any other, so it can stand for every
// check that depends only on the message.

import ./mergecopies { Outcome, Reading, merge }
import ./reading { doubt_in, keeps_agreed_bits }

pub data CheckFailed {}

pub fn merge_with_any_check(
  readings: [Reading],
  passing: [List<u8>],
  failing: [List<u8>],
  budget: Size,
) -> Outcome {
  // These name the check's own answers, so merge can't meet them by asking some other check.
  claim if succeeds and result is :recovered(recovery) {
    passing.has(recovery.message) and not failing.has(recovery.message)
  }

  // No message that passes, and keeps the agreed bits, is less doubtful than the one returned.
  claim if succeeds and result is :recovered(recovery) {
    every message in passing {
      if keeps_agreed_bits(readings, message) { recovery.doubt <= doubt_in(readings, message) }
    }
  }

  claim if succeeds and result is :exhausted(_) {
    every message in passing { not keeps_agreed_bits(readings, message) }
  }

  merge(
    readings,
    message => if failing.has(message) { fail CheckFailed {} } else { passing.has(message) },
    budget,
  )
}
