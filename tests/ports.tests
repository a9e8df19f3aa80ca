// The claims are about checks that depend only on the message. These ones wait and read the clock.

import mergecopies { Outcome, Reading, merge }
import tasks

// They differ in 8 bits, so there are 256 candidates.
const readings: List<Reading> = [Reading { bytes: [0] }, Reading { bytes: [0xff] }]

data TooLate { calls: Int }

test "a check can enforce a deadline" {
  start = Clock.monotonic()
  var calls = 0
  expect merge(readings, _ => {
    calls += 1
    if Clock.monotonic() - start > 35s { fail TooLate { calls } }
    _ = tasks.sleep(10s)
    false
  }) fails TooLate { calls: 5 }

  expect calls == 5
}

fn tries_to_recover(outcome: Outcome) -> Size? {
  if outcome is :recovered(recovery) { recovery.tries } else { none }
}

test "merges whose checks wait can share their readings, and each ends as it would alone" {
  wanted: List<u8> = [0, 1, 0x81, 0xf0, 0xfe, 0xff]
  budget = 100
  alone = wanted.map(byte => merge(readings, message => message[0] == byte, budget))
  together = tasks.map(
    wanted,
    byte => merge(readings, message => {
      _ = tasks.sleep(1ms)
      message[0] == byte
    }, budget),
  )

  expect together == alone
  expect together.map(tries_to_recover) == [1, 10, 17, 95, none, 2]
}
