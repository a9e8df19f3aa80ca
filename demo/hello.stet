// Mends three damaged copies of a word, and shows which copies each disputed bit came from.

import crc
import mergecopies { Reading, Span, merge }

fn main() {
  readings = [
    Reading { bytes: "jello".bytes },
    Reading { bytes: "hallo".bytes, weights: :uniform(2) },
    Reading { bytes: "hal??".bytes, unreadable: [Span { start: 3, end: 5 }] },
  ]

  match merge(readings, message => crc.crc32(0, message) == 0x3610_a686, budget: 1000) {
    :recovered(recovery) => {
      Console.print(recovery.message.utf8_lossy())
      for bit in recovery.disputed { Console.print("bit {bit.position} is from {bit.sources}") }
    }
    :out_of_budget(advice) => Console.print("raise the budget, or reread {advice.rereads}")
    :exhausted(advice) => Console.print("nothing passes, so reread {advice.rereads}")
  }
}
