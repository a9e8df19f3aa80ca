// Mends two copies of a packet that both lost their start, given the header that it begins with.

import crc
import mergecopies { Reading, Span, merge }

const checksum = crc.crc32(0, "SYNC:hello")

fn main() {
  readings = [
    Reading { bytes: "????:jello".bytes, unreadable: [Span { start: 0, end: 4 }] },
    Reading { bytes: "???C:hallo".bytes, unreadable: [Span { start: 0, end: 3 }] },
  ]

  match merge(readings, message => crc.crc32(0, message) == checksum, header: "SYNC") {
    :recovered(recovery) => {
      Console.print("try {recovery.tries}: {recovery.message.utf8_lossy()}")
      for bit in recovery.disputed { Console.print("bit {bit.position} is from {bit.sources}") }
    }
    :out_of_budget(advice) | :exhausted(advice) => Console.print("reread {advice.rereads}")
  }
}
