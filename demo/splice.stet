// Mends two copies that each have a burst of damage, by taking each stretch whole from one of them.

import crc
import mergecopies { Reading, merge }

const checksum = crc.crc32(0, "Meet me at the old mill at noon.")

fn main() {
  readings = [
    Reading { bytes: "Meet ##### the old mill at noon.".bytes },
    Reading { bytes: "Meet me at the old mill %%%%%%%.".bytes },
  ]

  match merge(readings, message => crc.crc32(0, message) == checksum, gap: 2) {
    :recovered(recovery) => {
      Console.print("try {recovery.tries}: {recovery.message.utf8_lossy()}")
      for stretch in recovery.stretches {
        Console.print("bytes {stretch.span.start}..{stretch.span.end} are from {stretch.sources}")
      }
    }
    :out_of_budget(advice) | :exhausted(advice) => Console.print("reread {advice.rereads}")
  }
}
