// Recovers a block from a failing disk. Three bad reads aren't enough, so it rereads the ranges
// that the package suggests, and then shows where each disputed bit came from.

import crc
import mergecopies { Reading, Recovery, Span, merge }

const block = "Meet me at the old mill at noon."
const checksum = crc.crc32(0, block)
const max_rounds = 3

fn first_readings() -> List<Reading> {
  [
    Reading {
      bytes: "Meat me at the ???????? at moon.".bytes,
      unreadable: [Span { start: 15, end: 23 }],
    },
    Reading {
      bytes: "Meet me at the old ???????????n.".bytes,
      unreadable: [Span { start: 19, end: 30 }],
    },
    Reading {
      bytes: "Meat me it the odd ???? at noon.".bytes,
      weights: :uniform(3),  // This one was read slowly, so it's trusted more.
      unreadable: [Span { start: 19, end: 23 }],
    },
  ]
}

// Stands in for the disk, which has better luck with these ranges the second time.
fn read_again(spans: [Span]) -> Reading {
  var bytes = List.filled(block.size, u8('?'))
  for span in spans {
    bytes[span.start..span.end].copy_from(block.bytes[span.start..span.end])
  }

  Reading.partial(bytes, spans)
}

fn print_recovery(recovery: Recovery) {
  Console.print("Recovered on try {recovery.tries}: {recovery.message.utf8_lossy()}")
  for bit in recovery.disputed {
    how = if bit.is_overruled { "against the vote" } else { "by the vote" }
    Console.print("  bit {bit.position} is {Int(bit.value)} {how}, from readings {bit.sources}")
  }
}

fn main() -> u8 {
  var readings = first_readings()
  for reading in readings { Console.print("Read {reading.bytes.utf8_lossy()}") }

  for _ in 0..max_rounds {
    advice = match merge(readings, message => crc.crc32(0, message) == checksum, budget: 1000) {
      :recovered(recovery) => {
        print_recovery(recovery)
        return 0
      }
      :out_of_budget(advice) => {
        Console.print("Out of budget after {advice.tries} tries.")
        advice
      }
      :exhausted(advice) => {
        Console.print("All {advice.tries} candidates failed.")
        advice
      }
    }

    // Reading is slow, so this takes only the two ranges that are most worth it.
    reading = read_again(advice.rereads.first_items(2).map(reread => reread.span))
    Console.print("Read {reading.bytes.utf8_lossy()}")
    readings.push(reading)
  }

  Console.print("The block is lost.")
  1
}
