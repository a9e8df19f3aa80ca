import codec
import ./reading { Reading }
import ./stretches { find_stretches }
import ./vote { Panel }

// Each splice after the voted message, in hex, with its doubt.
fn splices_of(readings: [Reading]) -> List<Text> {
  panel = Panel(readings)
  ballot = panel.vote()
  lost_votes = List.filled_by(readings.size, index => panel.lost_votes(index, ballot))
  var splices = Splices(ballot, lost_votes, find_stretches(panel, 0)), seen = List<Text>()
  while splices.next() is some(doubt) { seen.push("{codec.hex(splices.message)}={doubt}") }
  seen
}

test "a splice has at most one version of each stretch" {
  readings = [
    Reading { bytes: [0, 0, 0] },
    Reading { bytes: [1, 0, 7] },
    Reading { bytes: [6, 0, 0] },
  ]

  expect splices_of(readings) == ["010000=1", "060000=2", "000007=3", "010007=4", "060007=5"]
}

test "a splice may guess any of the bits of a hole" {
  unreadable = [Span { start: 1, end: 2 }]
  seen = splices_of([Reading { bytes: [0, 9], unreadable }, Reading { bytes: [3, 9], unreadable }])
  expect seen[..3] == ["0300=0", "0080=0", "0040=0"] and seen.last() == "03ff=0"
  expect Set.of(seen).size == 511 and seen.size == 511
}
