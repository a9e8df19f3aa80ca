import ./reading { Reading }
import ./stretches { find_stretches }
import ./vote { Panel }

// These readings hold zeros in their holes, so each is its own candidate.
fn changes_of(readings: [Reading]) -> List<Text> {
  panel = Panel(readings)
  own_candidates = readings.map(reading => reading.bytes)
  rank_changes(panel.vote(), own_candidates, find_stretches(panel, 0)).map(describe)
}

fn describe(change: Change) -> Text {
  match change {
    :version(Version { doubt, span, copies }) => "{span.start}..{span.end} {copies} doubt {doubt}"
    :guess(dispute) => "bit {dispute.position} doubt {dispute.margin}"
  }
}

test "changes are ranked by doubt, position and first copy, and equal versions count as one" {
  readings = [
    Reading { bytes: [0, 0, 0], weights: :uniform(2) },
    Reading { bytes: [3, 0, 2], weights: :uniform(0) },
    Reading { bytes: [4, 0, 1], weights: :uniform(0) },
    Reading { bytes: [0, 0, 2], weights: :uniform(0) },
  ]

  expect changes_of(readings)
    == ["0..1 [2] doubt 2", "2..3 [1, 3] doubt 2", "2..3 [2] doubt 2", "0..1 [1] doubt 4"]
}

test "each bit of a hole is a change of its own, and is ranked among the versions" {
  unreadable = [Span { start: 1, end: 2 }]
  readings = [Reading { bytes: [0, 0, 0], unreadable }, Reading { bytes: [3, 0, 3], unreadable }]
  guesses = List.filled_by(8, bit => "bit {8 + bit} doubt 0")
  expect changes_of(readings) == ["0..1 [1] doubt 0"] + guesses + ["2..3 [1] doubt 0"]
}
