// Tells whether a candidate is a splice. It goes by the votes that are overruled and not by the
// bytes, so that a long stretch doesn't slow down every try.

import ./reading { Span }
import ./vote { Vote }

// For each stretch, `lost` has the sets of votes that the copies lost in it.
pub type Versions { pub readonly vote: read Vote, stretches: [Span], lost: List<Set<List<Size>>> }

// This reads all of `own` for each stretch. It's only needed once every splice has been tried, and
// n stretches make at least 2^n splices, so there can't be many.
pub fn Versions.new(vote: Vote, own: [List<Size>], stretches: [Span]) -> Versions {
  from vote, stretches

  lost = stretches.map(span => Set.of(own.map(ranks => ranks_within(vote, ranks, span))))
  Versions { vote, stretches, lost }
}

// Whether overruling these votes gives a splice.
pub fn Versions.is_splice(self, ranks: [Size]) -> Bool {
  for index, span in @stretches {
    inside = ranks_within(@vote, ranks, span)
    if not inside.is_empty() and not @lost[index].has(inside) { return false }
  }

  true
}

fn ranks_within(vote: Vote, ranks: [Size], span: Span) -> List<Size> {
  ranks.filter(rank => span.start <= vote.disputes[rank].position / 8 < span.end)
}
