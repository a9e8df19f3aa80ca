// Why each change is listed once.

part of changes

// Whether these are the versions that the first `count` copies have of one stretch, once each.
spec fn lists_versions(
  changes: [Change],
  span: Span,
  vote: Vote,
  own_candidates: [List<u8>],
  count: Int,
) -> Bool {
  (every change in changes { is_version(change, span, vote, own_candidates, count) })
    and changes.all_distinct(first_copy)
    and every index in 0..count { has_version(changes, span, vote, own_candidates, index) }
}

spec fn version_of(change: Change, span: Span, own_candidates: [List<u8>]) -> [u8] {
  if 0 <= first_copy(change) < own_candidates.size {
    version_in(own_candidates[first_copy(change)], span)
  } else {
    []
  }
}

spec fn finds_versions(
  places: Map<List<u8>, Size>,
  changes: [Change],
  span: Span,
  own_candidates: [List<u8>],
) -> Bool {
  (every place, change in changes {
    places.get(version_of(change, span, own_candidates)) == place
  })
    and every version, place in places {
      place < changes.size and version_of(changes[place], span, own_candidates) == version
    }
}

proof fn copy_is_added(
  before: [Change],
  after: [Change],
  place: Size,
  span: Span,
  vote: Vote,
  own_candidates: [List<u8>],
  index: Size,
) {
  require lists_versions(before, span, vote, own_candidates, index) and index < own_candidates.size
  require place < before.size and after.size == before.size
  require every other, change in before {
    (other == place)
        == (version_of(change, span, own_candidates) == version_in(own_candidates[index], span))
      and (other == place or after[other] == change)
  }

  require after[place].copies == before[place].copies + [index]
    and after[place].doubt == before[place].doubt
  require after[place].start == before[place].start and after[place].end == before[place].end
  claim lists_versions(after, span, vote, own_candidates, index + 1)
  claim every other, change in before { first_copy(after[other]) == first_copy(change) }
}

proof fn version_is_added(
  before: [Change],
  added: Change,
  span: Span,
  vote: Vote,
  own_candidates: [List<u8>],
  index: Size,
) {
  require lists_versions(before, span, vote, own_candidates, index) and index < own_candidates.size
  require version_in(own_candidates[index], span) != version_in(vote.message, span)
  require every change in before {
    version_of(change, span, own_candidates) != version_in(own_candidates[index], span)
  }

  require added.copies == [index] and added.start == span.start * 8 and added.end == span.end * 8
  require added.doubt == margins_lost(disputes_in(vote.disputes, span), vote, own_candidates[index])
  claim lists_versions(before + [added], span, vote, own_candidates, index + 1)
}

proof fn guesses_are_listed(
  guesses: [Change],
  outside: [Dispute],
  vote: Vote,
  own_candidates: [List<u8>],
  stretches: [Span],
) {
  require outside == disputes_outside(vote.disputes, stretches) and guesses.size == outside.size
  require every index, change in guesses {
    change.start == outside[index].position
      and change.end == change.start + 1
      and change.doubt == outside[index].margin
      and change.copies.size == 0
  }

  claim lists_changes(guesses, vote, own_candidates, stretches, 0)
}

proof fn order_is_ignored(
  before: [Change],
  after: [Change],
  vote: Vote,
  own_candidates: [List<u8>],
  stretches: [Span],
) {
  require is_permutation(after, before)
    and lists_changes(before, vote, own_candidates, stretches, stretches.size)
  claim lists_changes(after, vote, own_candidates, stretches, stretches.size)
}
