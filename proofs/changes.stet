// Why each change is listed once.

part of changes

// Whether these are the versions that the first `count` copies have of one stretch, once each.
spec fn lists_versions(
  versions: [Version],
  span: Span,
  vote: Vote,
  own_candidates: [List<u8>],
  count: Int,
) -> Bool {
  (every version in versions { is_version(version, span, vote, own_candidates, count) })
    and versions.all_distinct(version => version.first_copy())
    and count <= own_candidates.size
    and every index in 0..count {
      version_in(own_candidates[index], span) == version_in(vote.message, span)
        or any version in versions { version.copies.has(index) }
    }
}

spec fn bytes_of(version: Version, span: Span, own_candidates: [List<u8>]) -> [u8] {
  if version.first_copy() < own_candidates.size {
    version_in(own_candidates[version.first_copy()], span)
  } else {
    []
  }
}

spec fn finds_versions(
  places: Map<[u8], Size>,
  versions: [Version],
  span: Span,
  own_candidates: [List<u8>],
) -> Bool {
  (every place, version in versions {
    places.get(bytes_of(version, span, own_candidates)) == place
  })
    and every bytes, place in places {
      place < versions.size and bytes_of(versions[place], span, own_candidates) == bytes
    }
}

proof fn copy_is_added(
  before: [Version],
  after: [Version],
  place: Size,
  span: Span,
  vote: Vote,
  own_candidates: [List<u8>],
  index: Size,
) {
  require lists_versions(before, span, vote, own_candidates, index) and index < own_candidates.size
  require place < before.size and after.size == before.size
  require every other, version in before {
    (other == place)
        == (bytes_of(version, span, own_candidates) == version_in(own_candidates[index], span))
      and (other == place or after[other] == version)
  }

  require after[place].copies == before[place].copies + [index]
    and after[place].doubt == before[place].doubt
  require after[place].span == before[place].span
  claim lists_versions(after, span, vote, own_candidates, index + 1)
  claim every other, version in before { after[other].first_copy() == version.first_copy() }
}

proof fn version_is_added(
  before: [Version],
  added: Version,
  span: Span,
  vote: Vote,
  own_candidates: [List<u8>],
  index: Size,
) {
  require lists_versions(before, span, vote, own_candidates, index) and index < own_candidates.size
  require version_in(own_candidates[index], span) != version_in(vote.message, span)
  require every version in before {
    bytes_of(version, span, own_candidates) != version_in(own_candidates[index], span)
  }

  require added.copies == [index] and added.span == span
  require added.doubt == margins_lost(disputes_in(vote.disputes, span), vote, own_candidates[index])
  claim lists_versions(before + [added], span, vote, own_candidates, index + 1)
}

proof fn guesses_are_listed(
  guesses: [Change],
  outside: [Dispute],
  vote: Vote,
  own_candidates: [List<u8>],
  stretches: [Span],
) {
  require outside == disputes_outside(vote.disputes, stretches) and guesses.size == outside.size
  require every index, change in guesses { change == :guess(outside[index]) }
  claim lists_changes(guesses, vote, own_candidates, stretches, 0)
}

proof fn order_is_ignored(
  before: [Change],
  after: [Change],
  vote: Vote,
  own_candidates: [List<u8>],
  stretches: [Span],
) {
  require is_permutation(after, before)
    and lists_changes(before, vote, own_candidates, stretches, stretches.size)
  claim lists_changes(after, vote, own_candidates, stretches, stretches.size)
}
