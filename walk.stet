// Visits each candidate after the voted message once: first the splices, and then the others.

import ./overrules { Overrules }
import ./reading { Span }
import ./splices { Splices }
import ./versions { Versions }
import ./vote { Vote }

// With no stretches, the walk is `plain`, since there's no version to splice.
type Stage = plain | splicing(Splices) | after_splices(Versions)

pub type Walk { stretches: [Span], stage: Stage, rest: Overrules }

// `own` has the ranks that each copy's own candidate overrules.
pub fn Walk.new(vote: Vote, take own: List<List<Size>>, stretches: [Span]) -> Walk {
  stage: Stage = if stretches.is_empty() {
    :plain
  } else {
    :splicing(Splices(vote, own, stretches))
  }

  Walk { stretches, stage, rest: Overrules(vote, own) }
}

pub fn Walk.message(self) -> [u8] {
  if @stage is :splicing(splices) { splices.message } else { @rest.message }
}

// Moves on to the next candidate, and returns its doubt.
pub fn Walk.next(edit self) -> Int? {
  if edit @stage is :splicing(splices) {
    if splices.next() is some(doubt) { return doubt }
    @stage = :after_splices(Versions(@rest.vote, @rest.order.own, @stretches))
  }

  loop {
    doubt = try @rest.next()
    was_tried = @stage is :after_splices(versions) and versions.is_splice(@rest.ranks)
    if not was_tried { return doubt }
  }
}
