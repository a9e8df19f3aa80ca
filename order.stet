// The order of the tries that follow the voted message. It's that of `Candidates`, except that the
// copies' own candidates go ahead of the others that are as doubtful, in the order of the copies.

import ./candidates { Candidate, Candidates, doubt_of, is_set }

// A copy, by its index, and the doubt of its own candidate.
data Turn { doubt: Int, index: Size }

// `own` has the ranks that each copy's own candidate overrules. `turns` has the copies that are
// still waiting, with the next one last. `early` has the sets that were tried before `rest` reached
// them, until it does.
pub type Order {
  pub readonly own: List<List<Size>>,
  pub readonly rest: Candidates,
  turns: List<Turn>,
  early: Set<List<Size>>,
}

pub fn Order.new(take rest: Candidates, take own: List<List<Size>>) -> Order {
  var turns = List<Turn>()
  for index, ranks in own { turns.push(Turn { doubt: rest.doubt(ranks), index }) }
  turns.sort_with(is_later)

  // The voted message overrules nothing, and has been tried already.
  var early = Set<List<Size>>()
  early.add(List<Size>())
  Order { own, rest, turns, early }
}

pub fn Order.next(edit self) -> Candidate? {
  loop {
    decreases (@turns.size, @early.size)

    if @turns.last() is some(turn) and not @rest.has_less_doubtful(turn.doubt) {
      _ = @turns.pop()
      ranks = @own[turn.index]
      if @early.add(ranks) { return Candidate { doubt: turn.doubt, ranks } }
    } else {
      candidate = try @rest.next()
      if not @early.swap_remove(candidate.ranks) { return candidate }
    }
  }
}

fn is_later(a: Turn, b: Turn) -> Bool { (a.doubt, a.index) > (b.doubt, b.index) }

// Whether a set is the voted message's, or one that `next` has returned.
pub spec fn Order.has_given(self, ranks: [Size]) -> Bool {
  @rest.given.has(ranks) or @early.has(ranks)
}
