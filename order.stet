// The order of the tries that follow the voted message. It's that of `RankSets`, except that the
// copies' own candidates go ahead of the others that are as doubtful, in the order of the copies.

import ./overflow { too_heavy }
import ./rank_sets { Doubt, RankSet, RankSets, can_overflow, doubt_of }

part proofs/order

// A copy, by its index, and the doubt of its own candidate.
data Turn { doubt: Int, index: Size }

// `own_sets` has the ranks that make each copy's own candidate. `turns` has the copies that are
// still waiting, with the next one last. `early` has the sets that were tried before `rest` reached
// them, until it does.
pub type Order {
  pub readonly own_sets: List<List<Size>>,
  pub readonly rest: RankSets,
  turns: List<Turn>,
  early: Set<List<Size>>,
}
  claim every ranks in @own_sets { @rest.allows(ranks) }
  claim are_true_turns(@turns, @own_sets, @rest.doubts) and @turns.strictly_sorted(is_later)
  claim are_ahead_of(@turns, @own_sets, @rest.given)
  claim every index, ranks in @own_sets {
    is_waiting(@turns, index) or @rest.given.has(ranks) or @early.has(ranks)
  }

pub fn Order.new(take rest: RankSets, take own_sets: List<List<Size>>) -> Order {
  proved require rest.given.size == 0 and every ranks in own_sets { rest.allows(ranks) }
  claim result.own_sets == old own_sets and result.rest.doubts == old rest.doubts
  claim result.rest.rivals.groups == old rest.rivals.groups
  claim every ranks: List<Size> { result.has_given(ranks) == (ranks.size == 0) }
  claim before too_heavy() { can_overflow(old rest.doubts, old rest.rivals.groups) }

  var turns = List<Turn>()
  for index, ranks in own_sets {
    invariant turns.size == index and every i in 0..index { turns[i].index == i }
    invariant are_true_turns(turns, own_sets, rest.doubts)

    turns.push(Turn { doubt: rest.doubt(ranks), index })
  }

  prove every index in 0..own_sets.size { turns[index].index == index and is_waiting(turns, index) }
  turns.sort_with(is_later)

  // The voted message overrules nothing, and has been tried already.
  var early = Set<List<Size>>()
  early.add(List<Size>())
  Order { own_sets, rest, turns, early }
}

pub fn Order.next(edit self) -> RankSet? {
  claim @own_sets == old @own_sets and @rest.doubts == old @rest.doubts
  claim @rest.rivals.groups == old @rest.rivals.groups
  claim before too_heavy() { can_overflow(old @rest.doubts, old @rest.rivals.groups) }

  // Each set is given out once, with its true doubt.
  claim if result is some(next) {
    @rest.allows(next.ranks)
      and next.doubt == doubt_of(next.ranks, @rest.doubts)
      and not (old self).has_given(next.ranks)
  }

  claim every ranks: List<Size> {
    @has_given(ranks)
      == ((old self).has_given(ranks) or (result is some(next) and next.ranks == ranks))
  }

  // While any set is left, one is given out, and it's no more doubtful than that set.
  claim every ranks: List<Size> {
    if @rest.allows(ranks) and not (old self).has_given(ranks) {
      result is some(next) and next.doubt <= doubt_of(ranks, @rest.doubts)
    }
  }

  // Of the sets that are as doubtful as a copy's own, only an earlier copy's goes ahead of it.
  claim if result is some(next) {
    every index, ranks in @own_sets {
      if not (old self).has_given(ranks) and doubt_of(ranks, @rest.doubts) <= next.doubt {
        any earlier in 0..=index { @own_sets[earlier] == next.ranks }
      }
    }
  }

  loop {
    decreases (@turns.size, @early.size)
    invariant @own_sets == old @own_sets and @rest.doubts == old @rest.doubts
    invariant @rest.rivals.groups == old @rest.rivals.groups
    invariant every ranks: List<Size> {
      (@rest.given.has(ranks) or @early.has(ranks)) == (old self).has_given(ranks)
    }

    invariant are_true_turns(@turns, @own_sets, @rest.doubts) and @turns.strictly_sorted(is_later)
    invariant are_ahead_of(@turns, @own_sets, @rest.given)
    invariant every index, ranks in @own_sets {
      is_waiting(@turns, index) or (old self).has_given(ranks)
    }

    if @turns.last() is some(turn) and not @rest.has_less_doubtful(turn.doubt) {
      _ = @turns.pop()
      ranks = @own_sets[turn.index]
      if @early.add(ranks) { return RankSet { doubt: turn.doubt, ranks } }
    } else {
      set = try @rest.next()
      if not @early.swap_remove(set.ranks) { return set }
    }
  }
}

fn is_later(a: Turn, b: Turn) -> Bool { (a.doubt, a.index) > (b.doubt, b.index) }

// Whether a set is the voted message's, or one that `next` has returned.
pub spec fn Order.has_given(self, ranks: [Size]) -> Bool {
  @rest.given.has(ranks) or @early.has(ranks)
}
