// Who gets which position, once the lots have fixed the choosing order.

import ./kiln { Kiln, Position, Workshop, WorkshopId }
import ./lots
import ./promise { Promise, forbids_as_ruled, still_follows }
import ./rules

pub table Turns  | label: Str {
  straight       | "straight"        // 1 2 3, 1 2 3, 1 2 3
  back_and_forth | "back-and-forth"  // 1 2 3, 3 2 1, 1 2 3
}

pub fn Turns.start_next_round(self, edit choosers: List<WorkshopId>) {
  match self {
    :straight => {}
    :back_and_forth => choosers.reverse()
  }
}

// Who holds each position, and how many each workshop has been given.
pub type Allotment { pub readonly holders: List<WorkshopId?>, pub readonly given: List<Int> }
  // No position is given twice: a workshop holds as many positions as it was ever given.
  claim every id, count in @given { count == @holders.count(holder => holder == id) }
  claim every holder in @holders {
    if holder is some(id) { id < @given.size }
  }

fn Allotment.new(kiln: Kiln) -> Allotment {
  Allotment {
    holders: List.filled(kiln.positions.size, none),
    given: List.filled(kiln.workshops.size, 0),
  }
}

fn Allotment.give(edit self, position: Position, id: WorkshopId) {
  // No position is given twice.
  proved require position < @holders.size and @holders[position] is none
  claim @holders == (old @holders).with_item_at(position, id)
  claim @given == (old @given).with_item_at(id, (old @given)[id] + 1)

  @holders[position] = id
  @given[id] += 1
}

pub spec fn Allotment.is_taken(self, position: Position) -> Bool {
  position < @holders.size and @holders[position] is not none
}

// The choosing in one order, part of the way through. `passed` counts the positions at the top of
// each workshop's ranking that are known to be taken or forbidden to it, so that a later turn
// doesn't search them again.
pub type Draft { pub readonly allotment: Allotment, promise: Promise?, passed: List<Size> }

pub fn Draft.new(kiln: Kiln, promise: Promise) -> Draft {
  proved require promise.follows(kiln, rules.empty(kiln))
  claim result.is_under_way(kiln) and result.allotment.holders == rules.empty(kiln)

  Draft {
    allotment: Allotment.new(kiln),
    // A promise of nothing can't be broken, and it's faster not to follow it.
    promise: if promise.positions > 0 { promise } else { none },
    passed: List.filled(kiln.workshops.size, 0),
  }
}

// Returns the position that the workshop takes, if it takes one.
pub inline fn Draft.take_turn(edit self, kiln: Kiln, id: WorkshopId) -> Position? {
  proved require @is_under_way(kiln)
  claim @is_under_way(kiln)

  // A workshop that still needs a position takes the best free one in its ranking after which the
  // promise can still be kept, if there is one.
  claim result == rules.choice(kiln, old @allotment.holders, id)
  claim @allotment.holders == rules.after_turn(kiln, old @allotment.holders, id)

  // It has searched further down its ranking, unless it had already finished choosing.
  claim @passed == (old @passed).with_item_at(id, @passed[id])
  claim if (old self).is_choosing(kiln, id) {
    @passed[id] > (old @passed)[id]
  } else {
    @passed[id] == (old @passed)[id] and result is none
  }

  spec before = @allotment.holders
  workshop = kiln.workshops[id]
  if @allotment.given[id] >= workshop.need { return none }

  for rank in @passed[id]..workshop.ranking.size {
    // Every better position is taken, or would break the promise.
    invariant every better in workshop.ranking[..rank] {
      better < before.size and not rules.may_take(kiln, before, id, better)
    }

    position = workshop.ranking[rank]
    if @allotment.holders[position] is not none { continue }

    if edit @promise is some(promise) {
      spec earlier = promise
      proof forbids_as_ruled(promise, kiln, before, id, position)
      if promise.forbids(id, position) { continue }
      promise.record(id, position)
      proof still_follows(earlier, promise, kiln, before, id, position)
    } else {
      proof rules.free_once_kept(kiln, before, id, position)
    }

    proof still_passed(kiln, before, @passed, id, rank)
    @allotment.give(position, id)
    @passed[id] = rank + 1
    return position
  }

  @passed[id] = workshop.ranking.size
  none
}

// Plays rounds of turns, one position to a turn, until nobody can take any more.
pub fn allot(kiln: Kiln, promise: Promise, order: [WorkshopId], turns: Turns) -> Allotment {
  proved require promise.follows(kiln, rules.empty(kiln))
  claim result.holders.size == kiln.positions.size and result.given.size == kiln.workshops.size

  // The turns go in the order that the rules give, and the choosing comes to an end.
  claim result.holders == rules.outcome(kiln, order, turns)
  claim terminates

  // A position only goes to a workshop that asked for it, and whose pots fit.
  claim every position, holder in result.holders {
    if holder is some(id) {
      kiln.workshops[id].ranking.has(position) and not kiln.workshops[id].too_tall_for.has(position)
    }
  }

  // In any order that the lots can give, the protected workshops together get exactly the promise.
  claim if lots.is_order(order, kiln.workshops.size) {
    rules.protected_share(kiln, result.holders) == promise.positions
  } by {
    rules.promise_is_kept(kiln, order, turns)
  }

  // Nobody gets more than they need.
  claim every id, count in result.given { count <= kiln.workshops[id].need }

  // Nobody goes short while a position that they could use stays empty.
  claim if rules.has_all_protected(kiln, order) {
    every id in order {
      result.given[id] == kiln.workshops[id].need
        or every position in kiln.workshops[id].ranking { result.is_taken(position) }
    }
  }

  var draft = Draft.new(kiln, promise), choosers = copy order
  spec var rounds = 0
  while choosers.any(id => draft.is_choosing(kiln, id)) {
    invariant is_permutation(choosers, order)
    invariant draft.is_under_way(kiln)
    invariant rounds >= 0
    invariant draft.allotment.holders == rules.after_rounds(kiln, order, turns, rounds)
    invariant choosers == rules.choosers_in(order, turns, rounds + 1)
    decreases kiln.workshops.sum(workshop => workshop.ranking.size) - draft.passed.sum()

    spec before = draft.allotment.holders
    spec progress = draft.passed.sum()
    for place, id in choosers {
      invariant draft.is_under_way(kiln)
      invariant draft.allotment.holders == rules.after_turns(kiln, before, choosers[..place])
      invariant draft.passed.sum() >= progress
      invariant draft.passed.sum() > progress or any waiting in choosers[place..] {
        waiting < draft.passed.size and draft.is_choosing(kiln, waiting)
      }

      _ = draft.take_turn(kiln, id)
    }

    spec rounds += 1
    turns.start_next_round(edit choosers)
  }

  spec holders = draft.allotment.holders
  prove every id in order { rules.choice(kiln, holders, id) is none }
  proof rules.settled_is_final(kiln, order, turns, rounds)
  prove every id in order {
    if rules.has_all_protected(kiln, order) {
      rules.share_size(holders, id) >= kiln.workshops[id].need
        or every position in kiln.workshops[id].ranking { not rules.is_free(holders, position) }
    }
  } by {
    rules.nothing_is_wasted(kiln, order, turns, id)
  }

  draft.allotment
}

fn Draft.is_choosing(self, kiln: Kiln, id: WorkshopId) -> Bool {
  @allotment.given[id] < kiln.workshops[id].need and @passed[id] < kiln.workshops[id].ranking.size
}

// What holds between any two turns.
pub spec fn Draft.is_under_way(self, kiln: Kiln) -> Bool {
  rules.is_allowed(kiln, @allotment.holders)
    and @allotment.given.size == kiln.workshops.size
    and are_passed(kiln, @allotment.holders, @passed)
    and if @promise is some(promise) {
      promise.follows(kiln, @allotment.holders)
    } else {
      rules.promised(kiln) == 0
    }
}

spec fn are_passed(kiln: Kiln, holders: [WorkshopId?], passed: [Size]) -> Bool {
  passed.size == kiln.workshops.size and every id, workshop in kiln.workshops {
    passed[id] <= workshop.ranking.size and every position in workshop.ranking[..passed[id]] {
      position < holders.size and not rules.may_take(kiln, holders, id, position)
    }
  }
}

// After a workshop takes the position at `rank`, nobody needs to look back at what it has passed,
// since a position that a workshop may not take now is one that it may never take.
proof fn still_passed(
  kiln: Kiln,
  holders: [WorkshopId?],
  passed: [Size],
  id: WorkshopId,
  rank: Size,
) {
  require are_passed(kiln, holders, passed), id < kiln.workshops.size

  spec ranking = kiln.workshops[id].ranking

  require rank < ranking.size, rules.is_free(holders, ranking[rank])
  require every better in ranking[..rank] {
    better < holders.size and not rules.may_take(kiln, holders, id, better)
  }

  spec next = holders.with_item_at(ranking[rank], id)
  claim are_passed(kiln, next, passed.with_item_at(id, rank + 1))
}
