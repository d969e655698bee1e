// The rules of choosing, written plainly for claims to use. None of this is ever run.

part proofs/rules, proofs/reach, proofs/first_round

import ./draft { Turns }
import ./kiln { Kiln, Position, WorkshopId }

// Who holds each position once the choosing is over. A round in which nobody takes a position is
// followed only by others like it, so there's no need for more rounds than positions.
pub spec fn outcome(kiln: Kiln, order: [WorkshopId], turns: Turns) -> [WorkshopId?] {
  claim result.size == kiln.positions.size

  after_rounds(kiln, order, turns, kiln.positions.size)
}

pub spec fn after_rounds(
  kiln: Kiln,
  order: [WorkshopId],
  turns: Turns,
  rounds: Int,
) -> [WorkshopId?] {
  claim result.size == kiln.positions.size

  if rounds <= 0 { return empty(kiln) }
  after_turns(kiln, after_rounds(kiln, order, turns, rounds - 1), choosers_in(order, turns, rounds))
}

// Rounds count from 1. Back-and-forth turns play the even ones backward.
pub spec fn choosers_in(order: [WorkshopId], turns: Turns, round: Int) -> [WorkshopId] {
  if turns == :back_and_forth and round % 2 == 0 { order.reversed() } else { order }
}

pub spec fn after_turns(
  kiln: Kiln,
  holders: [WorkshopId?],
  choosers: [WorkshopId],
) -> [WorkshopId?] {
  claim result.size == holders.size

  last = choosers.last() else return holders
  after_turn(kiln, after_turns(kiln, holders, choosers[..choosers.size - 1]), last)
}

pub spec fn after_turn(kiln: Kiln, holders: [WorkshopId?], id: WorkshopId) -> [WorkshopId?] {
  claim result.size == holders.size

  best = choice(kiln, holders, id) else return holders
  holders.with_item_at(best, id)
}

// A workshop that still needs a position takes the best one in its ranking that it may.
pub spec fn choice(kiln: Kiln, holders: [WorkshopId?], id: WorkshopId) -> Position? {
  claim if result is some(best) {
    could_use(kiln, holders, id, best) and may_take(kiln, holders, id, best)
  }

  workshop = try kiln.workshops.get(id)
  if share_size(holders, id) >= workshop.need { return none }
  workshop.ranking.first_where(position => may_take(kiln, holders, id, position))
}

// The position is free, and the promise could still be kept if the workshop took it.
pub spec fn may_take(kiln: Kiln, holders: [WorkshopId?], id: WorkshopId, position: Int) -> Bool {
  is_free(holders, position) and can_reach(kiln, holders.with_item_at(position, id), promised(kiln))
}

// The greatest number of positions that the protected workshops could hold together.
pub spec fn promised(kiln: Kiln) -> Int { most_up_to(kiln, kiln.positions.size) }

pub spec fn most_up_to(kiln: Kiln, limit: Int) -> Int {
  claim result >= 0

  if limit <= 0 { return 0 }
  if can_reach(kiln, empty(kiln), limit) { limit } else { most_up_to(kiln, limit - 1) }
}

pub spec data Filling { holders: List<WorkshopId?> }

// The free positions could be handed out so that the protected workshops have this many in all.
pub spec fn can_reach(kiln: Kiln, holders: [WorkshopId?], total: Int) -> Bool {
  opaque

  any filled: Filling { fills(kiln, holders, filled.holders, total) }
}

pub spec fn fills(kiln: Kiln, holders: [WorkshopId?], filled: [WorkshopId?], total: Int) -> Bool {
  keeps(holders, filled) and is_allowed(kiln, filled) and protected_share(kiln, filled) >= total
}

// Whatever was held earlier is still held, by the same workshop.
pub spec fn keeps(earlier: [WorkshopId?], later: [WorkshopId?]) -> Bool {
  earlier.size == later.size
    and every position, holder in earlier { holder is none or later[position] == holder }
}

// Each workshop holds only positions in its own ranking, and no more than it needs.
pub spec fn is_allowed(kiln: Kiln, holders: [WorkshopId?]) -> Bool {
  holders.size == kiln.positions.size
    and every position, holder in holders {
      if holder is some(id) { ranks(kiln, id, position) }
    }
    and every id, workshop in kiln.workshops { share_size(holders, id) <= workshop.need }
}

pub spec fn ranks(kiln: Kiln, id: Int, position: Int) -> Bool {
  kiln.workshops.get(id) is some(workshop) and any ranked in workshop.ranking { ranked == position }
}

pub spec fn is_protected(kiln: Kiln, id: Int) -> Bool {
  kiln.workshops.get(id) is some(workshop) and workshop.is_protected
}

pub spec fn protected_share(kiln: Kiln, holders: [WorkshopId?]) -> Int {
  claim result >= 0

  range_list(0, kiln.workshops.size).sum(id => {
    if is_protected(kiln, id) { share_size(holders, id) } else { 0 }
  })
}

pub spec fn has_all_protected(kiln: Kiln, order: [WorkshopId]) -> Bool {
  every id, workshop in kiln.workshops { not workshop.is_protected or order.has(id) }
}

pub spec fn empty(kiln: Kiln) -> [WorkshopId?] { kiln.positions.map(_ => none) }

pub spec fn is_held_by(holders: [WorkshopId?], position: Int, id: Int) -> Bool {
  0 <= position < holders.size and holders[position] is some(holder) and holder == id
}

pub spec fn share_size(holders: [WorkshopId?], id: Int) -> Int {
  holders.count(holder => holder == id)
}

pub spec fn is_free(holders: [WorkshopId?], position: Int) -> Bool {
  0 <= position < holders.size and holders[position] is none
}

pub spec fn free_count(holders: [WorkshopId?]) -> Int { holders.count(holder => holder is none) }

// Nobody in the order would take another position.
pub spec fn is_settled(kiln: Kiln, holders: [WorkshopId?], order: [WorkshopId]) -> Bool {
  every id in order { after_turn(kiln, holders, id) == holders }
}

// Some way of handing out the positions gives the protected workshops the promise, and none more.
pub proof fn promise_is_greatest(kiln: Kiln) {
  claim can_reach(kiln, empty(kiln), promised(kiln))
  claim every filled: Filling {
    if is_allowed(kiln, filled.holders) { protected_share(kiln, filled.holders) <= promised(kiln) }
  }

  empty_is_allowed(kiln)
  prove every filled: Filling {
    if is_allowed(kiln, filled.holders) { protected_share(kiln, filled.holders) <= promised(kiln) }
  } by {
    at_most_promised(kiln, filled.holders)
  }
}

// In every order, by both ways, the protected workshops together get exactly the promise.
pub proof fn promise_is_kept(kiln: Kiln, order: [WorkshopId], turns: Turns) {
  require has_all_protected(kiln, order)
  claim protected_share(kiln, outcome(kiln, order, turns)) == promised(kiln)

  spec holders = outcome(kiln, order, turns)
  rounds_are_sound(kiln, order, turns, kiln.positions.size)
  each_round_takes_one(kiln, order, turns, kiln.positions.size)
  at_most_promised(kiln, holders)
  prove every filled: Filling {
    if fills(kiln, holders, filled.holders, promised(kiln)) {
      protected_share(kiln, holders) >= promised(kiln)
    }
  } by {
    nothing_is_owed(kiln, holders, filled.holders, order)
  }
}

// The promise never leaves a position empty that a workshop could use, if that workshop goes short.
pub proof fn nothing_is_wasted(kiln: Kiln, order: [WorkshopId], turns: Turns, id: WorkshopId) {
  require has_all_protected(kiln, order), order.has(id), id < kiln.workshops.size

  spec holders = outcome(kiln, order, turns)
  claim share_size(holders, id) >= kiln.workshops[id].need
    or every position in kiln.workshops[id].ranking { not is_free(holders, position) }

  rounds_are_sound(kiln, order, turns, kiln.positions.size)
  each_round_takes_one(kiln, order, turns, kiln.positions.size)
  promise_is_kept(kiln, order, turns)
  prove every position in kiln.workshops[id].ranking {
    if could_use(kiln, holders, id, position) { may_take(kiln, holders, id, position) }
  } by {
    free_once_kept(kiln, holders, id, position)
  }
}

// With nobody protected, a workshop may take any free position that it could use.
pub proof fn free_without_protection(
  kiln: Kiln,
  holders: [WorkshopId?],
  id: WorkshopId,
  position: Int,
) {
  require every workshop in kiln.workshops { not workshop.is_protected }
  require is_allowed(kiln, holders), could_use(kiln, holders, id, position)
  claim may_take(kiln, holders, id, position)

  promise_is_greatest(kiln)
  free_once_kept(kiln, holders, id, position)
}

// The position is free and in the workshop's ranking, and the workshop still needs one.
pub spec fn could_use(kiln: Kiln, holders: [WorkshopId?], id: Int, position: Int) -> Bool {
  is_free(holders, position)
    and ranks(kiln, id, position)
    and kiln.workshops.get(id) is some(workshop)
    and share_size(holders, id) < workshop.need
}

// If a workshop gets nothing, each position in its ranking went to those who drew earlier lots, or
// would have broken the promise on its first turn.
pub proof fn nobody_jumps_the_queue(kiln: Kiln, order: [WorkshopId], turns: Turns, place: Size) {
  require place < order.size and order[place] < kiln.workshops.size

  spec holders = outcome(kiln, order, turns)
  spec before = after_turns(kiln, empty(kiln), order[..place])
  claim share_size(holders, order[place]) > 0
    or every position in kiln.workshops[order[place]].ranking {
      if holders.get(position) is some(holder) {
        (holder is some(id) and order[..place].has(id))
          or not can_reach(kiln, before.with_item_at(position, order[place]), promised(kiln))
      }
    }

  if kiln.positions.size > 0 {
    only_choosers_take(kiln, empty(kiln), order[..place])
    turns_keep(kiln, empty(kiln), order, place + 1)
    rounds_keep(kiln, order, turns, 1, kiln.positions.size)
    spec mine = after_turns(kiln, empty(kiln), order[..place + 1])
    prove mine == after_turn(kiln, before, order[place])
    prove keeps(mine, holders)
  }
}

// In any one order, a workshop gets its top choice by both ways or by neither, and the same goes
// for getting nothing. So the one-page summary needs just one column for each.
pub proof fn ways_agree_on_top_and_nothing(kiln: Kiln, order: [WorkshopId], id: WorkshopId) {
  require order.has(id), id < kiln.workshops.size

  spec straight = outcome(kiln, order, :straight)
  spec back_and_forth = outcome(kiln, order, :back_and_forth)
  claim (share_size(straight, id) == 0) == (share_size(back_and_forth, id) == 0)
  claim if kiln.workshops[id].ranking.first() is some(top) and top < kiln.positions.size {
    (straight[top] == id) == (back_and_forth[top] == id)
  }

  if kiln.positions.size > 0 {
    first_round_decides(kiln, order, :straight, id, kiln.positions.size)
    first_round_decides(kiln, order, :back_and_forth, id, kiln.positions.size)
  }
}
