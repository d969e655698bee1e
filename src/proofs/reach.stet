// Lemmas about what the protected workshops can still reach.

part of rules

pub proof fn empty_is_allowed(kiln: Kiln) {
  claim is_allowed(kiln, empty(kiln))
  claim every id: Int { share_size(empty(kiln), id) == 0 }
}

pub proof fn taking_adds_one(kiln: Kiln, holders: [WorkshopId?], id: WorkshopId, position: Int) {
  require is_allowed(kiln, holders), could_use(kiln, holders, id, position)

  spec next = holders.with_item_at(position, id)
  claim is_allowed(kiln, next) and keeps(holders, next)
  claim protected_share(kiln, next) >= protected_share(kiln, holders)
  claim free_count(next) < free_count(holders)
}

pub proof fn reached_by(kiln: Kiln, holders: [WorkshopId?], filled: [WorkshopId?], total: Int) {
  require fills(kiln, holders, filled, total)
  claim can_reach(kiln, holders, total)
}

pub proof fn reached_from_earlier(
  kiln: Kiln,
  earlier: [WorkshopId?],
  later: [WorkshopId?],
  total: Int,
) {
  require keeps(earlier, later), can_reach(kiln, later, total)
  claim can_reach(kiln, earlier, total)
}

// Once the protected workshops have what was promised, no choice can break the promise.
pub proof fn free_once_kept(kiln: Kiln, holders: [WorkshopId?], id: WorkshopId, position: Int) {
  require is_allowed(kiln, holders), could_use(kiln, holders, id, position)
  require protected_share(kiln, holders) >= promised(kiln)
  claim may_take(kiln, holders, id, position)

  taking_adds_one(kiln, holders, id, position)
}

proof fn most_is_greatest(kiln: Kiln, limit: Int, total: Int) {
  require total <= limit, can_reach(kiln, empty(kiln), total)
  claim total <= most_up_to(kiln, limit)

  if limit > 0 and total < limit { most_is_greatest(kiln, limit - 1, total) }
}

pub proof fn at_most_promised(kiln: Kiln, holders: [WorkshopId?]) {
  require is_allowed(kiln, holders)
  claim protected_share(kiln, holders) <= promised(kiln)

  shares_add_up(holders, kiln.workshops.size)
  most_is_greatest(kiln, kiln.positions.size, protected_share(kiln, holders))
}

proof fn shares_add_up(holders: [WorkshopId?], workshops: Int) {
  require workshops >= 0
  claim range_list(0, workshops).sum(id => share_size(holders, id))
    == holders.count(holder => holder is some(id) and id < workshops)

  if workshops > 0 { shares_add_up(holders, workshops - 1) }
}

// The rules are obeyed so far, and the promise can still be kept.
pub spec fn is_sound(kiln: Kiln, holders: [WorkshopId?]) -> Bool {
  opaque

  is_allowed(kiln, holders) and can_reach(kiln, holders, promised(kiln))
}

proof fn turns_are_sound(kiln: Kiln, holders: [WorkshopId?], choosers: [WorkshopId]) {
  require is_sound(kiln, holders)
  claim is_sound(kiln, after_turns(kiln, holders, choosers))

  if choosers.last() is some(last) {
    turns_are_sound(kiln, holders, choosers[..choosers.size - 1])
  }
}

proof fn rounds_are_sound(kiln: Kiln, order: [WorkshopId], turns: Turns, rounds: Int) {
  claim is_sound(kiln, after_rounds(kiln, order, turns, rounds))

  if rounds > 0 {
    rounds_are_sound(kiln, order, turns, rounds - 1)
    turns_are_sound(
      kiln,
      after_rounds(kiln, order, turns, rounds - 1),
      choosers_in(order, turns, rounds),
    )
  } else {
    promise_is_greatest(kiln)
  }
}

// If a way of keeping the promise gave a protected workshop one more position, it would take one.
proof fn nothing_is_owed(
  kiln: Kiln,
  holders: [WorkshopId?],
  filled: [WorkshopId?],
  order: [WorkshopId],
) {
  require has_all_protected(kiln, order), is_settled(kiln, holders, order)
  require fills(kiln, holders, filled, promised(kiln))
  claim protected_share(kiln, filled) <= protected_share(kiln, holders)

  prove every id in 0..kiln.workshops.size {
    if is_protected(kiln, id) { share_size(filled, id) <= share_size(holders, id) }
  } by {
    gets_no_more(kiln, holders, filled, id)
  }
}

proof fn gets_no_more(kiln: Kiln, holders: [WorkshopId?], filled: [WorkshopId?], id: WorkshopId) {
  require id < kiln.workshops.size, after_turn(kiln, holders, id) == holders
  require fills(kiln, holders, filled, promised(kiln))
  claim share_size(filled, id) <= share_size(holders, id)

  if share_size(holders, id) < kiln.workshops[id].need {
    prove every position in 0..holders.size {
      if filled[position] == id and holders[position] is none {
        may_take(kiln, holders, id, position)
      }
    }
  }
}
