// Lemmas about what a workshop's first turn settles.

part of rules

// The workshop holds its top choice in both, or in neither. Likewise for holding nothing.
spec fn fares_alike(kiln: Kiln, a: [WorkshopId?], b: [WorkshopId?], id: WorkshopId) -> Bool {
  (share_size(a, id) == 0) == (share_size(b, id) == 0)
    and (holds_top(kiln, a, id) == holds_top(kiln, b, id))
}

spec fn top_choice(kiln: Kiln, id: WorkshopId) -> Position? {
  kiln.workshops.get(id)?.ranking.first()
}

spec fn holds_top(kiln: Kiln, holders: [WorkshopId?], id: WorkshopId) -> Bool {
  top_choice(kiln, id) is some(top) and top < holders.size and holders[top] == id
}

// The workshop can't take its top choice, and if it has nothing, it can't take anything.
spec fn is_decided(kiln: Kiln, holders: [WorkshopId?], id: WorkshopId) -> Bool {
  (if top_choice(kiln, id) is some(top) { not may_take(kiln, holders, id, top) })
    and (share_size(holders, id) > 0 or choice(kiln, holders, id) is none)
}

// A position that a workshop may take later is one that it could have taken earlier.
proof fn choices_only_shrink(
  kiln: Kiln,
  earlier: [WorkshopId?],
  later: [WorkshopId?],
  id: WorkshopId,
) {
  require keeps(earlier, later)
  claim every position: Int {
    if may_take(kiln, later, id, position) { may_take(kiln, earlier, id, position) }
  }
}

proof fn turn_leaves_decided(
  kiln: Kiln,
  holders: [WorkshopId?],
  chooser: WorkshopId,
  id: WorkshopId,
) {
  require is_decided(kiln, holders, id)

  spec next = after_turn(kiln, holders, chooser)
  claim is_decided(kiln, next, id) and fares_alike(kiln, holders, next, id)

  // This is the reason, even with protection: what was passed over never comes back within reach.
  choices_only_shrink(kiln, holders, next, id)
}

proof fn turns_leave_decided(
  kiln: Kiln,
  holders: [WorkshopId?],
  choosers: [WorkshopId],
  id: WorkshopId,
) {
  require is_decided(kiln, holders, id)

  spec later = after_turns(kiln, holders, choosers)
  claim is_decided(kiln, later, id) and fares_alike(kiln, holders, later, id)

  if choosers.last() is some(last) {
    spec earlier = choosers[..choosers.size - 1]
    turns_leave_decided(kiln, holders, earlier, id)
  }
}

proof fn first_round_has_first_turn(kiln: Kiln, order: [WorkshopId], id: WorkshopId) {
  spec holders = after_turns(kiln, empty(kiln), order)
  claim if order.has(id) { is_decided(kiln, holders, id) } else { share_size(holders, id) == 0 }

  if order.last() is some(last) {
    spec earlier = order[..order.size - 1]
    spec before = after_turns(kiln, empty(kiln), earlier)
    first_round_has_first_turn(kiln, earlier, id)
    if earlier.has(id) { turn_leaves_decided(kiln, before, last, id) }
  }
}

proof fn first_round_decides(
  kiln: Kiln,
  order: [WorkshopId],
  turns: Turns,
  id: WorkshopId,
  rounds: Int,
) {
  require order.has(id), rounds >= 1

  spec holders = after_rounds(kiln, order, turns, rounds)
  claim is_decided(kiln, holders, id)
  claim fares_alike(kiln, after_turns(kiln, empty(kiln), order), holders, id)

  if rounds == 1 {
    first_round_has_first_turn(kiln, order, id)
  } else {
    first_round_decides(kiln, order, turns, id, rounds - 1)
    turns_leave_decided(
      kiln,
      after_rounds(kiln, order, turns, rounds - 1),
      choosers_in(order, turns, rounds),
      id,
    )
  }
}
