// Hall's theorem, for the kiln: the protected workshops can reach a total exactly when no group's
// ceiling is below it. This is what lets `promise` do without a search. None of it is ever run.

import ./group { Group, nobody }
import ./kiln { Kiln, WorkshopId, max_workshops }
import ./rules {
  Filling, can_reach, could_use, fills, free_count, is_allowed, is_free, is_protected,
  protected_share, ranks, share_size,
}

// The most that the protected workshops could end up with, as far as this group of them shows.
pub spec fn ceiling(kiln: Kiln, holders: [WorkshopId?], group: Group) -> Int {
  opaque

  allowances(kiln, holders, group) + openings(kiln, holders, group)
}

pub spec fn allowances(kiln: Kiln, holders: [WorkshopId?], group: Group) -> Int {
  range_list(0, kiln.workshops.size).sum(id => allowance(kiln, holders, group, id))
}

// A member counts for what it holds, and any other protected workshop for all that it needs.
pub spec fn allowance(kiln: Kiln, holders: [WorkshopId?], group: Group, id: Int) -> Int {
  workshop = kiln.workshops.get(id) else return 0
  if not workshop.is_protected { return 0 }
  if group.includes(id) { share_size(holders, id) } else { min(workshop.need, kiln.positions.size) }
}

pub spec fn openings(kiln: Kiln, holders: [WorkshopId?], group: Group) -> Int {
  range_list(0, kiln.positions.size).count(position => is_opening(kiln, holders, group, position))
}

pub spec fn is_opening(kiln: Kiln, holders: [WorkshopId?], group: Group, position: Int) -> Bool {
  is_free(holders, position) and wants(kiln, group, position)
}

pub spec fn wants(kiln: Kiln, group: Group, position: Int) -> Bool {
  any id in 0..max_workshops { group.includes(id) and ranks(kiln, id, position) }
}

pub spec fn are_protected(kiln: Kiln, group: Group) -> Bool {
  every id in 0..max_workshops { is_protected(kiln, id) or not group.includes(id) }
}

pub spec fn has_room(kiln: Kiln, holders: [WorkshopId?], total: Int) -> Bool {
  every group: Group {
    if are_protected(kiln, group) { ceiling(kiln, holders, group) >= total }
  }
}

pub proof fn room_is_reach(kiln: Kiln, holders: [WorkshopId?], total: Int) {
  require is_allowed(kiln, holders)
  claim has_room(kiln, holders, total) == can_reach(kiln, holders, total)

  if has_room(kiln, holders, total) { room_is_enough(kiln, holders, total) }
  prove every filled: Filling {
    if fills(kiln, holders, filled.holders, total) { has_room(kiln, holders, total) }
  } by {
    prove every group: Group {
      if are_protected(kiln, group) { ceiling(kiln, holders, group) >= total }
    } by {
      nothing_passes_a_ceiling(kiln, holders, filled.holders, group)
    }
  }
}

// A ceiling falls by one when an outsider takes a position that the group wants.
pub proof fn after_taking(
  kiln: Kiln,
  holders: [WorkshopId?],
  group: Group,
  id: WorkshopId,
  position: Int,
) {
  require holders.size == kiln.positions.size, are_protected(kiln, group)
  require is_free(holders, position), ranks(kiln, id, position)

  spec next = holders.with_item_at(position, id)
  claim ceiling(kiln, next, group)
    == ceiling(kiln, holders, group) - Int(wants(kiln, group, position) and not group.includes(id))

  sum_differs_at(
    range_list(0, kiln.workshops.size),
    id,
    other => allowance(kiln, next, group, other),
    other => allowance(kiln, holders, group, other),
  )
  count_differs_at(
    range_list(0, kiln.positions.size),
    position,
    at => is_opening(kiln, next, group, at),
    at => is_opening(kiln, holders, group, at),
  )
  prove allowances(kiln, next, group) == allowances(kiln, holders, group) + Int(group.includes(id))
}

proof fn nothing_passes_a_ceiling(
  kiln: Kiln,
  holders: [WorkshopId?],
  filled: [WorkshopId?],
  group: Group,
) {
  require rules.keeps(holders, filled), is_allowed(kiln, filled), are_protected(kiln, group)
  claim protected_share(kiln, filled) <= ceiling(kiln, holders, group)
  decreases free_count(holders)

  if range_list(0, holders.size).first_where(at => holders.get(at) != filled.get(at))
      is some(position) {
    if filled[position] is some(id) {
      after_taking(kiln, holders, group, id, position)
      nothing_passes_a_ceiling(kiln, holders.with_item_at(position, id), filled, group)
    }
  } else {
    prove holders == filled
    prove protected_share(kiln, holders) <= allowances(kiln, holders, group)
  }
}

// The workshop could take the position, and leave every ceiling at the total or above.
spec fn is_safe(
  kiln: Kiln,
  holders: [WorkshopId?],
  total: Int,
  id: WorkshopId,
  position: Int,
) -> Bool {
  opaque

  could_use(kiln, holders, id, position)
    and has_room(kiln, holders.with_item_at(position, id), total)
}

// The group wants the position, and has nothing to spare.
spec fn depends_on(
  kiln: Kiln,
  holders: [WorkshopId?],
  total: Int,
  group: Group,
  position: Int,
) -> Bool {
  are_protected(kiln, group)
    and is_opening(kiln, holders, group, position)
    and ceiling(kiln, holders, group) == total
}

// Safe choices can be made until no protected workshop could use a position. Those that are left
// short then make a group whose ceiling has been reached.
proof fn room_is_enough(kiln: Kiln, holders: [WorkshopId?], total: Int) {
  require is_allowed(kiln, holders), has_room(kiln, holders, total)
  claim can_reach(kiln, holders, total)
  decreases free_count(holders)

  spec short = short_among(kiln, holders, max_workshops)
  if range_list(0, kiln.positions.size).first_where(at => is_opening(kiln, holders, short, at))
      is some(position) {
    spec member = member_who_ranks(kiln, short, position)
    someone_is_safe(kiln, holders, total, member, position)
    prove every id: WorkshopId {
      if is_safe(kiln, holders, total, id, position) { can_reach(kiln, holders, total) }
    } by {
      room_is_enough(kiln, holders.with_item_at(position, id), total)
      rules.reached_from_earlier(kiln, holders, holders.with_item_at(position, id), total)
    }
  } else {
    prove openings(kiln, holders, short) == 0
    prove allowances(kiln, holders, short) <= protected_share(kiln, holders)

    // So the protected workshops already hold the total.
    rules.reached_by(kiln, holders, holders, total)
  }
}

// Of the first `count` workshops, those that are protected and still need a position.
spec fn short_among(kiln: Kiln, holders: [WorkshopId?], count: Int) -> Group {
  claim every id in 0..max_workshops {
    result.includes(id)
      == (id < count
        and is_protected(kiln, id)
        and share_size(holders, id) < kiln.workshops[id].need)
  }

  if count <= 0 { return nobody }
  earlier = short_among(kiln, holders, count - 1)
  id = count - 1
  if is_protected(kiln, id) and share_size(holders, id) < kiln.workshops[id].need {
    earlier.plus(id)
  } else {
    earlier
  }
}

spec fn member_who_ranks(kiln: Kiln, group: Group, position: Int) -> WorkshopId {
  opaque

  claim if wants(kiln, group, position) { group.includes(result) and ranks(kiln, result, position) }

  range_list(0, max_workshops).first_where(id => group.includes(id) and ranks(kiln, id, position))
    else 0
}

// If any workshop could use a position, then some workshop can safely take it.
proof fn someone_is_safe(
  kiln: Kiln,
  holders: [WorkshopId?],
  total: Int,
  id: WorkshopId,
  position: Int,
) {
  require holders.size == kiln.positions.size, has_room(kiln, holders, total)
  require could_use(kiln, holders, id, position)
  claim any taker: WorkshopId { is_safe(kiln, holders, total, taker, position) }

  safe_unless_depended_on(kiln, holders, total, id, position)
  prove every group: Group {
    if depends_on(kiln, holders, total, group, position) {
      any taker: WorkshopId { is_safe(kiln, holders, total, taker, position) }
    }
  } by {
    some_member_is_safe(kiln, holders, total, group, position)
  }
}

proof fn safe_unless_depended_on(
  kiln: Kiln,
  holders: [WorkshopId?],
  total: Int,
  id: WorkshopId,
  position: Int,
) {
  require holders.size == kiln.positions.size, has_room(kiln, holders, total)
  require could_use(kiln, holders, id, position)
  claim is_safe(kiln, holders, total, id, position) or any group: Group {
    depends_on(kiln, holders, total, group, position) and not group.includes(id)
  }

  prove every group: Group {
    if are_protected(kiln, group) {
      ceiling(kiln, holders.with_item_at(position, id), group) >= total
        or (depends_on(kiln, holders, total, group, position) and not group.includes(id))
    }
  } by {
    after_taking(kiln, holders, group, id, position)
  }
}

// If a member that ranks the position can't safely take it, then a smaller group depends on it too.
proof fn some_member_is_safe(
  kiln: Kiln,
  holders: [WorkshopId?],
  total: Int,
  group: Group,
  position: Int,
) {
  require holders.size == kiln.positions.size, has_room(kiln, holders, total)
  require depends_on(kiln, holders, total, group, position)
  claim any taker: WorkshopId { is_safe(kiln, holders, total, taker, position) }
  decreases group.bits

  spec id = member_who_ranks(kiln, group, position)
  if could_use(kiln, holders, id, position) {
    safe_unless_depended_on(kiln, holders, total, id, position)
    prove every other: Group {
      if depends_on(kiln, holders, total, other, position) and not other.includes(id) {
        any taker: WorkshopId { is_safe(kiln, holders, total, taker, position) }
      }
    } by {
      overlap_depends_too(kiln, holders, total, group, other, position)
      some_member_is_safe(kiln, holders, total, group.intersection(other), position)
    }
  } else {
    rest_depend_too(kiln, holders, total, group, id, position)
    some_member_is_safe(kiln, holders, total, group.minus(id), position)
  }
}

// The ceilings of two groups add up to at least those of their intersection and their union.
proof fn overlap_depends_too(
  kiln: Kiln,
  holders: [WorkshopId?],
  total: Int,
  a: Group,
  b: Group,
  position: Int,
) {
  require holders.size == kiln.positions.size, has_room(kiln, holders, total)
  require depends_on(kiln, holders, total, a, position),
    depends_on(kiln, holders, total, b, position)

  spec both = a.intersection(b)
  claim depends_on(kiln, holders, total, both, position)

  spec either = a.union(b)
  prove are_protected(kiln, both) and are_protected(kiln, either)
  prove allowances(kiln, holders, both) + allowances(kiln, holders, either)
    == allowances(kiln, holders, a) + allowances(kiln, holders, b)
  openings_overlap(kiln, holders, a, b, position, kiln.positions.size)
  prove ceiling(kiln, holders, both) >= total and ceiling(kiln, holders, either) >= total
}

spec fn openings_below(kiln: Kiln, holders: [WorkshopId?], group: Group, end: Int) -> Int {
  range_list(0, end).count(position => is_opening(kiln, holders, group, position))
}

proof fn openings_overlap(
  kiln: Kiln,
  holders: [WorkshopId?],
  a: Group,
  b: Group,
  position: Int,
  end: Int,
) {
  require end >= 0, is_opening(kiln, holders, a, position), is_opening(kiln, holders, b, position)
  claim openings_below(kiln, holders, a.intersection(b), end)
      + openings_below(kiln, holders, a.union(b), end)
      + Int(position < end and not wants(kiln, a.intersection(b), position))
    <= openings_below(kiln, holders, a, end) + openings_below(kiln, holders, b, end)

  if end > 0 {
    openings_overlap(kiln, holders, a, b, position, end - 1)
    prove wants(kiln, a.union(b), end - 1) == (wants(kiln, a, end - 1) or wants(kiln, b, end - 1))
    prove if wants(kiln, a.intersection(b), end - 1) {
      wants(kiln, a, end - 1) and wants(kiln, b, end - 1)
    }
  }
}

// Leaving out a member that has enough doesn't raise a group's ceiling.
proof fn rest_depend_too(
  kiln: Kiln,
  holders: [WorkshopId?],
  total: Int,
  group: Group,
  id: WorkshopId,
  position: Int,
) {
  require holders.size == kiln.positions.size, has_room(kiln, holders, total)
  require depends_on(kiln, holders, total, group, position)
  require id < kiln.workshops.size, share_size(holders, id) >= kiln.workshops[id].need

  spec rest = group.minus(id)
  claim depends_on(kiln, holders, total, rest, position)

  prove are_protected(kiln, rest)
  prove allowances(kiln, holders, rest) <= allowances(kiln, holders, group)
  prove every at in 0..kiln.positions.size {
    if wants(kiln, rest, at) { wants(kiln, group, at) }
  }

  prove openings(kiln, holders, rest) + Int(not wants(kiln, rest, position))
    <= openings(kiln, holders, group)
  prove ceiling(kiln, holders, rest) >= total
}
