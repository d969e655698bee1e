// Lemmas that tie a Promise's figures to the rules of choosing.

part of promise

// A choice is forbidden exactly when the rules say that it would break the promise.
pub proof fn forbids_as_ruled(
  promise: Promise,
  kiln: Kiln,
  holders: [WorkshopId?],
  id: WorkshopId,
  position: Position,
) {
  require promise.follows(kiln, holders), rules.is_allowed(kiln, holders)
  require rules.could_use(kiln, holders, id, position)
  claim promise.is_against(id, position) != rules.may_take(kiln, holders, id, position)

  spec next = holders.with_item_at(position, id)
  hall.room_is_reach(kiln, next, promise.positions)
  costs_as_ruled(promise, kiln, holders, id, position)
  prove every group: Group { promise.groups.has(group) == are_protected(kiln, group) }
  prove promise.is_against(id, position) != has_room(kiln, next, promise.positions)
}

pub proof fn still_follows(
  before: Promise,
  after: Promise,
  kiln: Kiln,
  holders: [WorkshopId?],
  id: WorkshopId,
  position: Position,
) {
  require before.follows(kiln, holders), after.comes_after(before, id, position)
  require holders.size == kiln.positions.size, rules.could_use(kiln, holders, id, position)
  claim after.follows(kiln, holders.with_item_at(position, id))

  costs_as_ruled(before, kiln, holders, id, position)
}

proof fn costs_as_ruled(
  promise: Promise,
  kiln: Kiln,
  holders: [WorkshopId?],
  id: WorkshopId,
  position: Position,
) {
  require promise.follows(kiln, holders)
  require holders.size == kiln.positions.size, rules.could_use(kiln, holders, id, position)

  spec next = holders.with_item_at(position, id)
  claim every at, group in promise.groups {
    ceiling(kiln, next, group) - promise.positions
      == promise.spare[at] - Int(promise.costs(group, id, position))
  }

  prove every at, group in promise.groups {
    ceiling(kiln, next, group) - promise.positions
      == promise.spare[at] - Int(promise.costs(group, id, position))
  } by {
    hall.after_taking(kiln, holders, group, id, position)
  }
}

proof fn lowest_is_promised(kiln: Kiln, groups: [Group], ceilings: [Int], lowest: Int) {
  require every group: Group { groups.has(group) == are_protected(kiln, group) }
  require ceilings.size == groups.size
  require every at, group in groups { ceilings[at] == ceiling(kiln, rules.empty(kiln), group) }
  require ceilings.has(lowest), every height in ceilings { height >= lowest }
  claim lowest == rules.promised(kiln)

  rules.promise_is_greatest(kiln)
  hall.room_is_reach(kiln, rules.empty(kiln), rules.promised(kiln))
  hall.room_is_reach(kiln, rules.empty(kiln), lowest)
}

proof fn opening_count(kiln: Kiln, wanted_by: [Group], group: Group) {
  claim if lists_wants(wanted_by, kiln) and are_protected(kiln, group) {
    wanted_by.count(wanting => group.overlaps(wanting)) == openings(kiln, rules.empty(kiln), group)
  }

  if lists_wants(wanted_by, kiln) and are_protected(kiln, group) {
    prove every position, wanting in wanted_by {
      group.overlaps(wanting) == is_opening(kiln, rules.empty(kiln), group, position)
    }
  }
}
