// What the protected workshops are promised, and which choices would break that promise.
//
// Take any group of protected workshops. Its members can't end up with more than they hold now and
// the free positions that they rank, and the other protected workshops can't get more than they
// need. Those numbers add up to the group's ceiling. By Hall's theorem, the lowest ceiling can be
// reached. So that's the promise at the start, and it can be kept until some ceiling falls below
// it.
//
// A ceiling only changes when a workshop outside the group takes a position that a member ranks.
// It then falls by one. So a position that's once forbidden to a workshop stays forbidden.

part proofs/promise

import ./group { Group, nobody }
import ./hall { are_protected, ceiling, has_room, is_opening, openings, wants }
import ./kiln { Kiln, Position, WorkshopId, max_workshops }
import ./rules

// The promise, as it stands at one point in the choosing.
pub type Promise {
  pub readonly positions: Int,
  wanted_by: List<Group>,  // For each position, the protected workshops that rank it.
  groups: List<Group>,     // Every group of protected workshops.
  spare: List<Int>,        // How far each group's ceiling is above the promise.
  // For each workshop, the members of all groups that it isn't in and that have nothing to spare.
  yields_to: [Group; max_workshops],
}
  claim @spare.size == @groups.size and every left in @spare { left >= 0 }
  claim are_yielding(@yields_to, @groups, @spare)

// Everyone yields to just the members of the groups that it isn't in, and that have nothing to
// spare.
spec fn are_yielding(yields_to: [Group; max_workshops], groups: [Group], spare: [Int]) -> Bool {
  groups.size == spare.size and every id in 0..max_workshops {
    every member in 0..max_workshops {
      yields_to[id].includes(member) == any at in 0..groups.size {
        spare[at] == 0 and groups[at].includes(member) and not groups[at].includes(id)
      }
    }
  }
}

// The promise is that of this kiln, and has been told of just the choices that led to `holders`.
pub spec fn Promise.follows(self, kiln: Kiln, holders: [WorkshopId?]) -> Bool {
  opaque

  claim if result { @positions == rules.promised(kiln) }

  @positions == rules.promised(kiln)
    and lists_wants(@wanted_by, kiln)
    and every group: Group { @groups.has(group) == are_protected(kiln, group) }
    and every at, group in @groups { @spare.get(at) == ceiling(kiln, holders, group) - @positions }
}

spec fn lists_wants(wanted_by: [Group], kiln: Kiln) -> Bool {
  wanted_by.size == kiln.positions.size and every position, wanting in wanted_by {
    every id in 0..max_workshops {
      wanting.includes(id) == (rules.is_protected(kiln, id) and rules.ranks(kiln, id, position))
    }
  }
}

pub fn Promise.new(kiln: Kiln) -> Promise {
  // It's the greatest number of positions that the protected workshops could hold together.
  claim result.positions == rules.promised(kiln)
  claim result.follows(kiln, rules.empty(kiln))

  wanted_by = wants_in(kiln)
  groups = protected_in(kiln).subgroups()
  ceilings = groups.map(group => opening_ceiling(kiln, wanted_by, group))
  positions = ceilings.min() else panic("the empty group has a ceiling")
  proof lowest_is_promised(kiln, groups, ceilings, positions)
  spare = ceilings.map(height => height - positions)
  var yields_to = [nobody; max_workshops]
  for at, group in groups {
    if spare[at] == 0 { make_way(edit yields_to, group) }
  }

  Promise { positions, wanted_by, groups, spare, yields_to }
}

fn protected_in(kiln: Kiln) -> Group {
  claim every id in 0..max_workshops { result.includes(id) == rules.is_protected(kiln, id) }

  var protected = nobody
  for id, workshop in kiln.workshops {
    if workshop.is_protected { protected = protected.plus(id) }
  }

  protected
}

fn wants_in(kiln: Kiln) -> List<Group> {
  claim lists_wants(result, kiln)

  var wanted_by = List.filled(kiln.positions.size, nobody)
  for id, workshop in kiln.workshops {
    if not workshop.is_protected { continue }

    spec before = wanted_by
    for rank, position in workshop.ranking {
      invariant wanted_by.size == before.size and every at, wanting in wanted_by {
        every other in 0..max_workshops {
          wanting.includes(other)
            == (before[at].includes(other) or (other == id and workshop.ranking[..rank].has(at)))
        }
      }

      wanted_by[position] = wanted_by[position].plus(id)
    }
  }

  wanted_by
}

fn opening_ceiling(kiln: Kiln, wanted_by: [Group], group: Group) -> Int {
  claim if lists_wants(wanted_by, kiln) and are_protected(kiln, group) {
    result == ceiling(kiln, rules.empty(kiln), group)
  }

  proof opening_count(kiln, wanted_by, group)
  var total = wanted_by.count(wanting => group.overlaps(wanting))
  for id, workshop in kiln.workshops {
    // A need may be far more than the kiln holds.
    if workshop.is_protected and not group.has(id) {
      total += min(workshop.need, kiln.positions.size)
    }
  }

  total
}

// Whether the promise would be broken if the workshop took this free position from its ranking.
pub fn Promise.forbids(self, id: WorkshopId, position: Position) -> Bool {
  claim result == @is_against(id, position)

  @yields_to[id].overlaps(@wanted_by[position])
}

pub spec fn Promise.is_against(self, id: WorkshopId, position: Position) -> Bool {
  any at, group in @groups { @spare.get(at) == 0 and @costs(group, id, position) }
}

// The group's ceiling would fall if the workshop took the position.
spec fn Promise.costs(self, group: Group, id: WorkshopId, position: Position) -> Bool {
  @wanted_by.get(position) is some(wanting) and group.overlaps(wanting) and not group.includes(id)
}

// Takes account of a choice that wasn't forbidden.
pub fn Promise.record(edit self, id: WorkshopId, position: Position) {
  proved require not @is_against(id, position)
  claim @comes_after(old self, id, position)

  wanting = @wanted_by[position]
  for at, group in @groups {
    if group.has(id) or not group.overlaps(wanting) { continue }
    @spare[at] -= 1
    if @spare[at] == 0 { make_way(edit @yields_to, group) }
  }
}

pub spec fn Promise.comes_after(self, before: Promise, id: WorkshopId, position: Position) -> Bool {
  @positions == before.positions
    and @wanted_by == before.wanted_by
    and @groups == before.groups
    and every at, group in @groups {
      @spare[at] == before.spare[at] - Int(before.costs(group, id, position))
    }
}

// The group has nothing to spare, so everyone else has to leave it the positions that it ranks.
fn make_way(edit yields_to: [Group; max_workshops], group: Group) {
  claim every id in 0..max_workshops {
    yields_to[id]
      == if group.includes(id) { (old yields_to)[id] } else { (old yields_to)[id].union(group) }
  }

  for id in 0..max_workshops {
    if not group.has(id) { yields_to[id] = yields_to[id].union(group) }
  }
}
