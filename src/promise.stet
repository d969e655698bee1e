// What the protected workshops are promised, and which choices would break that promise.
//
// Take any group of protected workshops. Its members can't end up with more than they hold now and
// the free positions that they rank, and the other protected workshops can't get more than they
// need. Those numbers add up to the group's ceiling. By Hall's theorem, the lowest ceiling can be
// reached. So that's the promise at the start, and it can be kept until some ceiling falls below
// it.
//
// A ceiling only changes when a workshop outside the group takes a position that a member ranks.
// It then falls by one. So a position that's once forbidden to a workshop stays forbidden.

import ./group { Group, nobody }
import ./kiln { Kiln, Position, WorkshopId, max_workshops }

// The promise, as it stands at one point in the choosing.
pub type Promise {
  pub readonly positions: Int,
  wanted_by: List<Group>,  // For each position, the protected workshops that rank it.
  groups: List<Group>,     // Every group of protected workshops.
  spare: List<Int>,        // How far each group's ceiling is above the promise.
  // For each workshop, the members of all groups that it isn't in and that have nothing to spare.
  yields_to: [Group; max_workshops],
}

pub fn Promise.new(kiln: Kiln) -> Promise {
  var protected = nobody, wanted_by = List.filled(kiln.positions.size, nobody)
  for id, workshop in kiln.workshops {
    if not workshop.is_protected { continue }
    protected = protected.plus(id)
    for position in workshop.ranking { wanted_by[position] = wanted_by[position].plus(id) }
  }

  groups = protected.subgroups()
  ceilings = groups.map(group => opening_ceiling(kiln, wanted_by, group))
  positions = ceilings.min() else panic("the empty group has a ceiling")
  spare = ceilings.map(ceiling => ceiling - positions)
  var yields_to = [nobody; max_workshops]
  for at, group in groups {
    if spare[at] == 0 { make_way(edit yields_to, group) }
  }

  Promise { positions, wanted_by, groups, spare, yields_to }
}

fn opening_ceiling(kiln: Kiln, wanted_by: [Group], group: Group) -> Int {
  var total = wanted_by.count(wanting => group.overlaps(wanting))
  for id, workshop in kiln.workshops {
    // A need may be far more than the kiln holds.
    if workshop.is_protected and not group.has(id) {
      total += min(workshop.need, kiln.positions.size)
    }
  }

  total
}

// Whether the promise would be broken if the workshop took this free position from its ranking.
pub fn Promise.forbids(self, id: WorkshopId, position: Position) -> Bool {
  @yields_to[id].overlaps(@wanted_by[position])
}

// Takes account of a choice that wasn't forbidden.
pub fn Promise.record(edit self, id: WorkshopId, position: Position) {
  wanting = @wanted_by[position]
  for at, group in @groups {
    if group.has(id) or not group.overlaps(wanting) { continue }
    @spare[at] -= 1
    if @spare[at] == 0 { make_way(edit @yields_to, group) }
  }
}

// The group has nothing to spare, so everyone else has to leave it the positions that it ranks.
fn make_way(edit yields_to: [Group; max_workshops], group: Group) {
  for id in 0..max_workshops {
    if not group.has(id) { yields_to[id] = yields_to[id].union(group) }
  }
}
