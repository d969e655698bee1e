// How many positions the protected workshops are promised.
//
// Take any group of protected workshops. Its members can't hold more than the positions that they
// rank, and the other protected workshops can't hold more than they need. Those two numbers add up
// to the group's ceiling. By Hall's theorem, the lowest ceiling can be reached, so it's the
// promise.

import ./group { Group, nobody }
import ./kiln { Kiln }

pub type Promise { pub readonly positions: Int }

pub fn Promise.new(kiln: Kiln) -> Promise {
  var protected = nobody, wanted_by = List.filled(kiln.positions.size, nobody)
  for id, workshop in kiln.workshops {
    if not workshop.is_protected { continue }
    protected = protected.plus(id)
    for position in workshop.ranking { wanted_by[position] = wanted_by[position].plus(id) }
  }

  ceilings = protected.subgroups().map(group => opening_ceiling(kiln, wanted_by, group))
  Promise { positions: ceilings.min() else panic("the empty group has a ceiling") }
}

fn opening_ceiling(kiln: Kiln, wanted_by: [Group], group: Group) -> Int {
  var total = wanted_by.count(wanting => group.overlaps(wanting))
  for id, workshop in kiln.workshops {
    // A need may be far more than the kiln holds.
    if workshop.is_protected and not group.has(id) {
      total += min(workshop.need, kiln.positions.size)
    }
  }

  total
}
