// A set of workshops. There are at most eight, so it fits in a byte.

import ./kiln { WorkshopId, max_workshops }

pub data Group { bits: u8 }

pub const nobody = Group { bits: 0 }

pub spec fn Group.includes(self, id: Int) -> Bool {
  opaque

  claim if result { 0 <= id < max_workshops and self != nobody }

  0 <= id < max_workshops and ((@bits >> id) & 1) == 1
}

pub fn Group.has(self, id: WorkshopId) -> Bool {
  claim result == @includes(id)

  id < max_workshops and ((@bits >> id) & 1) == 1
}

pub fn Group.plus(self, id: WorkshopId) -> Group {
  require id < max_workshops
  claim every other in 0..max_workshops {
    result.includes(other) == (@includes(other) or other == id)
  }

  Group { bits: @bits | (u8(1) << id) }
}

pub fn Group.union(self, other: Group) -> Group {
  claim every id in 0..max_workshops {
    result.includes(id) == (@includes(id) or other.includes(id))
  }

  Group { bits: @bits | other.bits }
}

pub fn Group.overlaps(self, other: Group) -> Bool {
  claim result == any id in 0..max_workshops { @includes(id) and other.includes(id) }

  (@bits & other.bits) != 0
}

fn Group.is_within(self, whole: Group) -> Bool {
  claim result == every id in 0..max_workshops { whole.includes(id) or not @includes(id) }

  (@bits & ~whole.bits) == 0
}

// Every group that can be made from these workshops, from none of them to all.
pub fn Group.subgroups(self) -> List<Group> {
  claim every part: Group {
    result.has(part) == every id in 0..max_workshops { @includes(id) or not part.includes(id) }
  }

  all = List.filled_by(256, bits => Group { bits: u8(bits) })
  prove every part: Group { all[part.bits] == part }
  all.filter(part => part.is_within(self))
}

pub spec fn Group.intersection(self, other: Group) -> Group {
  opaque

  claim every id in 0..max_workshops {
    result.includes(id) == (@includes(id) and other.includes(id))
  }

  claim result.bits <= @bits

  Group { bits: @bits & other.bits }
}

pub spec fn Group.minus(self, id: Int) -> Group {
  opaque

  claim every other in 0..max_workshops {
    result.includes(other) == (@includes(other) and other != id)
  }

  claim result.bits <= @bits

  if 0 <= id < max_workshops { Group { bits: @bits & ~(u8(1) << id) } } else { self }
}

expect nobody.subgroups() == [nobody]

expect nobody.plus(7).plus(1).subgroups()
  == [nobody, nobody.plus(1), nobody.plus(7), nobody.plus(1).plus(7)]
