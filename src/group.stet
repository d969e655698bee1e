// A set of workshops. There are at most eight, so it fits in a byte.

import ./kiln { WorkshopId, max_workshops }

pub data Group { bits: u8 }

pub const nobody = Group { bits: 0 }

pub fn Group.has(self, id: WorkshopId) -> Bool { id < max_workshops and ((@bits >> id) & 1) == 1 }

pub fn Group.plus(self, id: WorkshopId) -> Group {
  require id < max_workshops

  Group { bits: @bits | (u8(1) << id) }
}

pub fn Group.union(self, other: Group) -> Group { Group { bits: @bits | other.bits } }

pub fn Group.overlaps(self, other: Group) -> Bool { (@bits & other.bits) != 0 }

// Every group that can be made from these workshops, from none of them to all.
pub fn Group.subgroups(self) -> List<Group> {
  List.filled_by(256, bits => Group { bits: u8(bits) }).filter(part => @union(part) == self)
}

expect nobody.subgroups() == [nobody]

expect nobody.plus(7).plus(1).subgroups()
  == [nobody, nobody.plus(1), nobody.plus(7), nobody.plus(1).plus(7)]
