// The kiln and the workshops that share it.

pub const max_workshops = 8  // This limit comes from the spec.

pub type Position = Size    // An index into a Kiln's positions.
pub type WorkshopId = Size  // An index into a Kiln's workshops.
pub type Need = Int where it >= 1

pub type Workshop {
  pub readonly name: Text,
  pub readonly need: Need,
  pub readonly too_tall_for: Set<Position>,
  pub readonly ranking: List<Position>,  // The positions that it would take, best first.
  pub readonly is_protected: Bool,
}
  // A workshop would never take a position that its pots don't fit.
  claim every position in @ranking { not @too_tall_for.has(position) }

// A position that's both preferred and too low is left out of the ranking.
pub fn Workshop.new(
  take name: Text,
  need: Need,
  prefers: [Position],
  take too_tall_for: Set<Position>,
  is_protected: Bool = false,
) -> Workshop {
  claim result.name == name and result.need == need and result.too_tall_for == too_tall_for
  claim result.ranking == prefers.filter(position => not too_tall_for.has(position))
  claim result.is_protected == is_protected

  ranking = prefers.filter(position => not too_tall_for.has(position))
  Workshop { name, need, too_tall_for, ranking, is_protected }
}

pub data Kiln { positions: List<Text>, workshops: List<Workshop> }
  where 1 <= workshops.size <= max_workshops

pub fn Kiln.has_protection(self) -> Bool { @workshops.any(workshop => workshop.is_protected) }

// The same kiln and wishes, with nobody protected.
pub fn Kiln.without_protection(self) -> Kiln {
  claim result.positions == @positions and result.workshops.size == @workshops.size
  claim every id, workshop in result.workshops {
    not workshop.is_protected
      and workshop.need == @workshops[id].need
      and workshop.ranking == @workshops[id].ranking
  }

  workshops = @workshops.map(workshop => Workshop { ..workshop, is_protected: false })
  Kiln { positions: @positions, workshops }
}
