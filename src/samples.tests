// Kilns and sheets for tests.
import ./kiln { Kiln, Need, Position, Workshop }

// The sheets that README.md uses.
pub const example_village: Str = embed "../examples/village.txt"
pub const protected_village: Str = embed "../examples/protected.txt"

pub fn workshop(
  need: Need,
  prefers: [Position],
  too_tall_for: [Position] = [],
  is_protected: Bool = false,
) -> Workshop {
  Workshop.new("a workshop", need, prefers, Set.of(too_tall_for), is_protected)
}

pub fn protected(need: Need, prefers: [Position]) -> Workshop {
  workshop(need, prefers, is_protected: true)
}

pub fn kiln_of(positions: Size, take workshops: List<Workshop>) -> Kiln {
  Kiln { positions: List.filled_by(positions, position => "p{position}"), workshops }
}
