// Kilns for tests.
import ./kiln { Kiln, Need, Position, Workshop }

pub fn workshop(
  need: Need,
  prefers: [Position],
  too_tall_for: [Position] = [],
  is_protected: Bool = false,
) -> Workshop {
  Workshop.new("a workshop", need, prefers, Set.of(too_tall_for), is_protected)
}

pub fn protected(need: Need, prefers: [Position]) -> Workshop {
  workshop(need, prefers, is_protected: true)
}

pub fn kiln_of(positions: Size, take workshops: List<Workshop>) -> Kiln {
  Kiln { positions: List.filled_by(positions, position => "p{position}"), workshops }
}

// The example's village, with the two workshops protected whose pots are tall.
pub const protected_village = """
  positions: Cửa lò, Giữa dưới, Giữa trên, Sát vách, Nóc lò, Cuối lò

  workshop: Lan
  needs: 2
  prefers: Giữa dưới, Giữa trên, Sát vách, Cửa lò, Nóc lò
  protected: no

  workshop: Bình
  needs: 2
  prefers: Giữa trên, Giữa dưới, Cửa lò, Sát vách
  too tall for: Giữa trên, Nóc lò
  protected: yes

  workshop: Hương
  needs: 2
  prefers: Giữa trên, Sát vách, Giữa dưới, Nóc lò, Cuối lò

  workshop: Tuấn
  needs: 1
  prefers: Giữa dưới, Cửa lò
  too tall for: Nóc lò
  protected: yes
  """
