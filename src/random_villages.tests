// Makes random villages for tests.
import random
import ./kiln { Position, WorkshopId }
import ./model { Village, Wish }

// Small and crowded, so that wishes collide.
pub fn random_village(seed: Int) -> Village {
  var rng = random.new(seed)
  positions = 1 + rng.below(8)
  workshops = 1 + rng.below(4)
  village_of(edit rng, positions, workshops)
}

pub fn village_of(edit rng: random.Rng, positions: Size, workshops: Size) -> Village {
  var wishes = List<Wish>()
  for _ in 0..workshops {
    var prefers = List.filled_by(positions, position => Position(position))
    var too_tall_for = prefers.filter(_ => rng.below(5) == 0)
    rng.shuffle(edit prefers)
    rng.shuffle(edit too_tall_for)
    if rng.below(2) == 0 { prefers.truncate(rng.below(positions + 1)) }
    wishes.push(Wish { need: 1 + rng.below(max(4, positions / 3)), prefers, too_tall_for })
  }

  Village { positions, wishes }
}

// A village of each size, with and without protection, and an order of its lots.
pub fn random_draws(seed: Int, max_positions: Size) -> List<(Village, List<WorkshopId>)> {
  var rng = random.new(seed), draws = List<(Village, List<WorkshopId>)>()
  for workshops in 1..=8 {
    positions = 1 + rng.below(max_positions)
    village = village_of(edit rng, positions, workshops)
    var order = List.filled_by(workshops, id => WorkshopId(id))
    rng.shuffle(edit order)
    draws.push((village, order))
    draws.push((with_protection(village, seed), order))
  }

  draws
}

// The village as it is, and in another run of the test with some or all of its workshops protected.
pub fn with_and_without_protection(village: Village, seed: Int) -> Village {
  if each(false, true) { with_protection(village, seed) } else { village }
}

pub fn with_protection(village: Village, seed: Int) -> Village {
  var rng = random.new(~seed), wishes = copy village.wishes
  for _ in 0..1 + rng.below(2 * wishes.size) { wishes[rng.below(wishes.size)].is_protected = true }
  Village { positions: village.positions, wishes }
}
