// Weighs every choosing order under one way of taking turns.

import ./draft { Turns, allot }
import ./kiln { Kiln }
import ./lots
import ./tally { Tally }

pub data Odds { turns: Turns, tally: Tally }

pub fn weigh(kiln: Kiln, turns: Turns) -> Odds {
  claim result.tally.positions.size == kiln.positions.size

  // Pots have no chance at all of a position that they don't fit.
  claim every at, position in result.tally.positions {
    every id, won in position.won_by {
      if kiln.workshops[id].too_tall_for.has(at) { won == 0 }
    }
  }

  var tally = Tally.new(kiln)
  for order in lots.every_order(kiln.workshops.size) { tally.add(kiln, allot(kiln, order, turns)) }

  Odds { turns, tally }
}
