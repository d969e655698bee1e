// The odds by both ways of taking turns, side by side.

import ./kiln { Kiln }
import ./odds { Odds, weigh }

pub type Ways { pub readonly straight: Odds, pub readonly back_and_forth: Odds }
  claim @straight.turns == :straight and @back_and_forth.turns == :back_and_forth

pub fn both_ways(kiln: Kiln) -> Ways {
  Ways { straight: weigh(kiln, :straight), back_and_forth: weigh(kiln, :back_and_forth) }
}

// Gives a text for each way, in the order in which they're printed.
pub fn Ways.map(self, describe: fn(Odds) -> Text) -> List<Text> {
  [describe(@straight), describe(@back_and_forth)]
}
