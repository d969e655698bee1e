// Weighs every choosing order under one way of taking turns.

import ./draft { Turns, allot }
import ./envy { Envy, Viewpoint }
import ./fraction { Fraction }
import ./kiln { Kiln, WorkshopId }
import ./lots
import ./prospects { Lead, first_lead }
import ./tally { Tally }

pub data Odds { turns: Turns, tally: Tally, viewpoints: List<Viewpoint> }
pub data Grievance { envious: WorkshopId, neighbor: WorkshopId, envy: Envy }

pub fn weigh(kiln: Kiln, turns: Turns) -> Odds {
  claim result.tally.positions.size == kiln.positions.size

  // Pots have no chance at all of a position that they don't fit.
  claim every at, position in result.tally.positions {
    every id, won in position.won_by {
      if kiln.workshops[id].too_tall_for.has(at) { won == 0 }
    }
  }

  // Each workshop judges by its own ranking and need.
  claim result.viewpoints.size == kiln.workshops.size
  claim every id, viewpoint in result.viewpoints { identical(viewpoint.viewer, kiln.workshops[id]) }

  var tally = Tally.new(kiln)
  var viewpoints = kiln.workshops.map(workshop => Viewpoint.new(workshop, kiln.workshops.size))
  for order in lots.every_order(kiln.workshops.size) {
    allotment = allot(kiln, order, turns)
    tally.add(kiln, allotment)
    for edit viewpoint in viewpoints { viewpoint.add(allotment.holders) }
  }

  Odds { turns, tally, viewpoints }
}

pub fn Odds.per_order(self, count: Int) -> Fraction { Fraction { count, orders: @tally.orders } }

pub fn Odds.grievances(self) -> List<Grievance> {
  var found = List<Grievance>()
  for envious, viewpoint in @viewpoints {
    for neighbor in 0..@viewpoints.size {
      envy = viewpoint.envy(envious, neighbor) else continue
      found.push(Grievance { envious, neighbor, envy })
    }
  }

  found
}

// Which way of taking turns a workshop would pick, going by its own ranking.
pub type Verdict = same | better(Turns) | mixed(first: Lead, second: Lead)

pub fn compare(id: WorkshopId, first: Odds, second: Odds) -> Verdict {
  under_first = first.viewpoints[id].prospects[id]
  under_second = second.viewpoints[id].prospects[id]
  match (first_lead(under_first, under_second), first_lead(under_second, under_first)) {
    (none, none) => :same
    (some(_), none) => :better(first.turns)
    (none, some(_)) => :better(second.turns)
    (some(ahead), some(behind)) => :mixed(ahead, behind)
  }
}
