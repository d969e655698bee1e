// Weighs every choosing order under one way of taking turns.

import ./draft { Turns, allot }
import ./envy { Envy, Viewpoint, would_use }
import ./fraction { Fraction }
import ./kiln { Kiln, WorkshopId }
import ./lots
import ./promise { Promise }
import ./prospects { is_never_ahead }
import ./rules { is_free, is_held_by, outcome, share_size }
import ./tally { Tally }

pub data Odds { turns: Turns, tally: Tally, viewpoints: List<Viewpoint> }
pub data Grievance { envious: WorkshopId, neighbor: WorkshopId, envy: Envy }

pub fn weigh(kiln: Kiln, turns: Turns) -> Odds {
  claim result.turns == turns and result.tally.positions.size == kiln.positions.size

  // Every count, those for envy included, is of each choosing order exactly once.
  claim any orders: List<List<WorkshopId>> {
    lots.has_each_order_once(orders, kiln.workshops.size)
      and is_tally_of(result.tally, kiln, turns, orders)
      and are_viewpoints_of(result.viewpoints, kiln, turns, orders)
  }

  // Pots have no chance at all of a position that they don't fit.
  claim every at, position in result.tally.positions {
    every id, won in position.won_by {
      if kiln.workshops[id].too_tall_for.has(at) { won == 0 }
    }
  }

  var tally = Tally.new(kiln)
  var viewpoints = kiln.workshops.map(workshop => Viewpoint.new(workshop, kiln.workshops.size))
  promise = Promise.new(kiln)
  orders = lots.every_order(kiln.workshops.size)
  for done, order in orders {
    invariant is_tally_of(tally, kiln, turns, orders[..done])
    invariant are_viewpoints_of(viewpoints, kiln, turns, orders[..done])

    allotment = allot(kiln, promise, order, turns)
    tally.add(kiln, allotment)
    spec before = viewpoints
    for edit viewpoint in viewpoints { viewpoint.add(allotment.holders) }

    // Each count has grown by just this order. Without this step, the proof takes a long search.
    prove every viewer, workshop in kiln.workshops {
      every id, prospect in viewpoints[viewer].prospects {
        every rank, used in prospect {
          used
            == before[viewer].prospects[id][rank]
              + Int(would_use(workshop, allotment.holders, id, rank))
        }
      }
    }
  }

  Odds { turns, tally, viewpoints }
}

// Each count is the number of these orders in which the rules of choosing make that thing happen.
pub spec fn is_tally_of(
  tally: Tally,
  kiln: Kiln,
  turns: Turns,
  orders: [List<WorkshopId>],
) -> Bool {
  tally.orders == orders.size
    and tally.positions.size == kiln.positions.size
    and tally.risks.size == kiln.workshops.size
    and every at, position in tally.positions {
      position.empty == orders.count(order => is_free(outcome(kiln, order, turns), at))
        and position.won_by.size == kiln.workshops.size
        and every id, won in position.won_by {
          won == orders.count(order => is_held_by(outcome(kiln, order, turns), at, id))
        }
    }
    and every id, workshop in kiln.workshops {
      tally.risks[id].short
          == orders.count(order => share_size(outcome(kiln, order, turns), id) < workshop.need)
        and tally.risks[id].nothing
          == orders.count(order => share_size(outcome(kiln, order, turns), id) == 0)
    }
}

// Each workshop counts everybody's share in these orders, by its own ranking and need.
pub spec fn are_viewpoints_of(
  viewpoints: [Viewpoint],
  kiln: Kiln,
  turns: Turns,
  orders: [List<WorkshopId>],
) -> Bool {
  viewpoints.size == kiln.workshops.size and every viewer, workshop in kiln.workshops {
    identical(viewpoints[viewer].viewer, workshop)
      and viewpoints[viewer].prospects.size == kiln.workshops.size
      and every id, prospect in viewpoints[viewer].prospects {
        every rank, used in prospect {
          used == orders.count(order => would_use(workshop, outcome(kiln, order, turns), id, rank))
        }
      }
  }
}

pub fn Odds.per_order(self, count: Int) -> Fraction { Fraction { count, orders: @tally.orders } }

pub fn Odds.grievances(self) -> List<Grievance> {
  // A pair is listed once if the envious workshop sees the neighbor ahead, and otherwise not at
  // all.
  claim every envious: Int, neighbor: Int {
    times_listed(result, envious, neighbor) == Int(@sees_ahead(envious, neighbor))
  }

  // The grounds and the figures come from the envious workshop's viewpoint, and from no other.
  claim every grievance in result { @bears_out(grievance) }

  // Nobody is said to envy themselves.
  claim every grievance in result { grievance.envious != grievance.neighbor }

  var found = List<Grievance>()
  for envious, viewpoint in @viewpoints {
    invariant every grievance in found { @bears_out(grievance) }
    invariant every a: Int, b: Int {
      times_listed(found, a, b) == Int(a < envious and @sees_ahead(a, b))
    }

    for neighbor in 0..@viewpoints.size {
      invariant every grievance in found { @bears_out(grievance) }
      invariant every a: Int, b: Int {
        times_listed(found, a, b)
          == Int((a < envious or (a == envious and b < neighbor)) and @sees_ahead(a, b))
      }

      envy = viewpoint.envy(envious, neighbor) else continue
      found.push(Grievance { envious, neighbor, envy })
    }
  }

  found
}

pub spec fn times_listed(grievances: [Grievance], envious: Int, neighbor: Int) -> Int {
  grievances.count(grievance => grievance.envious == envious and grievance.neighbor == neighbor)
}

// Workshop `id`'s share, as `viewer` sees it.
pub spec fn Odds.prospect(self, viewer: Int, id: Int) -> [Int] {
  @viewpoints.get(viewer)?.prospects.get(id) else []
}

pub spec fn Odds.times_short(self, id: Int) -> Int { @tally.risks.get(id)?.short else 0 }

pub spec fn Odds.sees_ahead(self, viewer: Int, neighbor: Int) -> Bool {
  0 <= viewer < @viewpoints.size
    and 0 <= neighbor < @viewpoints.size
    and not is_never_ahead(@prospect(viewer, neighbor), @prospect(viewer, viewer))
}

pub spec fn Odds.bears_out(self, grievance: Grievance) -> Bool {
  envious = grievance.envious
  grievance.envy.describes(@prospect(envious, envious), @prospect(envious, grievance.neighbor))
}
