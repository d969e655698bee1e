// Whether a workshop would sooner have a neighbor's chances than its own.
//
// This module never sees a Kiln, so a neighbor's ranking can't come into the judgment.

import ./kiln { Workshop, WorkshopId }
import ./prospects { Lead, first_lead, is_first_lead, is_never_ahead }
import ./rules { is_held_by }

// What one workshop sees in everybody's share, its own included. `prospects[id][rank]` is the
// number of orders in which that share has a position of that rank that the viewer would use.
pub type Viewpoint { pub readonly viewer: Workshop, pub readonly prospects: List<List<Int>> }
  claim every prospect in @prospects { prospect.size == @viewer.ranking.size }

pub fn Viewpoint.new(take viewer: Workshop, workshops: Size) -> Viewpoint {
  prospects = List.filled(workshops, List.filled(viewer.ranking.size, 0))
  Viewpoint { viewer, prospects }
}

// Given workshop `id`'s share, the viewer would use as many positions as it needs, best first.
pub spec fn would_use(viewer: Workshop, holders: [WorkshopId?], id: Int, rank: Int) -> Bool {
  0 <= rank < viewer.ranking.size
    and is_held_by(holders, viewer.ranking[rank], id)
    and viewer.ranking[..rank].count(better => is_held_by(holders, better, id)) < viewer.need
}

// It makes no difference to a workshop who gets the positions that aren't in its ranking.
pub proof fn only_ranked_positions_count(viewer: Workshop, a: [WorkshopId?], b: [WorkshopId?]) {
  require a.size == b.size, every position in viewer.ranking { a.get(position) == b.get(position) }
  claim every id: Int, rank: Int {
    would_use(viewer, a, id, rank) == would_use(viewer, b, id, rank)
  }
}

// Counts one order, in which the positions went to `holders`.
pub fn Viewpoint.add(edit self, holders: [WorkshopId?]) {
  claim identical(@viewer, old @viewer) and @prospects.size == old @prospects.size
  claim every id, prospect in @prospects {
    every rank, orders in prospect {
      orders == (old @prospects)[id][rank] + Int(would_use(@viewer, holders, id, rank))
    }
  }

  var seen = List.filled(@prospects.size, 0)
  for rank, position in @viewer.ranking {
    invariant every other, count in seen {
      count == @viewer.ranking[..rank].count(better => is_held_by(holders, better, other))
    }

    invariant every other, prospect in @prospects {
      prospect.size == @viewer.ranking.size and every at, orders in prospect {
        orders
          == (old @prospects)[other][at] + Int(at < rank and would_use(@viewer, holders, other, at))
      }
    }

    id = holders[position] else continue
    if seen[id] < @viewer.need { @prospects[id][rank] += 1 }
    seen[id] += 1
  }
}

pub type Grounds =
  | clear     // The neighbor's chances are ahead somewhere, and behind nowhere.
  | possible  // Each is ahead somewhere.

pub data Envy { grounds: Grounds, lead: Lead }

// It shows where the neighbor is first ahead, and is clear exactly if the viewer is ahead nowhere.
pub spec fn Envy.describes(self, own: [Int], theirs: [Int]) -> Bool {
  is_first_lead(@lead, theirs, own) and (@grounds is :clear) == is_never_ahead(own, theirs)
}

pub fn Viewpoint.envy(self, own_id: WorkshopId, neighbor: WorkshopId) -> Envy? {
  claim (result is none) == is_never_ahead(@prospects[neighbor], @prospects[own_id])
  claim if result is some(envy) { envy.describes(@prospects[own_id], @prospects[neighbor]) }

  own = @prospects[own_id]
  theirs = @prospects[neighbor]
  lead = try first_lead(theirs, own)
  Envy { grounds: if first_lead(own, theirs) is none { :clear } else { :possible }, lead }
}
