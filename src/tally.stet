// Counts how the choosing orders come out. All orders are equally likely, so a count divided by
// the number of orders is an exact chance.

import ./draft { Allotment }
import ./kiln { Kiln, Need, WorkshopId }

// In how many orders one position goes to each workshop, and in how many it stays empty.
pub data PositionTally { won_by: List<Int>, empty: Int }

fn PositionTally.add(edit self, holder: WorkshopId?) {
  claim @won_by.sum() + @empty == old (@won_by.sum() + @empty) + 1
  claim @won_by.size == old @won_by.size
  claim every id, won in @won_by { won == (old @won_by)[id] + Int(holder == id) }

  if holder is some(id) { @won_by[id] += 1 } else { @empty += 1 }
}

// In how many orders one workshop gets fewer positions than it needs, and in how many it gets none.
pub data Risk { short: Int = 0, nothing: Int = 0 }

fn Risk.add(edit self, given: Int, need: Need) {
  if given < need { @short += 1 }
  if given == 0 { @nothing += 1 }
}

pub type Tally {
  pub readonly orders: Int,
  pub readonly positions: List<PositionTally>,
  pub readonly risks: List<Risk>,  // One for each workshop.
}
  // A position's chances, including staying empty, total exactly one.
  claim every position in @positions { position.won_by.sum() + position.empty == @orders }

pub fn Tally.new(kiln: Kiln) -> Tally {
  unseen = PositionTally { won_by: List.filled(kiln.workshops.size, 0), empty: 0 }
  Tally {
    orders: 0,
    positions: List.filled(kiln.positions.size, unseen),
    risks: List.filled(kiln.workshops.size, Risk {}),
  }
}

pub fn Tally.add(edit self, kiln: Kiln, allotment: Allotment) {
  claim @orders == old @orders + 1 and @positions.size == old @positions.size

  // A position is counted for its holder and nobody else, or as empty if it has none.
  claim every at, position in @positions {
    position.empty == (old @positions)[at].empty + Int(allotment.holders[at] is none)
  }

  claim every at, position in @positions {
    position.won_by.size == (old @positions)[at].won_by.size and every id, won in position.won_by {
      won == (old @positions)[at].won_by[id] + Int(allotment.holders[at] == id)
    }
  }

  // A workshop is counted as short if it holds fewer than it needs, and again if it holds none.
  claim @risks.size == old @risks.size
  claim every id, risk in @risks {
    risk.short == (old @risks)[id].short + Int(allotment.given[id] < kiln.workshops[id].need)
      and risk.nothing == (old @risks)[id].nothing + Int(allotment.given[id] == 0)
  }

  for at, edit position in @positions { position.add(allotment.holders[at]) }
  for id, edit risk in @risks { risk.add(allotment.given[id], kiln.workshops[id].need) }
  @orders += 1
}
