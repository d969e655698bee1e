// The rules of choosing, written plainly for claims to use. None of this is ever run.

part proofs/rules

import ./draft { Turns }
import ./kiln { Kiln, WorkshopId }

// Who holds each position once the choosing is over. A round in which nobody takes a position is
// followed only by others like it, so there's no need for more rounds than positions.
pub spec fn outcome(kiln: Kiln, order: [WorkshopId], turns: Turns) -> [WorkshopId?] {
  claim result.size == kiln.positions.size

  after_rounds(kiln, order, turns, kiln.positions.size)
}

pub spec fn after_rounds(
  kiln: Kiln,
  order: [WorkshopId],
  turns: Turns,
  rounds: Int,
) -> [WorkshopId?] {
  claim result.size == kiln.positions.size

  if rounds <= 0 { return kiln.positions.map(_ => none) }
  after_turns(kiln, after_rounds(kiln, order, turns, rounds - 1), choosers_in(order, turns, rounds))
}

// Rounds count from 1. Back-and-forth turns play the even ones backward.
pub spec fn choosers_in(order: [WorkshopId], turns: Turns, round: Int) -> [WorkshopId] {
  if turns == :back_and_forth and round % 2 == 0 { order.reversed() } else { order }
}

pub spec fn after_turns(
  kiln: Kiln,
  holders: [WorkshopId?],
  choosers: [WorkshopId],
) -> [WorkshopId?] {
  claim result.size == holders.size

  last = choosers.last() else return holders
  after_turn(kiln, after_turns(kiln, holders, choosers[..choosers.size - 1]), last)
}

// A workshop that still needs a position takes the best free one in its ranking, or else passes.
pub spec fn after_turn(kiln: Kiln, holders: [WorkshopId?], id: WorkshopId) -> [WorkshopId?] {
  claim result.size == holders.size

  workshop = kiln.workshops.get(id) else return holders
  if share_size(holders, id) >= workshop.need { return holders }
  best = workshop.ranking.first_where(position => is_free(holders, position)) else return holders
  holders.with_item_at(best, id)
}

pub spec fn share_size(holders: [WorkshopId?], id: Int) -> Int {
  holders.count(holder => holder == id)
}

pub spec fn is_free(holders: [WorkshopId?], position: Int) -> Bool {
  0 <= position < holders.size and holders[position] is none
}

// Nobody in the order would take another position.
pub spec fn is_settled(kiln: Kiln, holders: [WorkshopId?], order: [WorkshopId]) -> Bool {
  every id in order { after_turn(kiln, holders, id) == holders }
}

// A workshop that gets nothing lost every position in its ranking to those who drew earlier lots.
pub proof fn nobody_jumps_the_queue(kiln: Kiln, order: [WorkshopId], turns: Turns, place: Size) {
  require place < order.size and order[place] < kiln.workshops.size

  spec holders = outcome(kiln, order, turns)
  claim share_size(holders, order[place]) > 0
    or every position in kiln.workshops[order[place]].ranking {
      if holders.get(position) is some(holder) { holder is some(id) and order[..place].has(id) }
    }

  if kiln.positions.size > 0 {
    spec empty = after_rounds(kiln, order, turns, 0)
    only_choosers_take(kiln, empty, order[..place])
    turns_keep(kiln, empty, order, place + 1)
    rounds_keep(kiln, order, turns, 1, kiln.positions.size)
    spec mine = after_turns(kiln, empty, order[..place + 1])
    prove mine == after_turn(kiln, after_turns(kiln, empty, order[..place]), order[place])
    prove keeps(mine, holders)
  }
}
