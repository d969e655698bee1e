// Plays out the one order that was really drawn, and keeps a record of its turns.

import ./draft { Allotment, Draft, Turns }
import ./kiln { Kiln, Position, WorkshopId }
import ./promise { Promise }
import ./rules

// A workshop takes a position, or else stops. `passed_over` has the free positions that the promise
// kept it from, best first.
pub data Turn { id: WorkshopId, taken: Position?, passed_over: List<Position> }
pub data Draw { rounds: List<List<Turn>>, allotment: Allotment }

// The record leaves out the turns of a workshop that has enough, or has already stopped.
pub fn play(kiln: Kiln, order: [WorkshopId], turns: Turns) -> Draw {
  // This is the outcome that the report counts for this order.
  claim result.allotment.holders == rules.outcome(kiln, order, turns)

  var draft = Draft.new(kiln, Promise.new(kiln)), choosers = copy order
  var rounds = List<List<Turn>>(), has_stopped = List.filled(kiln.workshops.size, false)
  loop {
    var round = List<Turn>()
    for id in choosers {
      turn = play_turn(edit draft, kiln, id)
      if turn.taken is none {
        if has_stopped[id] or draft.allotment.given[id] == kiln.workshops[id].need { continue }
        has_stopped[id] = true
      }

      round.push(turn)
    }

    if round.is_empty() { return Draw { rounds, allotment: draft.allotment } }
    rounds.push(round)
    turns.start_next_round(edit choosers)
  }
}

fn play_turn(edit draft: Draft, kiln: Kiln, id: WorkshopId) -> Turn {
  taken = draft.take_turn(kiln, id)
  ranking = kiln.workshops[id].ranking
  above = ranking[..ranking.find_where(position => position == taken) else ranking.size]
  Turn {
    id,
    taken,
    passed_over: above.filter(position => draft.allotment.holders[position] is none),
  }
}
