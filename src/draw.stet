// Plays out the one order that was really drawn, and keeps a record of its turns.

import ./draft { Allotment, Draft, Turns }
import ./kiln { Kiln, Position, WorkshopId }
import ./promise { Promise }
import ./rules

// A workshop takes a position, or else stops. `passed_over` has the free positions that the promise
// kept it from, best first.
pub data Turn { id: WorkshopId, taken: Position?, passed_over: List<Position> }
pub data Draw { rounds: List<List<Turn>>, allotment: Allotment }

// The record leaves out the turns of a workshop that has enough, or has already stopped.
pub fn play(kiln: Kiln, order: [WorkshopId], turns: Turns) -> Draw {
  // This is the outcome that the report counts for this order.
  claim result.allotment.holders == rules.outcome(kiln, order, turns)
  claim terminates

  // Each recorded turn is the one that the rules give that workshop in that round.
  claim every at, round in result.rounds {
    every turn in round { turn.is_in_round(kiln, order, turns, at + 1) }
  }

  var draft = Draft.new(kiln, Promise.new(kiln)), choosers = copy order
  var rounds = List<List<Turn>>(), has_stopped = List.filled(kiln.workshops.size, false)
  loop {
    invariant draft.is_under_way(kiln)
    invariant draft.allotment.holders == rules.after_rounds(kiln, order, turns, rounds.size)
    invariant choosers == rules.choosers_in(order, turns, rounds.size + 1)
    invariant every at, played in rounds {
      every turn in played { turn.is_in_round(kiln, order, turns, at + 1) }
    }

    decreases turns_left(draft.allotment.holders, has_stopped)

    spec before = draft.allotment.holders
    spec left = turns_left(before, has_stopped)
    var round = List<Turn>()
    for place, id in choosers {
      invariant draft.is_under_way(kiln)
      invariant draft.allotment.holders == rules.after_turns(kiln, before, choosers[..place])
      invariant every turn in round { turn.is_in_round(kiln, order, turns, rounds.size + 1) }
      invariant turns_left(draft.allotment.holders, has_stopped) + round.size == left
      invariant round.size > 0
        or (draft.allotment.holders == before and rules.is_settled(kiln, before, choosers[..place]))

      turn = play_turn(edit draft, kiln, id)
      if turn.taken is none {
        if has_stopped[id] or draft.allotment.given[id] == kiln.workshops[id].need { continue }
        has_stopped[id] = true
      }

      prove turn.is_at(kiln, order, turns, rounds.size + 1, place)
      round.push(turn)
    }

    if round.is_empty() {
      proof rules.settled_is_final(kiln, order, turns, rounds.size)
      return Draw { rounds, allotment: draft.allotment }
    }

    rounds.push(round)
    turns.start_next_round(edit choosers)
  }
}

fn play_turn(edit draft: Draft, kiln: Kiln, id: WorkshopId) -> Turn {
  proved require draft.is_under_way(kiln)
  claim draft.is_under_way(kiln) and result.id == id

  spec before = (old draft).allotment.holders
  claim result.taken == rules.choice(kiln, before, id)
  claim draft.allotment.holders == rules.after_turn(kiln, before, id)
  claim if rules.share_size(before, id) < kiln.workshops[id].need {
    result.is_true_to(kiln, before)
  }

  taken = draft.take_turn(kiln, id)
  ranking = kiln.workshops[id].ranking
  above = ranking[..ranking.find_where(position => position == taken) else ranking.size]
  Turn {
    id,
    taken,
    passed_over: above.filter(position => draft.allotment.holders[position] is none),
  }
}

// The workshop takes what the rules say. It passes over just the free positions that it ranks
// higher, or all of them if it stops, and taking any of those would have broken the promise.
pub spec fn Turn.is_true_to(self, kiln: Kiln, holders: [WorkshopId?]) -> Bool {
  opaque

  workshop = kiln.workshops.get(@id) else return false
  ranking = workshop.ranking
  above = ranking[..ranking.find_where(position => position == @taken) else ranking.size]
  rules.share_size(holders, @id) < workshop.need
    and @taken == rules.choice(kiln, holders, @id)
    and @passed_over == above.filter(position => rules.is_free(holders, position))
    and every position in @passed_over {
      not rules.can_reach(kiln, holders.with_item_at(position, @id), rules.promised(kiln))
    }
}

pub spec fn Turn.is_in_round(
  self,
  kiln: Kiln,
  order: [WorkshopId],
  turns: Turns,
  round: Int,
) -> Bool {
  any place in 0..order.size { @is_at(kiln, order, turns, round, place) }
}

pub spec fn Turn.is_at(
  self,
  kiln: Kiln,
  order: [WorkshopId],
  turns: Turns,
  round: Int,
  place: Int,
) -> Bool {
  opaque

  choosers = rules.choosers_in(order, turns, round)
  earlier = rules.after_rounds(kiln, order, turns, round - 1)
  0 <= place < choosers.size
    and choosers[place] == @id
    and @is_true_to(kiln, rules.after_turns(kiln, earlier, choosers[..place]))
}

// Each recorded turn fills a position, or stops a workshop.
spec fn turns_left(holders: [WorkshopId?], has_stopped: [Bool]) -> Int {
  rules.free_count(holders) + has_stopped.count(stopped => not stopped)
}
