// Who gets which position, once the lots have fixed the choosing order.

import ./kiln { Kiln, Position, Workshop, WorkshopId }
import ./rules

pub table Turns  | label: Str {
  straight       | "straight"        // 1 2 3, 1 2 3, 1 2 3
  back_and_forth | "back-and-forth"  // 1 2 3, 3 2 1, 1 2 3
}

// Who holds each position, and how many each workshop has been given.
pub type Allotment { pub readonly holders: List<WorkshopId?>, pub readonly given: List<Int> }
  // No position is given twice: a workshop holds as many positions as it was ever given.
  claim every id, count in @given { count == @holders.count(holder => holder == id) }
  claim every holder in @holders {
    if holder is some(id) { id < @given.size }
  }

fn Allotment.new(kiln: Kiln) -> Allotment {
  Allotment {
    holders: List.filled(kiln.positions.size, none),
    given: List.filled(kiln.workshops.size, 0),
  }
}

fn Allotment.give(edit self, position: Position, id: WorkshopId) {
  // No position is given twice.
  proved require position < @holders.size and @holders[position] is none
  claim @holders == (old @holders).with_item_at(position, id)
  claim @given == (old @given).with_item_at(id, (old @given)[id] + 1)

  @holders[position] = id
  @given[id] += 1
}

pub spec fn Allotment.is_taken(self, position: Position) -> Bool {
  position < @holders.size and @holders[position] is not none
}

// `passed` counts the positions at the top of the workshop's ranking that are known to be taken,
// so that a later turn doesn't search them again.
fn Allotment.take_turn(edit self, id: WorkshopId, workshop: Workshop, edit passed: Size) {
  proved require id < @given.size and passed <= workshop.ranking.size
  proved require every position in workshop.ranking[..passed] { @is_taken(position) }
  claim old passed <= passed <= workshop.ranking.size
  claim every position in workshop.ranking[..passed] { @is_taken(position) }

  // A workshop that still needs a position takes the best free one in its ranking, if there is one.
  claim if (old @given)[id] < workshop.need
      and workshop.ranking.first_where(position => not (old self).is_taken(position))
        is some(best) {
    @holders == (old @holders).with_item_at(best, id)
      and @given == (old @given).with_item_at(id, (old @given)[id] + 1)
  } else {
    identical(self, old self)
  }

  if @given[id] >= workshop.need { return }

  while passed < workshop.ranking.size {
    position = workshop.ranking[passed]
    passed += 1
    if @holders[position] is none { return @give(position, id) }
  }
}

// Plays rounds of turns, one position to a turn, until nobody can take any more.
pub fn allot(kiln: Kiln, order: [WorkshopId], turns: Turns) -> Allotment {
  claim result.holders.size == kiln.positions.size and result.given.size == kiln.workshops.size

  // The turns go in the order that the rules give, and the choosing comes to an end.
  claim result.holders == rules.outcome(kiln, order, turns)
  claim terminates

  // A position only goes to a workshop that asked for it, and whose pots fit.
  claim every position, holder in result.holders {
    if holder is some(id) {
      kiln.workshops[id].ranking.has(position) and not kiln.workshops[id].too_tall_for.has(position)
    }
  }

  // Nobody gets more than they need.
  claim every id, count in result.given { count <= kiln.workshops[id].need }

  // Nobody goes short while a position that they could use stays empty.
  claim every id in order {
    result.given[id] == kiln.workshops[id].need
      or every position in kiln.workshops[id].ranking { result.is_taken(position) }
  }

  var allotment = Allotment.new(kiln), choosers = copy order
  var passed = List.filled(kiln.workshops.size, Size(0))
  spec var rounds = 0
  while choosers.any(id => is_choosing(kiln.workshops[id], allotment.given[id], passed[id])) {
    invariant is_permutation(choosers, order)
    invariant is_under_way(kiln, allotment, passed)
    invariant rounds >= 0 and allotment.holders == rules.after_rounds(kiln, order, turns, rounds)
    invariant choosers == rules.choosers_in(order, turns, rounds + 1)
    decreases kiln.workshops.sum(workshop => workshop.ranking.size) - passed.sum()

    spec before = allotment.holders
    spec progress = passed.sum()
    for place, id in choosers {
      invariant is_under_way(kiln, allotment, passed)
      invariant allotment.holders == rules.after_turns(kiln, before, choosers[..place])
      invariant passed.sum() >= progress
      invariant passed.sum() > progress or any waiting in choosers[place..] {
        waiting < passed.size
          and is_choosing(kiln.workshops[waiting], allotment.given[waiting], passed[waiting])
      }

      allotment.take_turn(id, kiln.workshops[id], edit passed[id])
    }

    spec rounds += 1
    match turns {
      :straight => {}
      :back_and_forth => choosers.reverse()
    }
  }

  proof rules.settled_is_final(kiln, order, turns, rounds)
  allotment
}

fn is_choosing(workshop: Workshop, given: Int, passed: Size) -> Bool {
  given < workshop.need and passed < workshop.ranking.size
}

// What holds between any two turns.
spec fn is_under_way(kiln: Kiln, allotment: Allotment, passed: [Size]) -> Bool {
  allotment.holders.size == kiln.positions.size
    and allotment.given.size == kiln.workshops.size
    and passed.size == kiln.workshops.size
    and every id, workshop in kiln.workshops {
      allotment.given[id] <= workshop.need
        and passed[id] <= workshop.ranking.size
        and every position in workshop.ranking[..passed[id]] { allotment.is_taken(position) }
    }
    and every position, holder in allotment.holders {
      if holder is some(id) { kiln.workshops[id].ranking.has(position) }
    }
}
