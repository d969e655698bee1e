// Lemmas about the rules of choosing.

part of rules

// Once nobody would take another position, the rounds that remain change nothing.
pub proof fn settled_is_final(kiln: Kiln, order: [WorkshopId], turns: Turns, rounds: Int) {
  require rounds >= 0, is_settled(kiln, after_rounds(kiln, order, turns, rounds), order)
  claim after_rounds(kiln, order, turns, rounds) == outcome(kiln, order, turns)

  if rounds <= kiln.positions.size {
    stays_settled(kiln, order, turns, rounds, kiln.positions.size)
  } else {
    // The choosing had already settled after as many rounds as there are positions.
    each_round_takes_one(kiln, order, turns, kiln.positions.size)

    // So the rounds since then have changed nothing.
    stays_settled(kiln, order, turns, kiln.positions.size, rounds)
  }
}

proof fn stays_settled(kiln: Kiln, order: [WorkshopId], turns: Turns, rounds: Int, later: Int) {
  require 0 <= rounds <= later, is_settled(kiln, after_rounds(kiln, order, turns, rounds), order)
  claim after_rounds(kiln, order, turns, later) == after_rounds(kiln, order, turns, rounds)
  decreases later

  if later > rounds {
    stays_settled(kiln, order, turns, rounds, later - 1)
    round_takes_or_passes(
      kiln,
      after_rounds(kiln, order, turns, rounds),
      choosers_in(order, turns, later),
    )
  }
}

proof fn each_round_takes_one(kiln: Kiln, order: [WorkshopId], turns: Turns, rounds: Int) {
  require rounds >= 0

  spec holders = after_rounds(kiln, order, turns, rounds)
  claim is_settled(kiln, holders, order) or 0 < free_count(holders) <= kiln.positions.size - rounds

  if rounds > 0 {
    each_round_takes_one(kiln, order, turns, rounds - 1)
    round_takes_or_passes(
      kiln,
      after_rounds(kiln, order, turns, rounds - 1),
      choosers_in(order, turns, rounds),
    )
  }
}

proof fn round_takes_or_passes(kiln: Kiln, holders: [WorkshopId?], choosers: [WorkshopId]) {
  claim if is_settled(kiln, holders, choosers) {
    after_turns(kiln, holders, choosers) == holders
  } else {
    free_count(after_turns(kiln, holders, choosers)) < free_count(holders)
  }

  if choosers.size > 0 {
    round_takes_or_passes(kiln, holders, choosers[..choosers.size - 1])
  }
}

proof fn turns_keep(kiln: Kiln, holders: [WorkshopId?], choosers: [WorkshopId], done: Int) {
  require 0 <= done <= choosers.size
  claim keeps(after_turns(kiln, holders, choosers[..done]), after_turns(kiln, holders, choosers))

  if done < choosers.size {
    turns_keep(kiln, holders, choosers[..choosers.size - 1], done)
  }
}

proof fn rounds_keep(kiln: Kiln, order: [WorkshopId], turns: Turns, rounds: Int, later: Int) {
  require 0 <= rounds <= later
  claim keeps(after_rounds(kiln, order, turns, rounds), after_rounds(kiln, order, turns, later))
  decreases later

  if later > rounds {
    rounds_keep(kiln, order, turns, rounds, later - 1)
    turns_keep(
      kiln,
      after_rounds(kiln, order, turns, later - 1),
      choosers_in(order, turns, later),
      0,
    )
  }
}

proof fn only_choosers_take(kiln: Kiln, holders: [WorkshopId?], choosers: [WorkshopId]) {
  claim every position, holder in after_turns(kiln, holders, choosers) {
    holder == holders[position] or (holder is some(id) and choosers.has(id))
  }

  if choosers.size > 0 {
    only_choosers_take(kiln, holders, choosers[..choosers.size - 1])
  }
}
