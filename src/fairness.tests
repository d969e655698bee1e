// Facts about fair lots, which don't rest on the model's way of choosing.
import ./draft { Turns }
import ./odds
import ./random_villages { random_village, with_and_without_protection }

test "workshops with the same wishes have the same chances, and no envy" (seed: Int, turns: Turns) {
  var village = with_and_without_protection(random_village(seed), seed)
  twin = village.wishes.size
  village.wishes.push(village.wishes[0])
  weighed = odds.weigh(village.kiln(), turns)
  expect weighed.tally.positions.all(position => position.won_by[0] == position.won_by[twin])
  expect not weighed.grievances().any(found => found.envious == 0 and found.neighbor == twin)
}

// The verdicts rely on this, since they compare only the risk of going short.
test "the risk of getting nothing is the same by both ways of taking turns" (seed: Int) {
  kiln = with_and_without_protection(random_village(seed), seed).kiln()
  expect odds.weigh(kiln, :straight).tally.risks.map(risk => risk.nothing)
    == odds.weigh(kiln, :back_and_forth).tally.risks.map(risk => risk.nothing)
}

test "if everyone needs one position, the ways agree and no envy is clear" (seed: Int) {
  var village = random_village(seed)  // A protected workshop can be clearly envied.
  for edit wish in village.wishes { wish.need = 1 }
  straight = odds.weigh(village.kiln(), :straight)
  expect straight.tally.positions == odds.weigh(village.kiln(), :back_and_forth).tally.positions
  expect straight.grievances().all(found => found.envy.grounds is :possible)
}
