import ./prospects { Lead }
import ./samples { kiln_of, workshop }
import ./tally { PositionTally, Risk }

test "three rivals share two positions evenly, and an unwanted one stays empty" {
  rival = workshop(1, [0, 1])
  tally = weigh(kiln_of(3, [rival, rival, rival]), each(Turns.all)).tally
  even = PositionTally { won_by: [2, 2, 2], empty: 0 }
  expect tally.orders == 6
  expect tally.positions == [even, even, PositionTally { won_by: [0, 0, 0], empty: 6 }]
  expect tally.risks.all(risk => risk == Risk { short: 2, nothing: 2 })
}

test "the way of taking turns changes who goes short" {
  // In the three orders where workshop 0 gets position 0, position 2 goes to whoever opens the
  // second round. In the other three, workshop 0 takes position 2 in the first round.
  kiln = kiln_of(3, [workshop(2, [0, 2]), workshop(2, [1, 2]), workshop(1, [0])])
  straight = weigh(kiln, :straight).tally
  expect straight.positions[2].won_by == [5, 1, 0]
  expect straight.risks.map(risk => risk.short) == [4, 5, 3]

  back_and_forth = weigh(kiln, :back_and_forth).tally
  expect back_and_forth.positions[2].won_by == [4, 2, 0]
  expect back_and_forth.risks.map(risk => risk.short) == [5, 4, 3]
  expect back_and_forth.risks.map(risk => risk.nothing) == [0, 0, 3]
}

test "a workshop envies a neighbor who gets its second choice by asking for it first" {
  // Workshops 0 and 1 split position 0, while workshop 2 usually walks off with position 1.
  kiln = kiln_of(2, [workshop(1, [0, 1]), workshop(1, [0]), workshop(1, [1])])
  envy = Envy { grounds: :possible, lead: Lead { top: 2, more: 5, less: 4 } }
  expect weigh(kiln, each(Turns.all)).grievances() == [Grievance { envious: 0, neighbor: 2, envy }]
}
