import ./samples { workshop }

// What workshop 0 makes of workshop 1, over these orders.
fn envy_over(take viewer: Workshop, orders: [List<WorkshopId?>]) -> Envy? {
  var viewpoint = Viewpoint.new(viewer, 2)
  for holders in orders { viewpoint.add(holders) }
  viewpoint.envy(0, 1)
}

test "a neighbor with the better position is clearly envied" {
  expect envy_over(workshop(1, [1, 0]), [[0, 1]])
    == Envy { grounds: :clear, lead: Lead { top: 1, more: 1, less: 0 } }
  expect envy_over(workshop(1, [0, 1]), [[0, 1]]) == none
}

test "a sure second choice, against a gamble on the first, is possible envy" {
  expect envy_over(workshop(1, [0, 1]), [[0, 1], [none, 1]])
    == Envy { grounds: :possible, lead: Lead { top: 2, more: 2, less: 1 } }
}

test "nobody envies a position that they didn't list or don't fit" {
  expect envy_over(workshop(2, [0, 1], too_tall_for: [0]), [[1, none, 1]]) == none
}

test "nobody envies more positions than they need" {
  expect envy_over(workshop(1, [0, 1, 2]), [[0, 1, 1]]) == none
  expect envy_over(workshop(2, [0, 1, 2]), [[0, 1, 1]])
    == Envy { grounds: :possible, lead: Lead { top: 3, more: 2, less: 1 } }
}
