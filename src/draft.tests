import ./samples { kiln_of, workshop }

test "straight turns start each round from the front, and back-and-forth turns reverse" {
  rival = workshop(3, [0, 1, 2, 3, 4, 5, 6, 7, 8])
  kiln = kiln_of(9, [rival, rival, rival])
  expect allot(kiln, [2, 0, 1], :straight).holders == [2, 0, 1, 2, 0, 1, 2, 0, 1]
  expect allot(kiln, [2, 0, 1], :back_and_forth).holders == [2, 0, 1, 1, 0, 2, 2, 0, 1]
}

test "the two ways of taking turns differ, however many workshops there are" {
  workshops = each(2..=8)
  rival = workshop(4, List.filled_by(4 * workshops, position => Position(position)))
  kiln = kiln_of(4 * workshops, List.filled(workshops, rival))
  order = [WorkshopId(5), 2, 7, 0, 3, 6, 1, 4].filter(id => id < workshops)
  there: List<WorkshopId?> = order.map(id => some(id))
  back = there.reversed()
  expect allot(kiln, order, :straight).holders == there + there + there + there
  expect allot(kiln, order, :back_and_forth).holders == there + back + there + back
}

test "a workshop that has enough passes, and the others keep their places" {
  all: List<Position> = [0, 1, 2, 3, 4, 5]
  kiln = kiln_of(6, [workshop(3, all), workshop(2, all), workshop(1, all)])
  expect allot(kiln, [0, 1, 2], :straight).holders == [0, 1, 2, 0, 1, 0]
  expect allot(kiln, [0, 1, 2], :back_and_forth).holders == [0, 1, 2, 1, 0, 0]
}

test "a position stays empty sooner than go to pots that are too tall, or unasked" {
  kiln = kiln_of(3, [workshop(3, [0, 1], too_tall_for: [0])])
  allotment = allot(kiln, [0], each(Turns.all))
  expect allotment.holders == [none, 0, none]
  expect allotment.given == [1]
}

test "the choosing ends when a need can't be met" {
  kiln = kiln_of(2, [workshop(Int.max_value(), [1, 0]), workshop(1, [])])
  expect allot(kiln, [1, 0], each(Turns.all)).given == [2, 0]
}
