import ./samples { kiln_of, protected, workshop }

fn allotted(kiln: Kiln, order: [WorkshopId], turns: Turns) -> Allotment {
  allot(kiln, Promise.new(kiln), order, turns)
}

test "straight turns start each round from the front, and back-and-forth turns reverse" {
  rival = workshop(3, [0, 1, 2, 3, 4, 5, 6, 7, 8])
  kiln = kiln_of(9, [rival, rival, rival])
  expect allotted(kiln, [2, 0, 1], :straight).holders == [2, 0, 1, 2, 0, 1, 2, 0, 1]
  expect allotted(kiln, [2, 0, 1], :back_and_forth).holders == [2, 0, 1, 1, 0, 2, 2, 0, 1]
}

test "the two ways of taking turns differ, however many workshops there are" {
  workshops = each(2..=8)
  rival = workshop(4, List.filled_by(4 * workshops, position => Position(position)))
  kiln = kiln_of(4 * workshops, List.filled(workshops, rival))
  order = [WorkshopId(5), 2, 7, 0, 3, 6, 1, 4].filter(id => id < workshops)
  there: List<WorkshopId?> = order.map(id => some(id))
  back = there.reversed()
  expect allotted(kiln, order, :straight).holders == there + there + there + there
  expect allotted(kiln, order, :back_and_forth).holders == there + back + there + back
}

test "a workshop that has enough passes, and the others keep their places" {
  all: List<Position> = [0, 1, 2, 3, 4, 5]
  kiln = kiln_of(6, [workshop(3, all), workshop(2, all), workshop(1, all)])
  expect allotted(kiln, [0, 1, 2], :straight).holders == [0, 1, 2, 0, 1, 0]
  expect allotted(kiln, [0, 1, 2], :back_and_forth).holders == [0, 1, 2, 1, 0, 0]
}

test "a position stays empty sooner than go to pots that are too tall, or unasked" {
  kiln = kiln_of(3, [workshop(3, [0, 1], too_tall_for: [0])])
  allotment = allotted(kiln, [0], each(Turns.all))
  expect allotment.holders == [none, 0, none]
  expect allotment.given == [1]
}

test "the choosing ends when a need can't be met" {
  kiln = kiln_of(2, [workshop(Int.max_value(), [1, 0]), workshop(1, [])])
  expect allotted(kiln, [1, 0], each(Turns.all)).given == [2, 0]
}

test "a workshop passes over the one position that protected pots fit" {
  kiln = kiln_of(3, [workshop(1, [0, 1, 2]), protected(1, [0])])
  expect allotted(kiln, [0, 1], each(Turns.all)).holders == [1, 0, none]
}

test "a position that a protected workshop ranks can be taken, while enough others are left" {
  kiln = kiln_of(3, [workshop(3, [0, 1, 2]), protected(1, [0, 1])])
  expect allotted(kiln, [0, 1], each(Turns.all)).holders == [0, 1, 0]
}

test "protected workshops make way for each other, and the first lot may get nothing" {
  kiln = kiln_of(4, [
    workshop(1, [1, 0]),
    protected(1, [0, 1, 2]),
    protected(1, [0, 1]),
    protected(1, [0]),
  ])
  expect allotted(kiln, [0, 1, 2, 3], each(Turns.all)).holders == [3, 2, 1, none]
}

test "the promise is to the protected workshops together, so one of them can get nothing" {
  kiln = kiln_of(1, [protected(1, [0]), protected(1, [0]), workshop(1, [0])])
  expect allotted(kiln, [2, 1, 0], each(Turns.all)).given == [0, 1, 0]
}
