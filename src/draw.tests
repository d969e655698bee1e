import ./samples { kiln_of, protected, workshop }

fn takes(id: WorkshopId, position: Position, take passed_over: List<Position> = []) -> Turn {
  Turn { id, taken: position, passed_over }
}

fn stops(id: WorkshopId, take passed_over: List<Position> = []) -> Turn {
  Turn { id, taken: none, passed_over }
}

test "a workshop's turns are recorded until it has enough, or has stopped" {
  kiln = kiln_of(3, [workshop(1, [0]), workshop(3, [0, 1, 2]), workshop(1, [])])
  expect play(kiln, [0, 1, 2], each(Turns.all)).rounds
    == [[takes(0, 0), takes(1, 1), stops(2)], [takes(1, 2)], [stops(1)]]
}

test "a position is passed over again on each turn that it's still free" {
  kiln = kiln_of(5, [workshop(3, [2, 1, 0, 3, 4]), protected(3, [0, 1, 2])])
  expect play(kiln, [0, 1], :straight).rounds == [
    [takes(0, 3, [2, 1, 0]), takes(1, 0)],
    [takes(0, 4, [2, 1]), takes(1, 1)],
    [stops(0, [2]), takes(1, 2)],
  ]
}

test "a forbidden position isn't passed over if it ranks below the one taken" {
  kiln = kiln_of(2, [workshop(1, [0, 1]), protected(1, [1])])
  expect play(kiln, [0, 1], each(Turns.all)).rounds == [[takes(0, 0), takes(1, 1)]]
}
