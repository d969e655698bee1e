import ./kiln { Workshop }
import ./samples { kiln_of, protected, workshop }

fn promised(positions: Size, take workshops: List<Workshop>) -> Int {
  Promise.new(kiln_of(positions, workshops)).positions
}

test "nothing is promised to workshops that aren't protected, or can use nothing" {
  expect promised(2, [workshop(2, [0, 1])]) == 0
  expect promised(2, [protected(2, []), workshop(1, [0], [0], is_protected: true)]) == 0
}

test "the promise is limited by the needs, and by the rankings" {
  expect promised(4, [protected(1, [0, 1, 2]), protected(2, [0, 1, 2, 3])]) == 3
  expect promised(4, [protected(2, [0]), protected(2, [0]), protected(1, [0, 1, 2, 3])]) == 2
}

test "the promise counts what the workshops could hold by making way for each other" {
  expect promised(3, [protected(1, [0, 1, 2]), protected(1, [0, 1]), protected(1, [0])]) == 3
}

test "eight of the largest needs don't overflow" {
  expect promised(3, List.filled(8, protected(Int.max_value(), [2, 0]))) == 2
}

test "the last position that a protected workshop can use is forbidden to the others" {
  var promise = Promise.new(kiln_of(3, [workshop(3, [0, 1, 2]), protected(1, [0, 1])]))
  expect not promise.forbids(0, 0) and not promise.forbids(0, 1)
  promise.record(0, 0)
  expect promise.forbids(0, 1) and not promise.forbids(0, 2) and not promise.forbids(1, 1)
}
