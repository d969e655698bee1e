import ./kiln { Kiln }
import ./samples { kiln_of, workshop }
import ./ways { both_ways }

fn verdict_for_first(kiln: Kiln) -> Verdict { compare(0, both_ways(kiln)) }

test "each way of taking turns can be better, or neither" {
  left = workshop(2, [0, 2])
  right = workshop(2, [1, 2])
  spoiler = workshop(1, [0])
  expect verdict_for_first(kiln_of(3, [left, right, spoiler])) == :better(:straight)
  expect verdict_for_first(kiln_of(3, [right, left, spoiler])) == :better(:back_and_forth)
  expect verdict_for_first(kiln_of(3, [spoiler, left, right])) == :same

  torn = kiln_of(4, [workshop(2, [1, 3, 0, 2]), workshop(2, [1, 0, 2]), workshop(2, [3])])
  expect verdict_for_first(torn)
    == :mixed(Lead { top: 4, more: 10, less: 9 }, Lead { top: 3, more: 7, less: 6 })
}
