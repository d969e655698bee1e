import random
import ./heading { Heading }
import ./random_villages {
  random_village, village_of, with_and_without_protection, with_protection,
}
import ./samples { example_village, protected_village }
import ./sheet_helpers { line_refused, mistake_in, start }
import ./sheet_writer { sheet_of }

// Good sheets.

test "a sheet gives the positions, and each workshop's wishes" {
  kiln = read("""
    # The March firing
    positions: Cửa lò, Giữa, Shelf 3

    workshop: Nhà Lan
      too tall for: Giữa
      prefers: Shelf 3, Giữa, Cửa lò
      needs: 2
    Workshop: Bình, and sons
      Needs : 1
      prefers:
    """)
  expect kiln.positions == ["Cửa lò", "Giữa", "Shelf 3"]
  expect kiln.workshops == [
    Workshop.new("Nhà Lan", 2, [2, 0], Set.of([Position(1)])),
    Workshop.new("Bình, and sons", 1, [], Set()),
  ]
}

test "whatever a village writes on its sheet is what reaches the kiln" (seed: Int) {
  var rng = random.new(seed)
  positions = 1 + rng.below(60)
  workshops = 1 + rng.below(8)
  village = with_and_without_protection(village_of(edit rng, positions, workshops), seed)
  kiln = read(sheet_of(village, seed))
  expect kiln.positions == List.filled_by(positions, at => "p{at}")
  expect kiln.workshops.size == workshops
  for id, wish in village.wishes {
    workshop = kiln.workshops[id]
    expect workshop.name == "w{id}" and workshop.need == wish.need
    expect workshop.too_tall_for == Set.of(wish.too_tall_for)
    expect workshop.ranking == wish.usable() and workshop.is_protected == wish.is_protected
  }
}

test "the two examples differ only in who is protected" {
  expect read(protected_village).without_protection() == read(example_village)
}

// Which lines a sheet has, and where they stand.

test "a sheet's outline is checked" {
  expect mistake_in("") == (1, :no_positions)
  expect mistake_in("positions:") == (1, :no_positions)
  expect mistake_in("\nworkshop: Lan") == (2, :no_positions)
  expect mistake_in("positions: a") == (1, :no_workshop)
  expect mistake_in("positions: a\nneeds: 1") == (2, :no_workshop)
  expect mistake_in("positions: a\npositions: b") == (2, :repeated(:positions))
  expect mistake_in("{start}positions: c") == (3, :repeated(:positions))
  expect mistake_in("{start}\npositions: c") == (4, :repeated(:positions))
  expect mistake_in("positions: a\n\nneeds: 1") == (3, :no_workshop)
  expect mistake_in("{start}needs: 1\n\n# workshop: Mai\nneeds: 2") == (6, :parted_from_workshop)
  expect mistake_in("{start}needs 1") == (3, :unknown_heading)
  expect mistake_in("{start}too tall: a") == (3, :unknown_heading)
  expect mistake_in("{start}prefers: a") == (2, :missing(:needs))
  expect mistake_in("{start}needs: 1") == (2, :missing(:prefers))
  expect mistake_in("{start}too tall for: a\ntoo tall for: b") == (4, :repeated(:too_tall_for))
}

test "eight workshops can draw lots, but not nine" {
  var text = "positions: a\n"
  for number in 1..=8 { text.add("workshop: {number}\nneeds: 1\nprefers: a\n") }
  expect read(text).workshops.size == 8
  expect mistake_in("{text}workshop: 9") == (26, :too_many_workshops)
}

test "a blank line is refused if it parts a line from its workshop, and only then" (seed: Int) {
  text = sheet_of(with_protection(random_village(seed), seed), seed)
  lines = text.lines()
  gap = each("", "  ", "\t\u{a0}", "\n", "# big jars\n", "\n# big jars")
  for at in 0..=lines.size {
    above = lines[..at].map(line => "{line}\n").join("") + "{gap}\n"
    with_gap = above + lines[at..].join("\n")
    next = lines[at..].find_where(line => line != "" and not line.starts_with("#"))
    if at > 0 and next is some(skipped) and not lines[at + skipped].starts_with("workshop:") {
      expect line_refused(with_gap) == above.count("\n") + skipped + 1
    } else {
      expect read(with_gap) == read(text)
    }
  }
}

test "any lines give a kiln or a mistake, and never a panic" (lines: List<(Heading, Text)>) {
  _ = mistake_in(start + lines.map(((heading, value)) => "{heading.words}:{value}").join("\n"))
}

// Needs and protection.

test "a need is a whole number, from one up" {
  need = each("", "0", "-1", "1.5", "two", "9223372036854775808")
  expect mistake_in("{start}needs: {need}") == (3, :bad_need)
}

test "a workshop is protected only if its line says yes, in any letter case" {
  (line, is_protected) =
    each(("protected: yes", true), ("PROTECTED: yEs", true), ("protected: NO", false), ("", false))
  expect read("{start}needs: 1\nprefers: a\n{line}").workshops[0].is_protected == is_protected
}

test "protection is a yes or a no, given once" {
  value = each("", "maybe", "y", "true", "có", "yes, no", "yes # agreed")
  expect mistake_in("{start}protected: {value}") == (3, :bad_protection)
  expect mistake_in("{start}protected: no\nprotected: no") == (4, :repeated(:protected))
  expect mistake_in("positions: a\nprotected: yes") == (2, :no_workshop)
}
