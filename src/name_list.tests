// Which names and lists a sheet accepts.
import ./random_villages { random_village, with_protection }
import ./sheet { read }
import ./sheet_helpers { line_refused, mistake_in, start, whole }
import ./sheet_writer { sheet_of }

test "names are checked" {
  expect mistake_in("positions: a, A") == (1, :named_twice("A"))
  expect mistake_in("positions: a, A\u{200b}") == (1, :look_alike("A\u{200b}"))
  expect mistake_in("positions: a,, b") == (1, :blank_name)
  expect mistake_in("positions: a, \u{200b}") == (1, :invisible_name)
  expect mistake_in("positions: 1,2") == (1, :decimal_comma)
  expect mistake_in("positions: 1,2,3") == (1, :decimal_comma)
  expect mistake_in("positions: a\u{1b}[2J") == (1, :unprintable_name)
  expect mistake_in("positions: a\nworkshop:") == (2, :blank_name)
  expect mistake_in("{start}prefers: a, b, a") == (3, :named_twice("a"))
  expect mistake_in("{start}prefers: c") == (3, :unknown_position("c"))
  expect mistake_in("{start}too tall for: c") == (3, :unknown_position("c"))
  expect mistake_in("{start}needs: 1\nprefers: a\nworkshop: LAN") == (5, :named_twice("LAN"))
  expect mistake_in("{whole}workshop: L\u{ad}an") == (5, :look_alike("L\u{ad}an"))
}

test "a long list is read to its end" {
  names = List.filled_by(5000, at => "shelf {at}")
  all = names.join(", ")
  all_but_one = names[1..].join(", ")
  kiln =
    read("positions: {all}\nworkshop: Lan\nneeds: 1\nprefers: {all}\ntoo tall for: {all_but_one}")
  expect kiln.positions == names
  expect kiln.workshops[0].ranking == [0]
}

test "in every list, a comma separates two names unless it has a digit on both sides" {
  (left, is_digit_left) =
    each(("0", true), ("Kệ 19", true), ("1 ", false), ("Kệ", false), ("/", false), ("²", false))
  (right, is_digit_right) =
    each(("9", true), ("05 m", true), (" 5", false), ("Kệ 2", false), (":", false), ("٣", false))
  at = each(0, 3, 4)
  var lines: List<Text> = [
    "positions: @", "workshop: Tổ 1,2", "needs: 1", "prefers: @", "too tall for: @",
  ]
  lines[at] = lines[at].replace("@", "x,{left},{right},y")
  text = lines.join("\n").replace("@", "x, {left}, {right}, y")
  if is_digit_left and is_digit_right {
    expect mistake_in(text) == (at + 1, :decimal_comma)
  } else {
    expect read(text).positions == ["x", left.trim(), right.trim(), "y"]
    expect read(text).workshops[0].too_tall_for.size == 4
  }
}

test "a name can't have a # in it, on any line" {
  name = each("#1", "# 1", "Shelf #1", "a # the front")
  expect mistake_in("positions: {name}, b") == (1, :hash_in_name)
  expect mistake_in("positions: a\nworkshop: {name}") == (2, :hash_in_name)
  expect mistake_in("{start}prefers: {name}") == (3, :hash_in_name)
  expect mistake_in("{start}too tall for: b, {name}") == (3, :hash_in_name)
}

test "a # anywhere but at the start of a line is refused" (seed: Int) {
  lines = sheet_of(with_protection(random_village(seed), seed), seed).lines()
  for index, line in lines {
    if line.starts_with("#") { continue }
    for at in 1..=line.size {
      if line[..at].is_blank() { continue }
      var changed = lines.map(other => "{other}")
      changed[index].insert(at, "#")
      expect line_refused(changed.join("\n")) == index + 1
    }
  }
}
