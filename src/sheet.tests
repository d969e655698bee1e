import random
import ./heading { Heading }
import ./mistake { Problem }
import ./model { random_village, village_of }
import ./name { is_same_name }
import ./samples { example_village, protected_village }

const start = "positions: a, b\nworkshop: Lan\n"

test "a sheet gives the positions, and each workshop's wishes" {
  kiln = read("""
    # The March firing
    positions: Cửa lò, Giữa, Shelf 3

    workshop: Nhà Lan
      too tall for: Giữa
      prefers: Shelf 3, Giữa, Cửa lò
      needs: 2
    Workshop: Bình, and sons
      Needs : 1
      prefers:
    """)
  expect kiln.positions == ["Cửa lò", "Giữa", "Shelf 3"]
  expect kiln.workshops == [
    Workshop.new("Nhà Lan", 2, [2, 0], Set.of([Position(1)])),
    Workshop.new("Bình, and sons", 1, [], Set()),
  ]
}

test "the two examples differ only in who is protected" {
  expect read(protected_village).without_protection() == read(example_village)
}

test "whatever a village writes on its sheet is what reaches the kiln" (seed: Int) {
  var rng = random.new(seed)
  positions = 1 + rng.below(60)
  workshops = 1 + rng.below(8)
  village = village_of(edit rng, positions, workshops).with_and_without_protection(seed)
  kiln = read(village.sheet(seed))
  expect kiln.positions == List.filled_by(positions, at => "p{at}")
  expect kiln.workshops.size == workshops
  for id, wish in village.wishes {
    workshop = kiln.workshops[id]
    expect workshop.name == "w{id}" and workshop.need == wish.need
    expect workshop.too_tall_for == Set.of(wish.too_tall_for)
    expect workshop.ranking == wish.usable() and workshop.is_protected == wish.is_protected
  }
}

test "a long list is read to its end" {
  names = List.filled_by(5000, at => "shelf {at}")
  all = names.join(", ")
  all_but_one = names[1..].join(", ")
  kiln =
    read("positions: {all}\nworkshop: Lan\nneeds: 1\nprefers: {all}\ntoo tall for: {all_but_one}")
  expect kiln.positions == names
  expect kiln.workshops[0].ranking == [0]
}

test "a name matches whatever its case, its spacing and the way its accents were typed" {
  typed = "CU\u{31b}\u{309}A \u{a0}lo\u{300}"
  kiln = read("positions: cua lo, Cửa lò\nworkshop: Lan\nneeds: 1\nprefers: {typed}")
  expect kiln.workshops[0].ranking == [1]
}

test "a sheet can be saved with a byte-order mark and CR LF" {
  expect read("\u{feff}positions: a\r\nworkshop: Lan\r\nneeds: 1\r\nprefers: a\r\n").positions
    == ["a"]
}

fn mistake_in(text: Str) -> (Int, Problem)? {
  _ = read(text) catch mistake { return (mistake.line, mistake.problem) }
  none
}

test "a sheet's outline is checked" {
  expect mistake_in("") == (1, :no_positions)
  expect mistake_in("positions:") == (1, :no_positions)
  expect mistake_in("\nworkshop: Lan") == (2, :no_positions)
  expect mistake_in("positions: a") == (1, :no_workshop)
  expect mistake_in("positions: a\nneeds: 1") == (2, :no_workshop)
  expect mistake_in("positions: a\npositions: b") == (2, :repeated(:positions))
  expect mistake_in("{start}positions: c") == (3, :repeated(:positions))
  expect mistake_in("{start}\npositions: c") == (4, :repeated(:positions))
  expect mistake_in("positions: a\n\nneeds: 1") == (3, :no_workshop)
  expect mistake_in("{start}needs: 1\n\n# workshop: Mai\nneeds: 2") == (6, :parted_from_workshop)
  expect mistake_in("{start}needs 1") == (3, :unknown_heading)
  expect mistake_in("{start}too tall: a") == (3, :unknown_heading)
  expect mistake_in("{start}prefers: a") == (2, :missing(:needs))
  expect mistake_in("{start}needs: 1") == (2, :missing(:prefers))
  expect mistake_in("{start}too tall for: a\ntoo tall for: b") == (4, :repeated(:too_tall_for))
}

test "an unusual line break can't hide a line in a comment or a name" {
  hidden = each("\r", "\u{b}", "\u{c}", "\u{85}", "\u{2028}", "\u{2029}")
  wishes = "needs: 1\nprefers: a"
  expect mistake_in("{start}# Big jars{hidden}too tall for: a\n{wishes}") == (3, :stray_line_break)
  expect mistake_in("positions: a\nworkshop: Lan{hidden}too tall for: a\n{wishes}")
    == (2, :stray_line_break)
  expect mistake_in("{start}{hidden}{wishes}{hidden}") == none
}

test "a name can't have a # in it, on any line" {
  name = each("#1", "# 1", "Shelf #1", "a # the front")
  expect mistake_in("positions: {name}, b") == (1, :hash_in_name)
  expect mistake_in("positions: a\nworkshop: {name}") == (2, :hash_in_name)
  expect mistake_in("{start}prefers: {name}") == (3, :hash_in_name)
  expect mistake_in("{start}too tall for: b, {name}") == (3, :hash_in_name)
}

test "the mistake says which line has run into a comment" {
  expect mistake_in("{start}# jars too tall for: a") == (3, :hidden_in_comment(:too_tall_for))
  expect mistake_in("{start}# agreed protected: yes") == (3, :hidden_in_comment(:protected))
}

test "a height limit that's typed beside a workshop's name isn't lost in that name" {
  expect mistake_in("positions: a\nworkshop: Lan, too tall for: a\nneeds: 1\nprefers: a")
    == (2, :hidden_in_name(:too_tall_for))
}

// The text with one line break too many or too few, in every way. A break may also take the place
// of a comma, or the other way around.
fn with_a_slip(text: Str) -> List<Text> {
  var slips = List<Text>()
  for at, byte in text.bytes {
    (before, after) = (text[..at], text[at + 1..])
    slips.push("{before}\n{text[at..]}")
    if byte == ',' { slips.push("{before}\n{after}") }
    if byte == '\n' {
      slips.extend(["", " ", "\t", ", "].map(gap => "{before}{gap}{after}"))
    }
  }

  slips
}

test "a misplaced line break is refused, or else changes nobody's wishes" (seed: Int) {
  village = random_village(seed).with_and_without_protection(seed)

  // A break just after the # would bring a commented-out line back, so these comments are words.
  var text = village.sheet(seed).replace("# too tall for: p0", "# big jars")
  for at in 0..village.positions {
    text = text.replace("p{at}", "Shelf {at}").replace("P{at}", "SHELF {at}")
  }

  wishes = village.wishes.map(wish => {
    (wish.need, wish.usable(), Set.of(wish.too_tall_for), wish.is_protected)
  })

  expect wishes_in(text) == wishes
  for slip in with_a_slip(text) {
    if wishes_in(slip) is some(found) { expect found == wishes }
  }
}

fn wishes_in(text: Str) -> List<(Need, List<Position>, Set<Position>, Bool)>? {
  kiln = read(text) catch _ { return none }
  kiln.workshops.map(workshop => {
    (workshop.need, workshop.ranking, workshop.too_tall_for, workshop.is_protected)
  })
}

// The line that the sheet is refused at, if it is.
fn line_refused(text: Str) -> Int? { mistake_in(text).map(((line, _)) => line) }

test "a # anywhere but at the start of a line is refused" (seed: Int) {
  lines = random_village(seed).with_protection(seed).sheet(seed).lines()
  for index, line in lines {
    if line.starts_with("#") { continue }
    for at in 1..=line.size {
      if line[..at].is_blank() { continue }
      var changed = lines.map(other => "{other}")
      changed[index].insert(at, "#")
      expect line_refused(changed.join("\n")) == index + 1
    }
  }
}

const whole = "{start}needs: 1\nprefers: a\n"

fn optional_line() -> Str {
  each("too tall for: a", "TOO Tall For :a", "too tall for:", "protected: yes", "Protected\t: no")
}

test "an optional line that has run into a comment is refused" {
  comment = each("# big jars", " #Chum lớn.", "# đ", "#2", "# too tall for: b", "# protected: no")
  run_together = "{comment}{each("", " ", "\t", ", ", " # ")}{optional_line()}"
  expect line_refused("{whole}{run_together}") == 5
  expect line_refused("{run_together}\n{whole}") == 1
}

test "a line that's simply commented out stays a comment" {
  mark = each("#", "# ", "  #\t", "## ", "# # ", "# - ")
  expect read("{whole}{mark}{optional_line()}") == read(whole)
}

test "a comment can speak of height and protection" {
  comment = each("# big jars, too tall for the top: ask Lan", "# Lan is protected", "#1, #2: low")
  expect read("{whole}{comment}") == read(whole)
}

test "a blank line is refused if it parts a line from its workshop, and only then" (seed: Int) {
  text = random_village(seed).with_protection(seed).sheet(seed)
  lines = text.lines()
  gap = each("", "  ", "\t\u{a0}", "\n", "# big jars\n", "\n# big jars")
  for at in 0..=lines.size {
    above = lines[..at].map(line => "{line}\n").join("") + "{gap}\n"
    with_gap = above + lines[at..].join("\n")
    next = lines[at..].find_where(line => line != "" and not line.starts_with("#"))
    if at > 0 and next is some(skipped) and not lines[at + skipped].starts_with("workshop:") {
      expect line_refused(with_gap) == above.count("\n") + skipped + 1
    } else {
      expect read(with_gap) == read(text)
    }
  }
}

test "names are checked" {
  expect mistake_in("positions: a, A") == (1, :named_twice("A"))
  expect mistake_in("positions: a, A\u{200b}") == (1, :look_alike("A\u{200b}"))
  expect mistake_in("positions: a,, b") == (1, :blank_name)
  expect mistake_in("positions: a, \u{200b}") == (1, :invisible_name)
  expect mistake_in("positions: 1,2") == (1, :decimal_comma)
  expect mistake_in("positions: 1,2,3") == (1, :decimal_comma)
  expect mistake_in("positions: a\u{1b}[2J") == (1, :unprintable_name)
  expect mistake_in("positions: a\nworkshop:") == (2, :blank_name)
  expect mistake_in("{start}prefers: a, b, a") == (3, :named_twice("a"))
  expect mistake_in("{start}prefers: c") == (3, :unknown_position("c"))
  expect mistake_in("{start}too tall for: c") == (3, :unknown_position("c"))
  expect mistake_in("{start}needs: 1\nprefers: a\nworkshop: LAN") == (5, :named_twice("LAN"))
  expect mistake_in("{whole}workshop: L\u{ad}an") == (5, :look_alike("L\u{ad}an"))
}

// Both ends of each range of Unicode's default-ignorable characters, and the commonest inside them,
// but for the direction marks.
const invisibles = "\u{ad}\u{34f}\u{115f}\u{1160}\u{17b4}\u{17b5}\u{180b}\u{180e}\u{180f}\u{200b}"
  + "\u{200c}\u{200d}\u{2060}\u{206f}\u{3164}\u{fe00}\u{fe0f}\u{feff}\u{ffa0}\u{fff0}\u{fff8}"
  + "\u{1bca0}\u{1bca3}\u{1d173}\u{1d17a}\u{e0000}\u{e0fff}"

// The text with the character put in, at each place in turn.
fn with_everywhere(text: Str, char: Char) -> List<Text> {
  chars = text.char_list()
  List.filled_by(
    chars.size + 1,
    at => "{Text.from_chars(chars[..at])}{char}{Text.from_chars(chars[at..])}",
  )
}

// Tries the two names in every place where names are compared.
fn expect_matching(declared: Str, typed: Str, is_same: Bool) {
  wishes = "needs: 1\nprefers:"
  one = "positions: {declared}\nworkshop: {declared}\n{wishes}"
  two = "positions: {declared}, {typed}\nworkshop: Lan\n{wishes}"
  expect read(one).positions == [declared] and read(one).workshops[0].name == declared
  expect is_same_name(declared, typed) == is_same
  if is_same {
    expect line_refused(two) == 1
    expect line_refused("{one}\nworkshop: {typed}\n{wishes}") == 5
    expect line_refused("{one} {declared}, {typed}") == 4
    expect read("{one} {typed}").workshops[0].ranking == [0]
    expect read("{one} {declared}\ntoo tall for: {typed}").workshops[0].ranking == []
  } else {
    expect read("{two} {typed}, {declared}").workshops[0].ranking == [1, 0]
    expect read("{one}\nworkshop: {typed}\n{wishes}").workshops.size == 2
    expect line_refused("{one} {typed}") == 4
  }
}

test "an invisible character, anywhere in a name, leaves it the same name" {
  // These accents are typed apart, and not in Unicode's order.
  for typed in with_everywhere(
    "Ke\u{302}\u{323} đá",
    invisibles.char_list()[each(0..invisibles.char_count())],
  ) {
    expect_matching("Kệ đá", typed, is_same: true)
    expect_matching(typed, "KỆ ĐÁ", is_same: true)
    expect_matching("Kê đá", typed, is_same: false)
  }
}

test "Ð and ð are Đ and đ, and other look-alikes are other letters" {
  alike: List<Text> = ["Đđ\u{d0}\u{f0}", "Dd", "\u{189}", "Aa", "\u{410}", "\u{ff21}"]
  (first, second) = (each(0..alike.size), each(0..alike.size))
  for a in alike[first].chars {
    for b in alike[second].chars { expect_matching("{a}á {a}", "{b}á {b}", first == second) }
  }
}

test "a name with nothing visible is blank" {
  for char in invisibles.chars {
    name = "{char} {char}"
    expect line_refused("positions: a, {name}\nworkshop: Lan\nneeds: 1\nprefers: a") == 1
    expect line_refused("positions: a\nworkshop: {name}\nneeds: 1\nprefers: a") == 2
    expect line_refused("{whole}too tall for: {name}") == 5
  }
}

test "an invisible character doesn't get a mistake past the checks" {
  (above, slip, below) = each(
    ("positions: ", "1,5", "\nworkshop: Lan\nneeds: 1\nprefers:"),
    ("positions: a\nworkshop: Lan ", "too tall for", ": a\nneeds: 1\nprefers: a"),
    ("positions: a\nworkshop: Lan ", "protected", ": yes\nneeds: 1\nprefers: a"),
    ("{whole}# big jars", " too tall for:", " a"),
  )
  for char in invisibles.chars {
    for typed in with_everywhere(slip, char) {
      expect mistake_in("{above}{typed}{below}") == mistake_in("{above}{slip}{below}")
    }
  }

  expect mistake_in("{above}{slip}{below}") is not none
}

test "a direction mark is invisible, but is still refused on the sheet" {
  for mark in "\u{61c}\u{200e}\u{200f}\u{202a}\u{202e}\u{2066}\u{2069}".chars {
    expect mistake_in("positions: a{mark}") == (1, :unprintable_name)
    expect mistake_in("{start}prefers: a{mark}") == (3, :unprintable_name)
    expect is_same_name("Lan", "Lan{mark}")
  }
}

test "in every list, a comma separates two names unless it has a digit on both sides" {
  (left, is_digit_left) =
    each(("0", true), ("Kệ 19", true), ("1 ", false), ("Kệ", false), ("/", false), ("²", false))
  (right, is_digit_right) =
    each(("9", true), ("05 m", true), (" 5", false), ("Kệ 2", false), (":", false), ("٣", false))
  at = each(0, 3, 4)
  var lines: List<Text> = [
    "positions: @", "workshop: Tổ 1,2", "needs: 1", "prefers: @", "too tall for: @",
  ]
  lines[at] = lines[at].replace("@", "x,{left},{right},y")
  text = lines.join("\n").replace("@", "x, {left}, {right}, y")
  if is_digit_left and is_digit_right {
    expect mistake_in(text) == (at + 1, :decimal_comma)
  } else {
    expect read(text).positions == ["x", left.trim(), right.trim(), "y"]
    expect read(text).workshops[0].too_tall_for.size == 4
  }
}

test "a need is a whole number, from one up" {
  need = each("", "0", "-1", "1.5", "two", "9223372036854775808")
  expect mistake_in("{start}needs: {need}") == (3, :bad_need)
}

test "a workshop is protected only if its line says yes, in any letter case" {
  (line, is_protected) =
    each(("protected: yes", true), ("PROTECTED: yEs", true), ("protected: NO", false), ("", false))
  expect read("{start}needs: 1\nprefers: a\n{line}").workshops[0].is_protected == is_protected
}

test "protection is a yes or a no, given once" {
  value = each("", "maybe", "y", "true", "có", "yes, no", "yes # agreed")
  expect mistake_in("{start}protected: {value}") == (3, :bad_protection)
  expect mistake_in("{start}protected: no\nprotected: no") == (4, :repeated(:protected))
  expect mistake_in("positions: a\nprotected: yes") == (2, :no_workshop)
}

test "protection that's typed beside a workshop's name isn't lost in that name" {
  name = each("Lan protected: yes", "Lan (PROTECTED)", "Unprotected")
  expect mistake_in("positions: a\nworkshop: {name}\nneeds: 1\nprefers: a")
    == (2, :hidden_in_name(:protected))
  expect mistake_in("positions: Protected\nworkshop: Lan\nneeds: 1\nprefers: protected") == none
}

test "eight workshops can draw lots, but not nine" {
  var text = "positions: a\n"
  for number in 1..=8 { text.add("workshop: {number}\nneeds: 1\nprefers: a\n") }
  expect read(text).workshops.size == 8
  expect mistake_in("{text}workshop: 9") == (26, :too_many_workshops)
}

test "any lines give a kiln or a mistake, and never a panic" (lines: List<(Heading, Text)>) {
  _ = mistake_in(start + lines.map(((heading, value)) => "{heading.words}:{value}").join("\n"))
}
