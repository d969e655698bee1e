// Which names are the same, wherever the sheet compares them.
import ./sheet { read }
import ./sheet_helpers { line_refused, mistake_in, start, whole }

// Both ends of each range of Unicode's default-ignorable characters, and the commonest inside them,
// but for the direction marks.
const invisibles = "\u{ad}\u{34f}\u{115f}\u{1160}\u{17b4}\u{17b5}\u{180b}\u{180e}\u{180f}\u{200b}"
  + "\u{200c}\u{200d}\u{2060}\u{206f}\u{3164}\u{fe00}\u{fe0f}\u{feff}\u{ffa0}\u{fff0}\u{fff8}"
  + "\u{1bca0}\u{1bca3}\u{1d173}\u{1d17a}\u{e0000}\u{e0fff}"

// The text with the character put in, at each place in turn.
fn with_everywhere(text: Str, char: Char) -> List<Text> {
  chars = text.char_list()
  List.filled_by(
    chars.size + 1,
    at => "{Text.from_chars(chars[..at])}{char}{Text.from_chars(chars[at..])}",
  )
}

// Tries the two names in every place where names are compared.
fn expect_matching(declared: Str, typed: Str, is_same: Bool) {
  wishes = "needs: 1\nprefers:"
  one = "positions: {declared}\nworkshop: {declared}\n{wishes}"
  two = "positions: {declared}, {typed}\nworkshop: Lan\n{wishes}"
  expect read(one).positions == [declared] and read(one).workshops[0].name == declared
  expect is_same_name(declared, typed) == is_same
  if is_same {
    expect line_refused(two) == 1
    expect line_refused("{one}\nworkshop: {typed}\n{wishes}") == 5
    expect line_refused("{one} {declared}, {typed}") == 4
    expect read("{one} {typed}").workshops[0].ranking == [0]
    expect read("{one} {declared}\ntoo tall for: {typed}").workshops[0].ranking == []
  } else {
    expect read("{two} {typed}, {declared}").workshops[0].ranking == [1, 0]
    expect read("{one}\nworkshop: {typed}\n{wishes}").workshops.size == 2
    expect line_refused("{one} {typed}") == 4
  }
}

test "a name matches whatever its case, its spacing and the way its accents were typed" {
  typed = "CU\u{31b}\u{309}A \u{a0}lo\u{300}"
  kiln = read("positions: cua lo, Cửa lò\nworkshop: Lan\nneeds: 1\nprefers: {typed}")
  expect kiln.workshops[0].ranking == [1]
}

test "Ð and ð are Đ and đ, and other look-alikes are other letters" {
  alike: List<Text> = ["Đđ\u{d0}\u{f0}", "Dd", "\u{189}", "Aa", "\u{410}", "\u{ff21}"]
  (first, second) = (each(0..alike.size), each(0..alike.size))
  for a in alike[first].chars {
    for b in alike[second].chars { expect_matching("{a}á {a}", "{b}á {b}", first == second) }
  }
}

test "an invisible character, anywhere in a name, leaves it the same name" {
  // These accents are typed apart, and not in Unicode's order.
  for typed in with_everywhere(
    "Ke\u{302}\u{323} đá",
    invisibles.char_list()[each(0..invisibles.char_count())],
  ) {
    expect_matching("Kệ đá", typed, is_same: true)
    expect_matching(typed, "KỆ ĐÁ", is_same: true)
    expect_matching("Kê đá", typed, is_same: false)
  }
}

test "an invisible character doesn't get a mistake past the checks" {
  (above, slip, below) = each(
    ("positions: ", "1,5", "\nworkshop: Lan\nneeds: 1\nprefers:"),
    ("positions: a\nworkshop: Lan ", "too tall for", ": a\nneeds: 1\nprefers: a"),
    ("positions: a\nworkshop: Lan ", "protected", ": yes\nneeds: 1\nprefers: a"),
    ("{whole}# big jars", " too tall for:", " a"),
  )
  for char in invisibles.chars {
    for typed in with_everywhere(slip, char) {
      expect mistake_in("{above}{typed}{below}") == mistake_in("{above}{slip}{below}")
    }
  }

  expect mistake_in("{above}{slip}{below}") is not none
}

test "a name with nothing visible is blank" {
  for char in invisibles.chars {
    name = "{char} {char}"
    expect line_refused("positions: a, {name}\nworkshop: Lan\nneeds: 1\nprefers: a") == 1
    expect line_refused("positions: a\nworkshop: {name}\nneeds: 1\nprefers: a") == 2
    expect line_refused("{whole}too tall for: {name}") == 5
  }
}

test "a direction mark is invisible, but is still refused on the sheet" {
  for mark in "\u{61c}\u{200e}\u{200f}\u{202a}\u{202e}\u{2066}\u{2069}".chars {
    expect mistake_in("positions: a{mark}") == (1, :unprintable_name)
    expect mistake_in("{start}prefers: a{mark}") == (3, :unprintable_name)
    expect is_same_name("Lan", "Lan{mark}")
  }
}
