// Where a sheet's lines end, and what becomes of a line break that's out of place.
import ./kiln { Need, Position }
import ./random_villages { random_village, with_and_without_protection }
import ./sheet { read }
import ./sheet_helpers { mistake_in, start }
import ./sheet_writer { sheet_of }

// The text with one line break too many or too few, in every way. A break may also take the place
// of a comma, or the other way around.
fn with_a_slip(text: Str) -> List<Text> {
  var slips = List<Text>()
  for at, byte in text.bytes {
    (before, after) = (text[..at], text[at + 1..])
    slips.push("{before}\n{text[at..]}")
    if byte == ',' { slips.push("{before}\n{after}") }
    if byte == '\n' {
      slips.extend(["", " ", "\t", ", "].map(gap => "{before}{gap}{after}"))
    }
  }

  slips
}

fn wishes_in(text: Str) -> List<(Need, List<Position>, Set<Position>, Bool)>? {
  kiln = read(text) catch _ { return none }
  kiln.workshops.map(workshop => {
    (workshop.need, workshop.ranking, workshop.too_tall_for, workshop.is_protected)
  })
}

test "a sheet can be saved with a byte-order mark and CR LF" {
  expect read("\u{feff}positions: a\r\nworkshop: Lan\r\nneeds: 1\r\nprefers: a\r\n").positions
    == ["a"]
}

test "an unusual line break can't hide a line in a comment or a name" {
  hidden = each("\r", "\u{b}", "\u{c}", "\u{85}", "\u{2028}", "\u{2029}")
  wishes = "needs: 1\nprefers: a"
  expect mistake_in("{start}# Big jars{hidden}too tall for: a\n{wishes}") == (3, :stray_line_break)
  expect mistake_in("positions: a\nworkshop: Lan{hidden}too tall for: a\n{wishes}")
    == (2, :stray_line_break)
  expect mistake_in("{start}{hidden}{wishes}{hidden}") == none
}

test "a misplaced line break is refused, or else changes nobody's wishes" (seed: Int) {
  village = with_and_without_protection(random_village(seed), seed)

  // A break just after the # would bring a commented-out line back, so these comments are words.
  var text = sheet_of(village, seed).replace("# too tall for: p0", "# big jars")
  for at in 0..village.positions {
    text = text.replace("p{at}", "Shelf {at}").replace("P{at}", "SHELF {at}")
  }

  wishes = village.wishes.map(wish => {
    (wish.need, wish.usable(), Set.of(wish.too_tall_for), wish.is_protected)
  })

  expect wishes_in(text) == wishes
  for slip in with_a_slip(text) {
    if wishes_in(slip) is some(found) { expect found == wishes }
  }
}
