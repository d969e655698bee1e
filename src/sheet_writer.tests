// Writes a model's village as a sheet, for tests of the program from its input on.
import random
import ./kiln { Position }
import ./model { Village }

// The village's sheet, with positions p0, p1, … and workshops w0, w1, …. It's typed in any of the
// ways that a sheet allows.
pub fn sheet_of(village: Village, seed: Int) -> Text {
  var rng = random.new(seed)
  names = List.filled_by(village.positions, at => "p{at}")
  var lines: List<Text> = ["positions: {names.join(", ")}"]
  for id, wish in village.wishes {
    var details: List<Text> = ["needs: {wish.need}", "prefers:{typed_list(edit rng, wish.prefers)}"]
    if wish.too_tall_for.size > 0 or rng.below(2) == 0 {
      details.push("  Too tall for : {typed_list(edit rng, wish.too_tall_for)}")
    }

    if wish.is_protected {
      details.push(if rng.below(2) == 0 { "protected: yes" } else { " Protected :YES " })
    } else if rng.below(2) == 0 {
      details.push("protected: No")
    }

    details.push("# too tall for: p0")
    rng.shuffle(edit details)
    if rng.below(2) == 0 { lines.push("") }
    lines.push("workshop: w{id}")
    lines.append(details)
  }

  lines.join(if rng.below(2) == 0 { "\n" } else { "\r\n" })
}

fn typed_list(edit rng: random.Rng, positions: [Position]) -> Text {
  positions.map(at => if rng.below(2) == 0 { "p{at}" } else { " \tP{at} " }).join(",")
}
