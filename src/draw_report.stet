// Lays out the draw that was really made, for people to read.

import unicode
import ./draft { Turns }
import ./draw { Draw, Turn, play }
import ./kiln { Kiln, WorkshopId }

pub fn draw_report(kiln: Kiln, order: [WorkshopId]) -> Text {
  Turns.all.map(turns => section(kiln, turns, play(kiln, order, turns))).join("\n")
}

fn section(kiln: Kiln, turns: Turns, draw: Draw) -> Text {
  var text = "WITH {turns.label.upper_ascii()} TURNS\n"
  for at, round in draw.rounds {
    text.add("Round {at + 1}\n")
    for turn in round {
      text.add("  {describe_turn(kiln, turn, draw.allotment.given[turn.id])}\n")
    }
  }

  var rows: List<List<Text>> = [["Position", "Workshop"]]
  for position, holder in draw.allotment.holders {
    name = if holder is some(id) { kiln.workshops[id].name } else { "(empty)" }
    rows.push([kiln.positions[position], name])
  }

  "{text}\n{unicode.format_table(rows, [])}"
}

// `share` is how many positions the workshop ends up with, which is what it has when it stops.
fn describe_turn(kiln: Kiln, turn: Turn, share: Int) -> Text {
  workshop = kiln.workshops[turn.id]
  line = match turn.taken {
    some(position) => "{workshop.name} takes {kiln.positions[position]}"
    none => "{workshop.name} stops with {share} of {workshop.need}"
  }

  if turn.passed_over.is_empty() { return line }
  "{line}, passing over {turn.passed_over.map(position => kiln.positions[position]).join(", ")}"
}
