// Lays out one page to pin up by the kiln, from the same odds as the report.

import unicode
import ./kiln { Kiln, WorkshopId }
import ./ways { Ways, both_ways }
import ./wording { better_ways, protected_line }

pub fn brief(kiln: Kiln) -> Text {
  ways = both_ways(kiln)
  var title = "HOW OFTEN, IN TEN FIRINGS\n"
  if kiln.has_protection() { title.add("{protected_line(kiln)}\n") }

  heading: List<Text> = ["Workshop", "Needs", "Top choice", "Nothing"]
  var rows: List<List<Text>> = [heading + ways.map(odds => "Short, {odds.turns.label}")]
  for id in 0..kiln.workshops.size { rows.push(workshop_row(kiln, id, ways)) }

  [title, unicode.format_table(rows, []), better_ways(kiln, ways)].join("\n")
}

fn workshop_row(kiln: Kiln, id: WorkshopId, ways: Ways) -> List<Text> {
  workshop = kiln.workshops[id]

  // The first round settles these two chances, so they're the same by either way, as
  // `rules.ways_agree_on_top_and_nothing` proves.
  either = ways.straight
  top_choice = workshop.ranking.first().map(top => either.tally.positions[top].won_by[id]) else 0
  row: List<Text> = [
    workshop.name,
    "{workshop.need}",
    either.per_order(top_choice).in_ten(),
    either.per_order(either.tally.risks[id].nothing).in_ten(),
  ]

  row + ways.map(odds => odds.per_order(odds.tally.risks[id].short).in_ten())
}
