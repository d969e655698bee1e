// Lays out the odds for people to read.

import unicode
import ./kiln { Kiln, WorkshopId }
import ./odds { Odds, weigh }

type Row = List<Text>

pub fn report(kiln: Kiln) -> Text {
  ways = [weigh(kiln, :straight), weigh(kiln, :back_and_forth)]
  sections = [
    opening(kiln, ways[0].tally.orders),
    workshop_chances(kiln, ways),
    position_chances(kiln, ways[0]),
    position_chances(kiln, ways[1]),
  ]

  sections.join("\n")
}

fn opening(kiln: Kiln, orders: Int) -> Text {
  workshops = kiln.workshops.size.with_noun("workshop", "workshops")
  positions = kiln.positions.size.with_noun("position", "positions")
  choosing_orders = orders.with_noun("choosing order", "equally likely choosing orders")
  "{workshops}, {positions}, {choosing_orders}.\n"
}

fn workshop_chances(kiln: Kiln, ways: [Odds]) -> Text {
  var rows = List<Row>()
  for id in 0..kiln.workshops.size {
    rows.push([])
    rows.append(workshop_rows(kiln, id, ways))
  }

  "EACH WORKSHOP'S CHANCES\n{lay_out(rows)}"
}

fn workshop_rows(kiln: Kiln, id: WorkshopId, ways: [Odds]) -> List<Row> {
  workshop = kiln.workshops[id]
  var rows: List<Row> = [ways_heading("{workshop.name} needs {workshop.need}", ways)]
  for rank, position in workshop.ranking {
    label = "  {rank + 1}. {kiln.positions[position]}"
    rows.push(chance_row(label, ways, odds => odds.tally.positions[position].won_by[id]))
  }

  ranked = Set.of(workshop.ranking)
  for position, name in kiln.positions {
    if ranked.has(position) { continue }
    reason = if workshop.too_tall_for.has(position) { "too tall" } else { "not listed" }
    label = "  -  {name} ({reason})"
    rows.push(chance_row(label, ways, odds => odds.tally.positions[position].won_by[id]))
  }

  if workshop.need > 1 {
    label = "  Gets fewer than {workshop.need}"
    rows.push(chance_row(label, ways, odds => odds.tally.risks[id].short))
  }

  rows.push(chance_row("  Gets nothing", ways, odds => odds.tally.risks[id].nothing))
  rows
}

// These are plain counts, so that a reader can add up a row and see that it's complete.
fn position_chances(kiln: Kiln, odds: Odds) -> Text {
  var heading: Row = ["Position"]
  for workshop in kiln.workshops { heading.push(workshop.name) }
  heading.extend(["(empty)", "(total)"])

  var rows: List<Row> = [heading]
  for at, position in odds.tally.positions {
    counts = position.won_by + [position.empty]
    rows.push([kiln.positions[at]] + (counts + [counts.sum()]).map(count => count.with_commas()))
  }

  """
    EACH POSITION'S CHANCES, WITH {odds.turns.label.upper_ascii()} TURNS
    In how many orders it goes to each workshop, out of {odds.tally.orders.with_commas()}.

    {lay_out(rows)}
    """
}

fn ways_heading(take title: Text, ways: [Odds]) -> Row {
  [title] + ways.map(odds => "{odds.turns.label}")
}

fn chance_row(take label: Text, ways: [Odds], count: fn(Odds) -> Int) -> Row {
  [label] + ways.map(odds => {
    chance = odds.per_order(count(odds))
    "{chance.exact()} {chance.percent().pad_start(7)}"
  })
}

// Lines up a column of labels, and any number of columns of figures.
fn lay_out(rows: [Row]) -> Text {
  columns = rows.map(row => row.size).max() else 0
  unicode.format_table(rows, List.filled_by(columns, at => if at == 0 { :left } else { :right }))
}
