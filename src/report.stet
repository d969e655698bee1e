// Lays out the odds for people to read.

import unicode
import ./envy { Grounds }
import ./kiln { Kiln, WorkshopId }
import ./odds { Odds }
import ./promise { Promise }
import ./ways { Ways, both_ways }
import ./wording { better_ways, protected_line, top_choices }

type Row = List<Text>

pub fn report(kiln: Kiln) -> Text {
  ways = both_ways(kiln)
  var sections: List<Text> = [
    opening(kiln, ways.straight.tally.orders),
    workshop_chances(kiln, ways),
    position_chances(kiln, ways.straight),
    position_chances(kiln, ways.back_and_forth),
    grounds_for_envy(kiln, ways),
    comparison(kiln, ways),
  ]

  if kiln.has_protection() { sections.push(protection(kiln, ways)) }

  sections.join("\n")
}

fn opening(kiln: Kiln, orders: Int) -> Text {
  workshops = kiln.workshops.size.with_noun("workshop", "workshops")
  positions = kiln.positions.size.with_noun("position", "positions")
  choosing_orders = orders.with_noun("choosing order", "equally likely choosing orders")
  "{workshops}, {positions}, {choosing_orders}.\n"
}

fn workshop_chances(kiln: Kiln, ways: Ways) -> Text {
  var rows = List<Row>()
  for id in 0..kiln.workshops.size {
    rows.push([])
    rows.append(workshop_rows(kiln, id, ways))
  }

  "EACH WORKSHOP'S CHANCES\n{lay_out(rows)}"
}

fn workshop_rows(kiln: Kiln, id: WorkshopId, ways: Ways) -> List<Row> {
  workshop = kiln.workshops[id]
  var rows: List<Row> = [ways_heading("{workshop.name} needs {workshop.need}", ways)]
  for rank, position in workshop.ranking {
    label = "  {rank + 1}. {kiln.positions[position]}"
    rows.push(chance_row(label, ways, odds => odds.tally.positions[position].won_by[id]))
  }

  ranked = Set.of(workshop.ranking)
  for position, name in kiln.positions {
    if ranked.has(position) { continue }
    reason = if workshop.too_tall_for.has(position) { "too tall" } else { "not listed" }
    label = "  -  {name} ({reason})"
    rows.push(chance_row(label, ways, odds => odds.tally.positions[position].won_by[id]))
  }

  if workshop.need > 1 {
    label = "  Gets fewer than {workshop.need}"
    rows.push(chance_row(label, ways, odds => odds.tally.risks[id].short))
  }

  rows.push(chance_row("  Gets nothing", ways, odds => odds.tally.risks[id].nothing))
  rows
}

// These are plain counts, so that a reader can add up a row and see that it's complete.
fn position_chances(kiln: Kiln, odds: Odds) -> Text {
  var heading: Row = ["Position"]
  for workshop in kiln.workshops { heading.push(workshop.name) }
  heading.extend(["(empty)", "(total)"])

  var rows: List<Row> = [heading]
  for at, position in odds.tally.positions {
    counts = position.won_by + [position.empty]
    rows.push([kiln.positions[at]] + (counts + [counts.sum()]).map(count => count.with_commas()))
  }

  """
    EACH POSITION'S CHANCES, WITH {odds.turns.label.upper_ascii()} TURNS
    In how many orders it goes to each workshop, out of {odds.tally.orders.with_commas()}.

    {lay_out(rows)}
    """
}

fn grounds_for_envy(kiln: Kiln, ways: Ways) -> Text {
  """
    GROUNDS FOR ENVY
    A workshop has grounds if a neighbor averages more of its top choices than it
    does itself, counting no more than it needs. The grounds are clear if it is
    nowhere ahead of that neighbor. Otherwise they are possible, and depend on how
    much it values those choices.

    {ways.map(odds => grievance_table(kiln, odds)).join("\n")}
    """
}

fn grievance_table(kiln: Kiln, odds: Odds) -> Text {
  grievances = odds.grievances()
  if grievances.is_empty() { return "With {odds.turns.label} turns: none.\n" }

  var rows: List<Row> = [["  Workshop", "Envies", "Grounds", "Of its", "It gets", "Neighbor gets"]]
  for grievance in grievances {
    lead = grievance.envy.lead
    rows.push([
      "  {kiln.workshops[grievance.envious].name}",
      kiln.workshops[grievance.neighbor].name,
      grievance.envy.grounds.name,
      top_choices(lead),
      odds.per_order(lead.less).average(),
      odds.per_order(lead.more).average(),
    ])
  }

  "With {odds.turns.label} turns:\n{unicode.format_table(rows, [])}"
}

fn comparison(kiln: Kiln, ways: Ways) -> Text {
  rows = [
    ways_heading("", ways),
    average_row("Workshops left short, on average", ways, odds => {
      odds.tally.risks.sum(risk => risk.short)
    }),
    average_row("Positions left empty, on average", ways, odds => {
      odds.tally.positions.sum(position => position.empty)
    }),
    envy_row(:clear, ways),
    envy_row(:possible, ways),
  ]

  """
    THE TWO WAYS COMPARED

    {lay_out(rows)}
    {better_ways(kiln, ways)}
    """
}

fn protection(kiln: Kiln, ways: Ways) -> Text {
  ways_without = both_ways(kiln.without_protection())
  var rows: List<Row> = [ways_heading("Risk of going short", ways)]
  for id, workshop in kiln.workshops {
    name = workshop.name
    rows.push(chance_row("  {name}, with protection", ways, odds => odds.tally.risks[id].short))
    rows.push(chance_row("  {name}, without", ways_without, odds => odds.tally.risks[id].short))
  }

  """
    WHAT PROTECTION CHANGES
    {protected_line(kiln)}
    Positions promised: {Promise.new(kiln).positions.with_commas()}

    {lay_out(rows)}
    """
}

fn average_row(take label: Text, ways: Ways, count: fn(Odds) -> Int) -> Row {
  [label] + ways.map(odds => odds.per_order(count(odds)).average())
}

fn envy_row(grounds: Grounds, ways: Ways) -> Row {
  counts = ways.map(odds => "{odds.grievances().count(found => found.envy.grounds == grounds)}")
  ["Cases of {grounds.name} envy"] + counts
}

fn ways_heading(take title: Text, ways: Ways) -> Row {
  [title] + ways.map(odds => "{odds.turns.label}")
}

fn chance_row(take label: Text, ways: Ways, count: fn(Odds) -> Int) -> Row {
  [label] + ways.map(odds => {
    chance = odds.per_order(count(odds))
    "{chance.exact()} {chance.percent().pad_start(7)}"
  })
}

// Lines up a column of labels, and any number of columns of figures.
fn lay_out(rows: [Row]) -> Text {
  columns = rows.map(row => row.size).max() else 0
  unicode.format_table(rows, List.filled_by(columns, at => if at == 0 { :left } else { :right }))
}
