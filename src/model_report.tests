// Checks every figure that's printed for a sheet against the plain model. The layout is left to
// report.tests.
import random
import ./brief { brief }
import ./draft { Turns }
import ./draw_report { draw_report }
import ./kiln { Need, Position, WorkshopId }
import ./model { Shares, Village, Wish, first_ahead }
import ./random_villages {
  random_draws, random_village, village_of, with_and_without_protection, with_protection,
}
import ./report { report }
import ./sheet
import ./sheet_writer { sheet_of }

// Every order's shares, under one way of taking turns.
data Way { label: Text, outcomes: List<Shares> }

fn in_lowest_terms(count: Int, orders: Int) -> Text {
  var bottom = 1
  while count * bottom % orders != 0 { bottom += 1 }
  top = count * bottom / orders
  if bottom == 1 { "{top}" } else { "{top}/{bottom}" }
}

fn nearest(count: Int, orders: Int) -> Int { count / orders + Int(2 * (count % orders) >= orders) }

fn Way.chance(self, happens: fn(Shares) -> Bool) -> Text {
  (count, orders) = (@outcomes.count(happens), @outcomes.size)
  percent = match nearest(1000 * count, orders) {
    0 if count > 0 => "<0.1"
    1000 if count < orders => ">99.9"
    tenths => (F64(tenths) / 10.0).to_fixed(1)
  }

  "{in_lowest_terms(count, orders)} {percent}%"
}

fn Way.in_ten(self, happens: fn(Shares) -> Bool) -> Text {
  if not @outcomes.any(happens) { return "never" }
  if @outcomes.all(happens) { return "always" }
  match nearest(10 * @outcomes.count(happens), @outcomes.size) {
    0 => "under 1 in 10"
    10 => "over 9 in 10"
    times => "{times} in 10"
  }
}

fn Way.average(self, total: Int) -> Text {
  orders = @outcomes.size
  (whole, left) = (total / orders, total % orders)
  if left == 0 { return "{whole}" }

  figure = match nearest(100 * left, orders) {
    0 => "<{whole}.01"
    100 => ">{whole}.99"
    hundredths => "{whole}.{hundredths.zero_pad(2)}"
  }

  "{in_lowest_terms(total, orders)} ({figure})"
}

fn row(label: Str, ways: [Way], cell: fn(Way) -> Text) -> Text {
  "{label} {cell(ways[0])} {cell(ways[1])}"
}

fn top(last: Int) -> Text {
  if last == 0 { "top choice" } else { "top {last + 1}" }
}

fn workshop_lines(village: Village, id: Int, ways: [Way]) -> List<Text> {
  wish = village.wishes[id]
  var lines: List<Text> = [row("w{id} needs {wish.need}", ways, way => way.label)]
  for rank, at in wish.usable() {
    lines.push(row("{rank + 1}. p{at}", ways, way => way.chance(shares => shares[id].has(at))))
  }

  for at in 0..village.positions {
    if wish.too_tall_for.has(at) {
      lines.push("- p{at} (too tall) 0 0.0% 0 0.0%")
    } else if not wish.prefers.has(at) {
      lines.push("- p{at} (not listed) 0 0.0% 0 0.0%")
    }
  }

  if wish.need > 1 {
    label = "Gets fewer than {wish.need}"
    lines.push(row(label, ways, way => way.chance(shares => shares[id].size < wish.need)))
  }

  lines + [row("Gets nothing", ways, way => way.chance(shares => shares[id].is_empty()))]
}

fn position_lines(village: Village, way: Way) -> List<Text> {
  orders = way.outcomes.size
  names = List.filled_by(village.wishes.size, id => "w{id}")
  var lines: List<Text> = [
    "EACH POSITION'S CHANCES, WITH {way.label.upper_ascii()} TURNS",
    "In how many orders it goes to each workshop, out of {orders.with_commas()}.",
    "Position {names.join(" ")} (empty) (total)",
  ]

  for at in 0..village.positions {
    won = List.filled_by(names.size, id => way.outcomes.count(shares => shares[id].has(at)))
    counts = won + [orders - won.sum(), orders]
    lines.push("p{at} {counts.map(count => count.with_commas()).join(" ")}")
  }

  lines
}

const envy_explained: List<Text> = [
  "GROUNDS FOR ENVY",
  "A workshop has grounds if a neighbor averages more of its top choices than it",
  "does itself, counting no more than it needs. The grounds are clear if it is",
  "nowhere ahead of that neighbor. Otherwise they are possible, and depend on how",
  "much it values those choices.",
]

fn envy_lines(village: Village, way: Way) -> List<Text> {
  var lines = List<Text>()
  for id, wish in village.wishes {
    own = wish.tops(way.outcomes, id)
    for neighbor in 0..village.wishes.size {
      theirs = wish.tops(way.outcomes, neighbor)
      at = first_ahead(theirs, own) else continue
      grounds = if first_ahead(own, theirs) is none { "clear" } else { "possible" }
      figures = "{way.average(own[at])} {way.average(theirs[at])}"
      lines.push("w{id} w{neighbor} {grounds} {top(at)} {figures}")
    }
  }

  if lines.is_empty() { return ["With {way.label} turns: none."] }
  ["With {way.label} turns:", "Workshop Envies Grounds Of its It gets Neighbor gets"] + lines
}

fn comparison_lines(village: Village, ways: [Way], envy: [List<Text>]) -> List<Text> {
  var lines: List<Text> = ["THE TWO WAYS COMPARED", "straight back-and-forth"]
  lines.push(row("Workshops left short, on average", ways, way => {
    var short = 0
    for id, wish in village.wishes {
      short += way.outcomes.count(shares => shares[id].size < wish.need)
    }

    way.average(short)
  }))

  lines.push(row("Positions left empty, on average", ways, way => {
    way.average(way.outcomes.sum(shares => village.positions - shares.sum(share => share.size)))
  }))

  for grounds in ["clear", "possible"] {
    cases = envy.map(listed => listed.count(line => line.contains(grounds)))
    lines.push("Cases of {grounds} envy {cases[0]} {cases[1]}")
  }

  lines + verdict_lines(village, ways)
}

fn verdict_lines(village: Village, ways: [Way]) -> List<Text> {
  var lines: List<Text> = ["The better way for each workshop, by its own ranking:"]
  for id, wish in village.wishes {
    (a, b) = (wish.tops(ways[0].outcomes, id), wish.tops(ways[1].outcomes, id))
    served = ways.map(way => way.outcomes.count(shares => shares[id].size == wish.need))
    notes = List.filled_by(2, at => {
      if served[at] > served[1 - at] {
        ", but {ways[at].label} leaves it short less often"
      } else {
        ""
      }
    })

    lines.push(match (first_ahead(a, b), first_ahead(b, a)) {
      (none, none) if served[0] == served[1] => "w{id} no difference"
      (none, none) => "w{id} the same chance of each position{notes[0]}{notes[1]}"
      (some(_), none) => "w{id} straight{notes[1]}"
      (none, some(_)) => "w{id} back-and-forth{notes[0]}"
      (some(x), some(y)) => {
        "w{id} it depends: straight for its {top(x)}, back-and-forth for its {top(y)}"
      }
    })
  }

  lines
}

fn protection_lines(village: Village, ways: [Way]) -> List<Text> {
  var names = List<Text>(), wishes = copy village.wishes
  for id, edit wish in wishes {
    if wish.is_protected { names.push("w{id}") }
    wish.is_protected = false
  }

  if names.is_empty() { return [] }

  var lines: List<Text> = [
    "WHAT PROTECTION CHANGES",
    "Protected: {names.join(", ")}",
    "Positions promised: {village.promise()}",
    "Risk of going short straight back-and-forth",
  ]

  without = ways_of(Village { positions: village.positions, wishes })
  for id, wish in wishes {
    label = "w{id}, with protection"
    lines.push(row(label, ways, way => way.chance(shares => shares[id].size < wish.need)))
    lines.push(
      row("w{id}, without", without, way => way.chance(shares => shares[id].size < wish.need))
    )
  }

  lines
}

// All of the report but its opening line.
fn report_lines(village: Village, ways: [Way]) -> List<Text> {
  var lines: List<Text> = ["EACH WORKSHOP'S CHANCES"]
  for id in 0..village.wishes.size { lines.append(workshop_lines(village, id, ways)) }
  lines.append(ways.flat_map(way => position_lines(village, way)))

  envy = ways.map(way => envy_lines(village, way))
  lines.append(envy_explained + envy[0] + envy[1])
  lines + comparison_lines(village, ways, envy) + protection_lines(village, ways)
}

// The page has one column each for the top choice and for getting nothing. `either` fills those.
fn brief_lines(village: Village, ways: [Way], either: Way) -> List<Text> {
  var names = List<Text>(), rows = List<Text>()
  for id, wish in village.wishes {
    if wish.is_protected { names.push("w{id}") }
    best = wish.usable().first_items(1)
    top_choice = either.in_ten(shares => shares[id].any(at => best.has(at)))
    nothing = either.in_ten(shares => shares[id].is_empty())
    label = "w{id} {wish.need} {top_choice} {nothing}"
    rows.push(row(label, ways, way => way.in_ten(shares => shares[id].size < wish.need)))
  }

  var lines: List<Text> = ["HOW OFTEN, IN TEN FIRINGS"]
  if not names.is_empty() { lines.push("Protected: {names.join(", ")}") }
  lines.push("Workshop Needs Top choice Nothing Short, straight Short, back-and-forth")
  lines + rows + verdict_lines(village, ways)
}

fn ways_of(village: Village) -> List<Way> {
  [
    Way { label: "straight", outcomes: village.outcomes(:straight) },
    Way { label: "back-and-forth", outcomes: village.outcomes(:back_and_forth) },
  ]
}

fn without_layout(text: Str) -> List<Text> {
  text.lines().filter(line => not line.is_blank()).map(line => line.words().list().join(" "))
}

fn check_report(village: Village, ways: [Way], seed: Int) {
  lines = without_layout(report(sheet.read(sheet_of(village, seed))))
  opening = lines[0].words().filter_map(word => word.replace(",", "").to_int())
  expect opening == [village.wishes.size, village.positions, ways[0].outcomes.size]
  expect lines[1..] == report_lines(village, ways)
}

fn check_brief(village: Village, ways: [Way], seed: Int) {
  page = without_layout(brief(sheet.read(sheet_of(village, seed))))
  for way in ways { expect page == brief_lines(village, ways, way) }
}

test "every figure in the report agrees with the model" (seed: Int) {
  village = with_and_without_protection(random_village(seed), seed)
  check_report(village, ways_of(village), seed)
}

test "every figure on the one-page summary agrees with the model" (seed: Int) {
  village = with_and_without_protection(random_village(seed), seed)
  check_brief(village, ways_of(village), seed)
}

fn wants(need: Need, take prefers: List<Position>) -> Wish {
  Wish { need, prefers, too_tall_for: [] }
}

// Random villages hardly ever have these verdicts. Here is each of them, for each way.
test "every printed figure agrees with the model, where a ranking and a risk disagree" {
  wishes: List<Wish> = each(
    [wants(3, [2, 4, 0, 3]), wants(4, [3, 2, 4]), wants(3, [3, 1]), wants(1, [2, 1, 0, 4, 3])],
    [wants(3, [3, 1, 0, 4, 2]), wants(2, [3, 2, 0]), wants(1, [2, 4, 1]), wants(3, [1, 3])],
    [wants(3, [2, 0, 3, 4, 1]), wants(1, [2, 0, 4, 3]), wants(3, [1]), wants(2, [2, 1, 3])],
    [wants(3, [1, 0, 2, 3, 4]), wants(1, [0, 3, 4]), wants(4, [1, 3, 2]), wants(1, [0, 1])],
  )
  village = Village { positions: 5, wishes }
  expect report(sheet.read(sheet_of(village, 0))).contains("leaves it short less often")
  ways = ways_of(village)
  check_report(village, ways, 0)
  check_brief(village, ways, 0)
}

test "every printed figure agrees with the model, in the larger villages" {
  set_time_limit(120s)  // The model is slow to play 40,320 orders.
  workshops = each(5..=8)
  positions = each(5, 12)  // Too few for everyone to get one, and enough for a second round.
  var rng = random.new(workshops)
  village = village_of(edit rng, positions, workshops)
  ways = ways_of(village)
  check_report(village, ways, workshops)
  check_brief(village, ways, workshops)
}

test "every printed figure agrees with the model, in the larger villages with protection" {
  set_time_limit(120s)  // The model is slower still when it has a promise to keep.
  (workshops, positions) = each((5, 5), (5, 12), (6, 5), (6, 12), (7, 8), (8, 5))
  var rng = random.new(workshops)
  village = with_protection(village_of(edit rng, positions, workshops), positions)
  ways = ways_of(village)
  check_report(village, ways, workshops)
  check_brief(village, ways, workshops)
}

fn draw_lines(village: Village, turns: Turns, order: [WorkshopId]) -> List<Text> {
  var lines = List<Text>(), stopped = Set<Int>()
  shares = village.watch(turns, order.map(id => Int(id)), (round, id, share, passed_over) => {
    if stopped.has(id) { return }
    _ = lines.push_unique("Round {round + 1}")
    var line = "w{id} "
    if share.size > round {
      line.add("takes p{share[round]}")
    } else {
      line.add("stops with {share.size} of {village.wishes[id].need}")
      stopped.add(id)
    }

    for place, at in passed_over {
      line.add(if place == 0 { ", passing over p{at}" } else { ", p{at}" })
    }

    lines.push(line)
  })

  lines.push("Position Workshop")
  for at in 0..village.positions {
    holder = shares.find_where(share => share.has(at))
    lines.push(if holder is some(id) { "p{at} w{id}" } else { "p{at} (empty)" })
  }

  lines
}

test "every line of a played-out draw agrees with the model, in a village of any size" (seed: Int) {
  for (village, order) in random_draws(seed, max_positions: 20) {
    text = draw_report(sheet.read(sheet_of(village, seed)), order)
    straight = ["WITH STRAIGHT TURNS"] + draw_lines(village, :straight, order)
    back_and_forth = ["WITH BACK-AND-FORTH TURNS"] + draw_lines(village, :back_and_forth, order)
    expect without_layout(text) == straight + back_and_forth
  }
}
