// Checks the odds against a slow, plain model, which shares no logic with the program.
import random
import ./draft { Turns, allot }
import ./draw
import ./kiln { Kiln, Need, Position, WorkshopId }
import ./odds
import ./promise { Promise }
import ./samples { kiln_of, workshop }
import ./verdict { compare }
import ./ways { both_ways }

pub data Wish {
  need: Need,
  prefers: List<Position>,
  too_tall_for: List<Position>,
  is_protected: Bool = false,
}

pub data Village { positions: Size, wishes: List<Wish> }
pub type Shares = List<List<Position>>  // What each workshop ends up with.

// Small and crowded, so that wishes collide.
pub fn random_village(seed: Int) -> Village {
  var rng = random.new(seed)
  positions = 1 + rng.below(8)
  workshops = 1 + rng.below(4)
  village_of(edit rng, positions, workshops)
}

pub fn village_of(edit rng: random.Rng, positions: Size, workshops: Size) -> Village {
  var wishes = List<Wish>()
  for _ in 0..workshops {
    var prefers = List.filled_by(positions, position => Position(position))
    var too_tall_for = prefers.filter(_ => rng.below(5) == 0)
    rng.shuffle(edit prefers)
    rng.shuffle(edit too_tall_for)
    if rng.below(2) == 0 { prefers.truncate(rng.below(positions + 1)) }
    wishes.push(Wish { need: 1 + rng.below(max(4, positions / 3)), prefers, too_tall_for })
  }

  Village { positions, wishes }
}

// The village as it is, and in another run of the test with some or all of its workshops protected.
pub fn Village.with_and_without_protection(self, seed: Int) -> Village {
  if each(false, true) { @with_protection(seed) } else { self }
}

pub fn Village.with_protection(self, seed: Int) -> Village {
  var rng = random.new(~seed), wishes = copy @wishes
  for _ in 0..1 + rng.below(2 * wishes.size) { wishes[rng.below(wishes.size)].is_protected = true }
  Village { positions: @positions, wishes }
}

// The village's sheet, with positions p0, p1, … and workshops w0, w1, …. It's typed in any of the
// ways that a sheet allows.
pub fn Village.sheet(self, seed: Int) -> Text {
  var rng = random.new(seed)
  names = List.filled_by(@positions, at => "p{at}")
  var lines: List<Text> = ["positions: {names.join(", ")}"]
  for id, wish in @wishes {
    var details: List<Text> = ["needs: {wish.need}", "prefers:{typed_list(edit rng, wish.prefers)}"]
    if wish.too_tall_for.size > 0 or rng.below(2) == 0 {
      details.push("  Too tall for : {typed_list(edit rng, wish.too_tall_for)}")
    }

    if wish.is_protected {
      details.push(if rng.below(2) == 0 { "protected: yes" } else { " Protected :YES " })
    } else if rng.below(2) == 0 {
      details.push("protected: No")
    }

    details.push("# too tall for: p0")
    rng.shuffle(edit details)
    if rng.below(2) == 0 { lines.push("") }
    lines.push("workshop: w{id}")
    lines.append(details)
  }

  lines.join(if rng.below(2) == 0 { "\n" } else { "\r\n" })
}

fn typed_list(edit rng: random.Rng, positions: [Position]) -> Text {
  positions.map(at => if rng.below(2) == 0 { "p{at}" } else { " \tP{at} " }).join(",")
}

fn Village.kiln(self) -> Kiln {
  kiln_of(@positions, @wishes.map(wish => {
    workshop(wish.need, wish.prefers, wish.too_tall_for, wish.is_protected)
  }))
}

pub fn Wish.usable(self) -> List<Position> { @prefers.filter(at => not @too_tall_for.has(at)) }

pub fn Village.promise(self) -> Int { @most_protected(List.filled(@wishes.size, [])) }

// The most that the protected workshops could hold together, if everyone keeps these shares. Each
// position that one of them still needs is a load, and we find places for as many loads as we can.
fn Village.most_protected(self, shares: Shares) -> Int {
  var held = 0, loads = List<List<Position>>()
  for id, wish in @wishes {
    if not wish.is_protected { continue }
    held += shares[id].size
    for _ in shares[id].size..wish.need { loads.push(wish.free_choices(shares)) }
  }

  var placed: List<Int?> = List.filled(@positions, none)
  for load in 0..loads.size {
    var tried = List.filled(@positions, false)
    if find_place(load, loads, edit placed, edit tried) { held += 1 }
  }

  held
}

// Puts the load in one of its positions, and moves the load that's there if it can go elsewhere.
fn find_place(load: Int, loads: [List<Position>], edit placed: [Int?], edit tried: [Bool]) -> Bool {
  for at in loads[load] {
    if tried[at] { continue }
    tried[at] = true
    if placed[at] is some(other) and not find_place(other, loads, edit placed, edit tried) {
      continue
    }

    placed[at] = load
    return true
  }

  false
}

fn Wish.free_choices(self, shares: Shares) -> List<Position> {
  @usable().filter(at => shares.all(share => not share.has(at)))
}

// Draws the remaining lots in every way, and returns each order's shares.
pub fn Village.outcomes(self, turns: Turns, drawn: [Int] = []) -> List<Shares> {
  if drawn.size == @wishes.size { return [@play(turns, drawn)] }

  var all = List<Shares>()
  for id in 0..@wishes.size {
    if not drawn.has(id) { all.append(@outcomes(turns, drawn + [id])) }
  }

  all
}

fn Village.play(self, turns: Turns, order: [Int]) -> Shares {
  @watch(turns, order, (_, _, _, _) => {})
}

// Calls `see` with the round, the workshop, its share and what it passed over, after each turn on
// which it still needed a position. The extra round lets the last workshop find the kiln full.
pub fn Village.watch(
  self,
  turns: Turns,
  order: [Int],
  see: fn(Int, Int, [Position], [Position]),
) -> Shares {
  promise = @promise()
  var shares = List.filled(order.size, List<Position>())
  for round in 0..@positions + 1 {
    for place in 0..order.size {
      is_backward = turns == :back_and_forth and round % 2 == 1
      id = order[if is_backward { order.size - 1 - place } else { place }]
      if shares[id].size == @wishes[id].need { continue }

      var passed_over = List<Position>()
      for at in @wishes[id].free_choices(shares) {
        shares[id].push(at)
        if @most_protected(shares) == promise { break }
        _ = shares[id].pop()
        passed_over.push(at)
      }

      see(round, id, shares[id], passed_over)
    }
  }

  shares
}

// For each top of the wish's list, how many of those positions it would use from share `id`.
pub fn Wish.tops(self, outcomes: [Shares], id: Int) -> List<Int> {
  usable = @usable()
  List.filled_by(usable.size, last => {
    outcomes.sum(shares => min(@need, shares[id].count(at => usable[..last + 1].has(at))))
  })
}

pub fn first_ahead(a: [Int], b: [Int]) -> Int? {
  for at in 0..a.size {
    if a[at] > b[at] { return at }
  }

  none
}

test "the promise agrees with the model, in a village of any size" (seed: Int) {
  var rng = random.new(seed)
  for workshops in 1..=8 {
    positions = 1 + rng.below(30)
    village = village_of(edit rng, positions, workshops).with_protection(seed)
    expect Promise.new(village.kiln()).positions == village.promise()
  }
}

test "any one order agrees with the model, in a village of any size" (seed: Int, turns: Turns) {
  has_protection = each(false, true)
  var rng = random.new(seed)
  for workshops in 1..=8 {
    positions = 1 + rng.below(30)
    var village = village_of(edit rng, positions, workshops)
    if has_protection { village = village.with_protection(seed) }
    var order = List.filled_by(workshops, id => WorkshopId(id))
    rng.shuffle(edit order)
    shares = village.play(turns, order.map(id => Int(id)))
    kiln = village.kiln()
    for at, holder in allot(kiln, Promise.new(kiln), order, turns).holders {
      expect holder.map(id => Int(id)) == shares.find_where(share => share.has(at))
    }
  }
}

test "a played-out draw ends as the report counts it, and keeps the promise" (
  seed: Int,
  turns: Turns,
) {
  var rng = random.new(seed)
  for workshops in 1..=8 {
    positions = 1 + rng.below(60)
    village = village_of(edit rng, positions, workshops).with_protection(seed)
    var order = List.filled_by(workshops, id => WorkshopId(id))
    rng.shuffle(edit order)
    kiln = village.kiln()
    holders = draw.play(kiln, order, turns).allotment.holders
    expect holders == allot(kiln, Promise.new(kiln), order, turns).holders
    expect holders.count(holder => holder is some(id) and village.wishes[id].is_protected)
      == village.promise()
    for id, wish in village.wishes {
      expect holders.count(holder => holder == WorkshopId(id)) == wish.need
        or wish.usable().all(at => holders[at] is not none)
    }
  }
}

test "chances and risks agree with the model" (seed: Int, turns: Turns) {
  village = random_village(seed).with_and_without_protection(seed)
  outcomes = village.outcomes(turns)
  tally = odds.weigh(village.kiln(), turns).tally
  expect tally.orders == outcomes.size

  for at in 0..village.positions {
    expect tally.positions[at].empty == outcomes.count(shares => shares.all(s => not s.has(at)))
    for id in 0..village.wishes.size {
      expect tally.positions[at].won_by[id] == outcomes.count(shares => shares[id].has(at))
    }
  }

  for id, wish in village.wishes {
    expect tally.risks[id].short == outcomes.count(shares => shares[id].size < wish.need)
    expect tally.risks[id].nothing == outcomes.count(shares => shares[id].is_empty())
  }
}

test "envy agrees with the model" (seed: Int, turns: Turns) {
  village = random_village(seed).with_and_without_protection(seed)
  outcomes = village.outcomes(turns)
  var expected = List<(Int, Int, Bool, Int, Int, Int)>()
  for id, wish in village.wishes {
    for neighbor in 0..village.wishes.size {
      own = wish.tops(outcomes, id)
      theirs = wish.tops(outcomes, neighbor)
      at = first_ahead(theirs, own) else continue
      expected.push((id, neighbor, first_ahead(own, theirs) is none, at + 1, theirs[at], own[at]))
    }
  }

  found = odds.weigh(village.kiln(), turns).grievances().map(grievance => {
    lead = grievance.envy.lead
    is_clear = grievance.envy.grounds is :clear
    (Int(grievance.envious), Int(grievance.neighbor), is_clear, Int(lead.top), lead.more, lead.less)
  })

  expect found == expected
}

test "the better way of taking turns agrees with the model" (seed: Int) {
  village = random_village(seed).with_and_without_protection(seed)
  ways = both_ways(village.kiln())
  for id, wish in village.wishes {
    a = wish.tops(village.outcomes(:straight), id)
    b = wish.tops(village.outcomes(:back_and_forth), id)
    expect (first_ahead(a, b) is not none, first_ahead(b, a) is not none)
      == match compare(id, ways) {
        :same | :only_safer(_) => (false, false)
        :better(way) | :better_but_riskier(way, _) => (way == :straight, way == :back_and_forth)
        :mixed(_, _) => (true, true)
      }
  }
}

// The rest are facts about fair lots, which don't rest on the model.

test "workshops with the same wishes have the same chances, and no envy" (seed: Int, turns: Turns) {
  var village = random_village(seed).with_and_without_protection(seed)
  twin = village.wishes.size
  village.wishes.push(village.wishes[0])
  weighed = odds.weigh(village.kiln(), turns)
  expect weighed.tally.positions.all(position => position.won_by[0] == position.won_by[twin])
  expect not weighed.grievances().any(found => found.envious == 0 and found.neighbor == twin)
}

// The verdicts rely on this, since they compare only the risk of going short.
test "the risk of getting nothing is the same by both ways of taking turns" (seed: Int) {
  kiln = random_village(seed).with_and_without_protection(seed).kiln()
  expect odds.weigh(kiln, :straight).tally.risks.map(risk => risk.nothing)
    == odds.weigh(kiln, :back_and_forth).tally.risks.map(risk => risk.nothing)
}

test "if everyone needs one position, the ways agree and no envy is clear" (seed: Int) {
  var village = random_village(seed)  // A protected workshop can be clearly envied.
  for edit wish in village.wishes { wish.need = 1 }
  straight = odds.weigh(village.kiln(), :straight)
  expect straight.tally.positions == odds.weigh(village.kiln(), :back_and_forth).tally.positions
  expect straight.grievances().all(found => found.envy.grounds is :possible)
}
