// A slow, plain model of the choosing, which shares no logic with the program.
import ./draft { Turns }
import ./kiln { Kiln, Need, Position }
import ./samples { kiln_of, workshop }

pub data Wish {
  need: Need,
  prefers: List<Position>,
  too_tall_for: List<Position>,
  is_protected: Bool = false,
}

pub data Village { positions: Size, wishes: List<Wish> }
pub type Shares = List<List<Position>>  // What each workshop ends up with.

// The same village, as the program takes it.
pub fn Village.kiln(self) -> Kiln {
  kiln_of(@positions, @wishes.map(wish => {
    workshop(wish.need, wish.prefers, wish.too_tall_for, wish.is_protected)
  }))
}

pub fn Wish.usable(self) -> List<Position> { @prefers.filter(at => not @too_tall_for.has(at)) }

pub fn Village.promise(self) -> Int { @most_protected(List.filled(@wishes.size, [])) }

// The most that the protected workshops could hold together, if everyone keeps these shares. Each
// position that one of them still needs is a load, and we find places for as many loads as we can.
fn Village.most_protected(self, shares: Shares) -> Int {
  var held = 0, loads = List<List<Position>>()
  for id, wish in @wishes {
    if not wish.is_protected { continue }
    held += shares[id].size
    for _ in shares[id].size..wish.need { loads.push(wish.free_choices(shares)) }
  }

  var placed: List<Int?> = List.filled(@positions, none)
  for load in 0..loads.size {
    var tried = List.filled(@positions, false)
    if find_place(load, loads, edit placed, edit tried) { held += 1 }
  }

  held
}

// Puts the load in one of its positions, and moves the load that's there if it can go elsewhere.
fn find_place(load: Int, loads: [List<Position>], edit placed: [Int?], edit tried: [Bool]) -> Bool {
  for at in loads[load] {
    if tried[at] { continue }
    tried[at] = true
    if placed[at] is some(other) and not find_place(other, loads, edit placed, edit tried) {
      continue
    }

    placed[at] = load
    return true
  }

  false
}

fn Wish.free_choices(self, shares: Shares) -> List<Position> {
  @usable().filter(at => shares.all(share => not share.has(at)))
}

// Draws the remaining lots in every way, and returns each order's shares.
pub fn Village.outcomes(self, turns: Turns, drawn: [Int] = []) -> List<Shares> {
  if drawn.size == @wishes.size { return [@play(turns, drawn)] }

  var all = List<Shares>()
  for id in 0..@wishes.size {
    if not drawn.has(id) { all.append(@outcomes(turns, drawn + [id])) }
  }

  all
}

pub fn Village.play(self, turns: Turns, order: [Int]) -> Shares {
  @watch(turns, order, (_, _, _, _) => {})
}

// Calls `see` with the round, the workshop, its share and what it passed over, after each turn on
// which it still needed a position. The extra round lets the last workshop find the kiln full.
pub fn Village.watch(
  self,
  turns: Turns,
  order: [Int],
  see: fn(Int, Int, [Position], [Position]),
) -> Shares {
  promise = @promise()
  var shares = List.filled(order.size, List<Position>())
  for round in 0..@positions + 1 {
    for place in 0..order.size {
      is_backward = turns == :back_and_forth and round % 2 == 1
      id = order[if is_backward { order.size - 1 - place } else { place }]
      if shares[id].size == @wishes[id].need { continue }

      var passed_over = List<Position>()
      for at in @wishes[id].free_choices(shares) {
        shares[id].push(at)
        if @most_protected(shares) == promise { break }
        _ = shares[id].pop()
        passed_over.push(at)
      }

      see(round, id, shares[id], passed_over)
    }
  }

  shares
}

// For each top of the wish's list, how many of those positions it would use from share `id`.
pub fn Wish.tops(self, outcomes: [Shares], id: Int) -> List<Int> {
  usable = @usable()
  List.filled_by(usable.size, last => {
    outcomes.sum(shares => min(@need, shares[id].count(at => usable[..last + 1].has(at))))
  })
}

pub fn first_ahead(a: [Int], b: [Int]) -> Int? {
  for at in 0..a.size {
    if a[at] > b[at] { return at }
  }

  none
}
