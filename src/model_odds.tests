// Checks the promise, the choosing and the odds against the plain model.
import random
import ./draft { Turns, allot }
import ./draw
import ./kiln { WorkshopId }
import ./model { first_ahead }
import ./odds
import ./promise { Promise }
import ./random_villages {
  random_draws, random_village, village_of, with_and_without_protection, with_protection,
}
import ./verdict { compare }
import ./ways { both_ways }

test "the promise agrees with the model, in a village of any size" (seed: Int) {
  var rng = random.new(seed)
  for workshops in 1..=8 {
    positions = 1 + rng.below(30)
    village = with_protection(village_of(edit rng, positions, workshops), seed)
    expect Promise.new(village.kiln()).positions == village.promise()
  }
}

test "any one order agrees with the model, in a village of any size" (seed: Int, turns: Turns) {
  for (village, order) in random_draws(seed, max_positions: 30) {
    shares = village.play(turns, order.map(id => Int(id)))
    kiln = village.kiln()
    for at, holder in allot(kiln, Promise.new(kiln), order, turns).holders {
      expect holder.map(id => Int(id)) == shares.find_where(share => share.has(at))
    }
  }
}

test "a played-out draw ends as the report counts it, and keeps the promise" (
  seed: Int,
  turns: Turns,
) {
  for (village, order) in random_draws(seed, max_positions: 60) {
    kiln = village.kiln()
    holders = draw.play(kiln, order, turns).allotment.holders
    expect holders == allot(kiln, Promise.new(kiln), order, turns).holders
    expect holders.count(holder => holder is some(id) and village.wishes[id].is_protected)
      == village.promise()
    for id, wish in village.wishes {
      expect holders.count(holder => holder == WorkshopId(id)) == wish.need
        or wish.usable().all(at => holders[at] is not none)
    }
  }
}

test "chances and risks agree with the model" (seed: Int, turns: Turns) {
  village = with_and_without_protection(random_village(seed), seed)
  outcomes = village.outcomes(turns)
  tally = odds.weigh(village.kiln(), turns).tally
  expect tally.orders == outcomes.size

  for at in 0..village.positions {
    expect tally.positions[at].empty == outcomes.count(shares => shares.all(s => not s.has(at)))
    for id in 0..village.wishes.size {
      expect tally.positions[at].won_by[id] == outcomes.count(shares => shares[id].has(at))
    }
  }

  for id, wish in village.wishes {
    expect tally.risks[id].short == outcomes.count(shares => shares[id].size < wish.need)
    expect tally.risks[id].nothing == outcomes.count(shares => shares[id].is_empty())
  }
}

test "envy agrees with the model" (seed: Int, turns: Turns) {
  village = with_and_without_protection(random_village(seed), seed)
  outcomes = village.outcomes(turns)
  var expected = List<(Int, Int, Bool, Int, Int, Int)>()
  for id, wish in village.wishes {
    for neighbor in 0..village.wishes.size {
      own = wish.tops(outcomes, id)
      theirs = wish.tops(outcomes, neighbor)
      at = first_ahead(theirs, own) else continue
      expected.push((id, neighbor, first_ahead(own, theirs) is none, at + 1, theirs[at], own[at]))
    }
  }

  found = odds.weigh(village.kiln(), turns).grievances().map(grievance => {
    lead = grievance.envy.lead
    is_clear = grievance.envy.grounds is :clear
    (Int(grievance.envious), Int(grievance.neighbor), is_clear, Int(lead.top), lead.more, lead.less)
  })

  expect found == expected
}

test "the better way of taking turns agrees with the model" (seed: Int) {
  village = with_and_without_protection(random_village(seed), seed)
  ways = both_ways(village.kiln())
  for id, wish in village.wishes {
    a = wish.tops(village.outcomes(:straight), id)
    b = wish.tops(village.outcomes(:back_and_forth), id)
    expect (first_ahead(a, b) is not none, first_ahead(b, a) is not none)
      == match compare(id, ways) {
        :same | :only_safer(_) => (false, false)
        :better(way) | :better_but_riskier(way, _) => (way == :straight, way == :back_and_forth)
        :mixed(_, _) => (true, true)
      }
  }
}
