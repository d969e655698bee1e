// Compares two sets of chances by nothing but a ranking.
//
// A prospect has a count of orders for each rank, best first. A ranking doesn't say by how much one
// position beats the next, so the only safe measure is how many of the top few positions a prospect
// brings, for each meaning of "few".

// One prospect brings `more` of the `top` best positions, where another brings `less`.
pub data Lead { top: Size, more: Int, less: Int }

// Returns the shortest top of the ranking where `prospect` is ahead of `other`.
pub fn first_lead(prospect: [Int], other: [Int]) -> Lead? {
  require prospect.size == other.size
  claim (result is none) == is_never_ahead(prospect, other)
  claim if result is some(lead) { is_first_lead(lead, prospect, other) }

  var more = 0, less = 0
  for rank in 0..prospect.size {
    more += prospect[rank]
    less += other[rank]
    if more > less { return Lead { top: rank + 1, more, less } }
  }

  none
}

pub spec fn is_first_lead(lead: Lead, prospect: [Int], other: [Int]) -> Bool {
  1 <= lead.top <= prospect.size
    and prospect.size == other.size
    and lead.more == prospect[..lead.top].sum()
    and lead.less == other[..lead.top].sum()
    and lead.more > lead.less
    and every top in 0..lead.top { prospect[..top].sum() <= other[..top].sum() }
}

pub spec fn is_never_ahead(prospect: [Int], other: [Int]) -> Bool {
  prospect.size == other.size
    and every top in 0..=prospect.size { prospect[..top].sum() <= other[..top].sum() }
}

expect first_lead([], []) == none
expect first_lead([2, 1], [2, 1]) == none
expect first_lead([0, 3], [3, 0]) == none
expect first_lead([3, 0], [0, 3]) == Lead { top: 1, more: 3, less: 0 }
expect first_lead([1, 3, 9], [2, 1, 0]) == Lead { top: 2, more: 4, less: 3 }
