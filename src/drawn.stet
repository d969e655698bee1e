// Reads the order in which the lots really fell, from the workshops' names.

import ./kiln { Kiln, WorkshopId }
import ./lots
import ./name { is_same_name }

pub type Problem = unknown(Text) | repeated(typed: Text, declared: Text) | left_out(Text)

pub fn Problem.message(self) -> Text {
  match self {
    :unknown(typed) => "the sheet has no workshop called \"{typed}\""
    :repeated(typed, declared) if typed == declared => "\"{typed}\" is named twice"
    :repeated(typed, declared) => "\"{declared}\" is named twice, the second time as \"{typed}\""
    :left_out(declared) => "\"{declared}\" was left out"
  }
}

// Each workshop has to be named exactly once, first lot first.
pub fn order_of(kiln: Kiln, names: [Text]) -> List<WorkshopId> {
  // It's one of the orders that the report counts, and each lot goes to the workshop that was
  // named.
  claim if succeeds { lots.is_order(result, kiln.workshops.size) }
  claim if succeeds {
    result.size == names.size
      and every place, id in result { is_same_name(kiln.workshops[id].name, names[place]) }
  }

  var order = List<WorkshopId>()
  for typed in names {
    id = kiln.workshops.find_where(workshop => is_same_name(workshop.name, typed))
      else fail Problem.unknown(typed)
    if order.has(id) { fail Problem.repeated(typed, kiln.workshops[id].name) }
    order.push(id)
  }

  for id, workshop in kiln.workshops {
    if not order.has(id) { fail Problem.left_out(workshop.name) }
  }

  proof pigeonhole_in_range(order, id => id, 0, kiln.workshops.size)
  proof pigeonhole(range_list(0, kiln.workshops.size), id => id, order.map(id => Int(id)))
  order
}
