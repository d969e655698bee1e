// The ways that the lots can fall.

import ./kiln { WorkshopId, max_workshops }

pub fn every_order(workshops: Size) -> List<List<WorkshopId>> {
  require workshops <= max_workshops

  // Each order of one more workshop is an order of the others, with the newcomer put in somewhere.
  var orders: List<List<WorkshopId>> = [[]]
  for newcomer in 0..workshops {
    var longer = List<List<WorkshopId>>()
    for order in orders {
      for place in 0..=order.size { longer.push(order[..place] + [newcomer] + order[place..]) }
    }

    orders = longer
  }

  orders
}
