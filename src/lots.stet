// The ways that the lots can fall.

import ./kiln { WorkshopId, max_workshops }

// A choosing order has each workshop in it, and has room for nothing more.
pub spec fn is_order(order: [WorkshopId], workshops: Int) -> Bool {
  order.size == workshops and every id in 0..workshops {
    any drawn in order { drawn == id }
  }
}

// The list has each choosing order exactly once, and nothing else.
pub spec fn has_each_order_once(orders: [List<WorkshopId>], workshops: Int) -> Bool {
  every order: List<WorkshopId> { orders.count_of(order) == Int(is_order(order, workshops)) }
}

pub fn every_order(workshops: Size) -> List<List<WorkshopId>> {
  require workshops <= max_workshops
  claim has_each_order_once(result, workshops)

  // Each order of one more workshop is an order of the others, with the newcomer put in somewhere.
  var orders: List<List<WorkshopId>> = [[]]
  for newcomer in 0..workshops {
    // These are the orders of the workshops before the newcomer.
    invariant has_each_order_once(orders, newcomer)
    invariant every order in orders {
      every id in order { id < newcomer }
    }

    var longer = List<List<WorkshopId>>()
    for done, order in orders {
      invariant every wanted: List<WorkshopId> {
        longer.count_of(wanted)
          == if wanted.find(newcomer) is some(at) {
            orders[..done].count_of(wanted.without(at))
          } else {
            0
          }
      }

      spec before = longer
      for place in 0..order.size + 1 {
        invariant every wanted: List<WorkshopId> {
          longer.count_of(wanted)
            == before.count_of(wanted) + Int(
              wanted.find(newcomer) is some(at) and at < place and wanted.without(at) == order
            )
        }

        longer.push(order[..place] + [newcomer] + order[place..])
      }
    }

    // Taking the newcomer back out of an order leaves an order of the others.
    prove every wanted: List<WorkshopId> {
      is_order(wanted, newcomer + 1)
        == (wanted.find(newcomer) is some(at) and is_order(wanted.without(at), newcomer))
    }

    orders = longer
  }

  orders
}
