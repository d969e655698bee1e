// There are only eight sizes, so this covers every input.
test "every order comes up exactly once" {
  workshops = each(1..=8)
  factorials = [1, 1, 2, 6, 24, 120, 720, 5040, 40_320]
  everyone = List.filled_by(workshops, id => WorkshopId(id))
  orders = every_order(workshops)
  expect orders.size == factorials[workshops]
  expect Set.of(orders).size == orders.size
  expect orders.all(order => order.sorted() == everyone)
}
