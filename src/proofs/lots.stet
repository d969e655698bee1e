// Lemmas about choosing orders.

part of lots

proof fn put_in_undoes_taking_out(
  order: [WorkshopId],
  newcomer: WorkshopId,
  place: Size,
  wanted: [WorkshopId],
) {
  require place <= order.size, not order.has(newcomer)
  claim (wanted == order[..place] + [newcomer] + order[place..])
    == (wanted.find(newcomer) == place and wanted.without(place) == order)
}

proof fn order_without_newcomer(order: [WorkshopId], newcomer: WorkshopId) {
  claim is_order(order, newcomer + 1)
    == (order.find(newcomer) is some(at) and is_order(order.without(at), newcomer))
}
