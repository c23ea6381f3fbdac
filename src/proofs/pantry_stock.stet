// Lemmas for pantry_stock.stet, which show that a walk under a pantry's id adds up just its rows.
part of pantry_stock

spec fn packages_under(
  rows: [(ItemKey, Delivery)],
  keys: SpecMap<ItemKey, Bool>,
  stock: Str,
) -> Int {
  rows.sum(row => if keys.has(row.0) and row.1.batch == stock { row.1.quantity } else { 0 })
}

proof fn one_more_row(
  deliveries: Deliveries,
  done: SpecMap<ItemKey, Bool>,
  key: ItemKey,
  delivery: Delivery,
) {
  require deliveries.row(key) == delivery and not done.has(key)
  claim every stock: Text {
    packages_under(deliveries.entries(), done.with_entry(key, true), stock)
      == packages_under(deliveries.entries(), done, stock)
        + if delivery.batch == stock { delivery.quantity } else { 0 }
  }

  // Keys are unique, so the two sums differ in just this row.
  rows = deliveries.entries()
  at = rows.find_where(row => row.0 == key) else return
  prove every i in 0..rows.size { (rows[i].0 == key) == (i == at) }
}

proof fn all_rows_done(deliveries: Deliveries, done: SpecMap<ItemKey, Bool>, pantry: Str) {
  require every key: ItemKey {
    if deliveries.row(key) is not none { done.has(key) == (key.0 == pantry) }
  }

  claim every stock: Text {
    packages_under(deliveries.entries(), done, stock) == packages_in(deliveries, pantry, stock)
  }
}
