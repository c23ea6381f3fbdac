// Lemmas for pull_list.stet, which show that a walk under a pantry's id gives just its rows, in
// order.
part of pull_list

spec fn are_own_rows(rows: [DeliveryRow], state: State, pantry: Str) -> Bool {
  rows.strictly_sorted((a, b) => a.0 < b.0)
    and (every (key, delivery) in rows {
      key.0 == pantry and state.deliveries.row(key) == delivery
    })
    and every key: ItemKey {
      if key.0 == pantry and state.deliveries.row(key) is not none {
        any row in rows { row.0 == key }
      }
    }
}

proof fn own_rows_are_complete(state: State, pantry: Str) {
  claim are_own_rows(own_rows(state, pantry), state, pantry)

  prove state.deliveries.entries().strictly_sorted((a, b) => a.0 < b.0)
}

proof fn only_one_list_has_these_rows(rows: [DeliveryRow], state: State, pantry: Str) {
  require are_own_rows(rows, state, pantry)
  claim identical(rows, own_rows(state, pantry))

  own_rows_are_complete(state, pantry)

  same_members_sorted(rows, own_rows(state, pantry), (a, b) => a.0 < b.0)
}

proof fn a_group_has_all_that_was_sent(rows: [DeliveryRow], state: State, stock: Str) {
  require is_quarantined(state, stock)
  claim identical(
    rows.filter(row => is_quarantined(state, row.1.batch)).filter(row => row.1.batch == stock),
    rows.filter(row => row.1.batch == stock),
  )
}
