// Lemmas for pull_list.stet. Most show that a walk under a pantry's id gives just its rows, in
// order.
part of pull_list

spec fn are_own_rows(rows: [DeliveryRow], state: State, pantry: Str) -> Bool {
  rows.strictly_sorted((a, b) => a.0 < b.0)
    and (every (key, delivery) in rows {
      key.0 == pantry and state.deliveries.row(key) == delivery
    })
    and every key: DeliveryKey {
      if key.0 == pantry and state.deliveries.row(key) is not none {
        any row in rows { row.0 == key }
      }
    }
}

proof fn own_rows_are_complete(state: State, pantry: Str) {
  claim are_own_rows(own_rows(state, pantry), state, pantry)

  prove state.deliveries.entries().strictly_sorted((a, b) => a.0 < b.0)
}

proof fn only_one_list_has_these_rows(rows: [DeliveryRow], state: State, pantry: Str) {
  require are_own_rows(rows, state, pantry)
  claim identical(rows, own_rows(state, pantry))

  own_rows_are_complete(state, pantry)

  same_members_sorted(rows, own_rows(state, pantry), (a, b) => a.0 < b.0)
}

proof fn a_group_has_all_that_was_sent(rows: [DeliveryRow], state: State, stock: Str) {
  require is_quarantined(state, stock)
  claim identical(
    rows.filter(row => is_quarantined(state, row.1.batch)).filter(row => row.1.batch == stock),
    rows.filter(row => row.1.batch == stock),
  )
}

proof fn own_rows_add_up(state: State, pantry: Str, stock: Str) {
  claim sent_to(state, pantry, stock).sum(row => row.1.quantity)
    == pantry_stock.sent(state, pantry, stock)
}

proof fn counts_are_the_pantrys(item: Item, parcel: Parcel, state: State, pantry: Str) {
  require item.is_made_from(parcel, state)
  require item.quantity == pantry_stock.sent(state, pantry, item.stock)
  require identical(parcel.answers, state.answers.row((pantry, parcel.stock)) else Answers {})
  claim item.has_counts_of(state, pantry)
}

proof fn an_item_is_as_its_stock(item: Item, state: State, pantry: Str) {
  require item.says_what_to_look_for(state) and item.has_counts_of(state, pantry)
  claim item.is_unfinished() == is_unfinished(state, pantry, item.stock)
}

proof fn the_unfinished_are_kept(items: [Item], state: State, pantry: Str) {
  require every item in items {
    item.is_unfinished() == is_unfinished(state, pantry, item.stock)
  }

  claim every stock: Text {
    items.filter(item => item.is_unfinished()).count(item => item.stock == stock)
      == if is_unfinished(state, pantry, stock) {
        items.count(item => item.stock == stock)
      } else {
        0
      }
  }
}
