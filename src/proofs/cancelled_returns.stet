// Proves that once a return is cancelled, its recalled food is on that pantry's pull list. Nothing
// calls this code.
part of pull_list

pub fn list_after_cancelling(state: State, key: ItemKey) -> PullList {
  proved require pantry_stock.none_is_negative(state)
  claim if succeeds
      and state.returns.row(key) is some(undone)
      and not undone.cancelled
      and is_quarantined(state, undone.batch) {
    any item in result.items {
      item.stock == undone.batch
        and every food in item.look_for { food.outstanding >= undone.quantity }
    }
  }

  var after = copy state
  undone = error.found(state.returns.get(key))

  // allow(lost-edit): it's only read for the list
  returns.cancel_return(edit after, key.1)
  prove if not undone.cancelled {
    every receipt: Text {
      outstanding(after, key.0, undone.batch, receipt) >= undone.quantity
    }
  }

  proof what_is_outstanding_was_sent(after, key.0, undone.batch)
  list = pull_list(after, key.0, all: false)

  prove every item in list.items {
    if not undone.cancelled and item.stock == undone.batch {
      every food in item.look_for { food.outstanding >= undone.quantity }
    }
  }

  prove if not undone.cancelled and is_quarantined(after, undone.batch) {
    any item in list.items { item.stock == undone.batch }
  }

  list
}

proof fn what_is_outstanding_was_sent(state: State, pantry: Str, stock: Str) {
  claim if outstanding(state, pantry, stock, "") > 0 {
    any key: ItemKey {
      key.0 == pantry and state.deliveries.row(key)?.batch == stock
    }
  }
}
