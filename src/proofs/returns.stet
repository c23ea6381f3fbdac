// What the helpers and the loops in returns.stet claim, on the way to its three moves' claims.
part of returns

// ## Several items

// Whether each of these packages has added `to_shelves` to those on hand, and `to_pantries` to
// those that are shipped. Undoing a return adds 1 at the pantries, and then -1 on the shelves.
spec fn has_moved(
  after: State,
  before: State,
  portions: [Portion],
  to_shelves: Int,
  to_pantries: Int,
) -> Bool {
  added = to_shelves + to_pantries
  keeps_totals(after, before)
    and (every receipt: Text {
      after.units_of(receipt)
        == before.units_of(receipt) + added * units_among(before, portions, receipt)
    })
    and every stock: Text {
      packages(after, stock) == packages(before, stock) + added * asked_of(portions, stock)
        and on_hand(after, stock) == on_hand(before, stock) + to_shelves * asked_of(portions, stock)
    }
}

// These items are recorded and counted as returned, and none was too many.
spec fn has_taken_back(
  after: State,
  before: State,
  id: Str,
  pantry: Str,
  items: [Portion],
  at: Moment,
) -> Bool {
  changes_only_answers_of(after, before, pantry)
    and are_recorded(after, id, pantry, items, at)
    and only_adds_to(after, before, id)
    and (every who: Text, stock: Text {
      added = if who == pantry { asked_of(items, stock) } else { 0 }
      returned(after, who, stock) == returned(before, who, stock) + added
        and packages_back(after.returns, who, stock)
          == packages_back(before.returns, who, stock) + added
    })
    and (every item in items { before.batches.row(item.batch) is not none })
    and every stock: Text, receipt: Text {
      if asked_of(items, stock) != 0 {
        asked_of(items, stock) <= outstanding(before, pantry, stock, receipt)
      }
    }
}

// What undoing this return leaves alone, even if it fails partway.
spec fn touches_only(after: State, before: State, id: Str) -> Bool {
  changes_only_counts(after, before)
    and changes_only_answers_under(after, before, id)
    and if every key: ItemKey { not stands(before, id, key) } { identical(after, before) }
}

// `reopen` has finished, and `undone` has the items that stood.
spec fn has_reopened(after: State, before: State, id: Str, undone: [Portion]) -> Bool {
  has_moved(after, before, undone, to_shelves: 0, to_pantries: 1)
    and keeps_answers_right(after, before)
    and (every key: ItemKey { is_cancelled_if(key.1 == id, after, before, key) })
    and undone.is_empty() == (every key: ItemKey { not stands(before, id, key) })
    and (every stock: Text {
      asked_of(undone, stock) == to_undo(before.returns, id, stock)
    })
    and (every pantry: Text, stock: Text, receipt: Text {
      outstanding(after, pantry, stock, receipt)
        == outstanding(before, pantry, stock, receipt)
          + to_undo_at(before.returns, id, pantry, stock)
    })
    and uncounts_each_item(after, before, id)
}

// `reopen` has got through the items under these keys.
spec fn has_reopened_some(
  after: State,
  before: State,
  id: Str,
  keys: [ItemKey],
  undone: [Portion],
) -> Bool {
  has_moved(after, before, undone, to_shelves: 0, to_pantries: 1)
    and (every key: ItemKey { is_cancelled_if(keys.has(key), after, before, key) })
    and undone.is_empty() == (every key in keys { not stands(before, id, key) })
    and (every stock: Text {
      asked_of(undone, stock) + to_undo(after.returns, id, stock)
        == to_undo(before.returns, id, stock)
    })
    and (every who: Text, stock: Text {
      fewer = returned(before, who, stock) - returned(after, who, stock)
      fewer >= 0
        and to_undo_at(after.returns, id, who, stock)
          == to_undo_at(before.returns, id, who, stock) - fewer
        and packages_back(after.returns, who, stock)
          == packages_back(before.returns, who, stock) - fewer
    })
    and uncounts_each_item(after, before, id)
}

// Each item that's newly cancelled has come off its pantry's count of what was returned.
spec fn uncounts_each_item(after: State, before: State, id: Str) -> Bool {
  every key: ItemKey {
    if stands(before, id, key)
        and not stands(after, id, key)
        and before.returns.row(key) is some(item) {
      returned(after, key.0, item.batch) + item.quantity <= returned(before, key.0, item.batch)
    }
  }
}

// ## One item

spec fn adds_to_returned(after: State, before: State, pantry: Str, batch: Str, count: Int) -> Bool {
  every who: Text, stock: Text {
    returned(after, who, stock)
      == returned(before, who, stock) + if who == pantry and stock == batch { count } else { 0 }
  }
}

spec fn adds_to_shipped(after: State, before: State, batch: Str, count: Int) -> Bool {
  (every receipt: Text {
    after.units_of(receipt)
      == before.units_of(receipt) + ledger.units_in_one(before, batch, receipt) * count
  })
    and every stock: Text {
      on_hand(after, stock) == on_hand(before, stock)
        and packages(after, stock)
          == packages(before, stock) + if stock == batch { count } else { 0 }
    }
}

// Only the item at this key differs, and it adds `count` to each sum over the returns that it's in.
spec fn adds_to_sums(
  after: Returns,
  before: Returns,
  key: ItemKey,
  batch: Str,
  count: Int,
) -> Bool {
  after.differs_only_at(before, key)
    and (every stock: Text {
      added = if stock == batch { count } else { 0 }
      returns_change(after, before, stock) == added
        and to_undo(after, key.1, stock) == to_undo(before, key.1, stock) + added
    })
    and every pantry: Text, stock: Text {
      added = if pantry == key.0 and stock == batch { count } else { 0 }
      packages_back(after, pantry, stock) == packages_back(before, pantry, stock) + added
        and to_undo_at(after, key.1, pantry, stock)
          == to_undo_at(before, key.1, pantry, stock) + added
    }
}

// ## Lemmas

proof fn same_units_among(after: State, before: State, portions: [Portion]) {
  require has_same_batches(after, before)
  claim every receipt: Text {
    units_among(after, portions, receipt) == units_among(before, portions, receipt)
  }
}

proof fn nothing_left_to_undo(state: State, id: Str) {
  require every key: ItemKey { not stands(state, id, key) }
  claim every stock: Text { to_undo(state.returns, id, stock) == 0 }
  claim every pantry: Text, stock: Text { to_undo_at(state.returns, id, pantry, stock) == 0 }
}
