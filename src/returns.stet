// Food that comes back from a pantry, and the cancelling or correcting of that. As in ledger.stet,
// a move that fails may have edited the State, and relies on the store to undo that.
part proofs/returns

import error
import ./ledger {
  asked_of, check_pantry, has_same_batches, in_stock, known_stock, on_hand, units_among,
}
import ./pantry_stock {
  changes_only_answers_of, has_same_reports, keeps_answers_right, none_is_negative, outstanding,
  packages_back, returned,
}
import ./state {
  Batch, counts_what_came_back, ItemKey, Portion, ReturnItem, Returns, returns_change, State,
}

// ## Recording one

// Any stock may come back, but only in whole packages, of which nothing has been reported. If it's
// recalled, it's quarantined as soon as it's on hand.
pub fn take_back(edit state: State, id: Str, pantry: Str, items: [Portion], at: Moment) {
  claim if succeeds { keeps_the_books(state, old state) }
  claim changes_only_counts(state, old state) and changes_only_answers_of(state, old state, pantry)

  // A return of known stock is refused only if some food in it has too little outstanding.
  claim succeeds
    == ((old state).pantries.row(pantry) is not none and every item in items {
      (old state).batches.row(item.batch) is not none and every receipt: Text {
        asked_of(items, item.batch) <= outstanding(old state, pantry, item.batch, receipt)
      }
    })

  // Each item is recorded in full, and nothing else comes back with it.
  claim if succeeds { are_recorded(state, id, pantry, items, at) }
  claim only_adds_to(state, old state, id)
  claim if succeeds { are_put_on_hand(state, old state, items) }

  check_pantry(state, pantry)
  sent = pantry_stock.sent_among(state, pantry, Set.of(items.map(item => item.batch)))
  for position, item in items {
    invariant has_same_units(state, old state) and keeps_totals(state, old state)
    invariant changes_only_counts(state, old state)
    invariant are_put_on_hand(state, old state, items[..position])
    invariant has_taken_back(state, old state, id, pantry, items[..position], at)

    prove asked_of(items[..position], item.batch) + item.quantity <= asked_of(items, item.batch)
    batch = known_stock(state, item.batch)
    count_as_returned(edit state, pantry, item, sent.get(item.batch) else 0)
    put_on_shelves(edit state, item, batch)
    returned_item = ReturnItem { batch: item.batch, quantity: item.quantity, at }
    insert_item(edit state.returns, (pantry, id, position), returned_item)
  }
}

fn count_as_returned(edit state: State, pantry: Str, item: Portion, sent: Int) {
  proved require sent == pantry_stock.sent(state, pantry, item.batch)
  claim succeeds == every receipt: Text {
    item.quantity <= outstanding(old state, pantry, item.batch, receipt)
  }

  claim if succeeds {
    adds_to_returned(state, old state, pantry, item.batch, item.quantity)
  }

  claim has_same_reports(state, old state) and changes_only_answers_of(state, old state, pantry)

  var answers = pantry_stock.answers_for(state, pantry, item.batch)
  if item.quantity > answers.whole_packages(sent) { fail pantry_stock.too_many(item.batch) }
  answers.returned += item.quantity
  state.answers.put((pantry, item.batch), answers)
}

fn put_on_shelves(edit state: State, item: Portion, take batch: Batch) {
  proved require identical(state.batches.row(item.batch), some(batch))
  claim has_same_units(state, old state) and has_same_batches(state, old state)

  batch.shipped -= item.quantity
  batch.on_hand += item.quantity
  batch.returned += item.quantity
  state.batches.put(item.batch, batch)
}

fn insert_item(edit items: Returns, key: ItemKey, item: ReturnItem) {
  claim (old items).row(key) is none and items.row(key) == item
  claim adds_to_sums(items, old items, key, item.batch, item.counted())

  items.insert(key, item)
}

// ## Cancelling or correcting one

// Puts a return's packages back at their pantry. That's no new shipment, so they may be
// quarantined. But they have to be on hand, or they'd be counted in two places. Cancelling again
// changes nothing.
pub fn cancel_return(edit state: State, id: Str) {
  claim if succeeds { keeps_the_books(state, old state) }

  // A return that exists is refused only if too little is on hand, whatever is recalled.
  claim succeeds
    == (is_a_return(old state, id) and every stock: Text {
      to_undo((old state).returns, id, stock) <= on_hand(old state, stock)
    })

  // All of its items are cancelled, and no others, and just their packages leave the shelves.
  claim if succeeds {
    every key: ItemKey { is_cancelled_if(key.1 == id, state, old state, key) }
  }

  claim if succeeds {
    every stock: Text {
      on_hand(state, stock) == on_hand(old state, stock) - to_undo((old state).returns, id, stock)
    }
  }

  // The harm: no return is undone twice, and the pantry has to answer for what's undone.
  claim if every key: ItemKey { not stands(old state, id, key) } { identical(state, old state) }
  claim if succeeds and none_is_negative(old state) {
    every key: ItemKey, receipt: Text {
      if stands(old state, id, key) and (old state).returns.row(key) is some(item) {
        outstanding(state, key.0, item.batch, receipt) >= item.quantity
      }
    }
  }

  // It changes no shipment or report, and nothing of another pantry's.
  claim identical(state, State {
    ..old state,
    batches: state.batches,
    returns: state.returns,
    answers: state.answers,
  })

  claim changes_only_counts(state, old state) and changes_only_answers_under(state, old state, id)

  undone = reopen(edit state, id)
  proof same_units_among(state, old state, undone)
  take_off_shelves(edit state, undone)
}

// Cancels the return `wrong` and records another, in one step. Only the difference between them has
// to be on hand, so the first one's packages leave the shelves last.
pub fn correct_return(
  edit state: State,
  wrong: Str,
  id: Str,
  pantry: Str,
  items: [Portion],
  at: Moment,
) {
  claim if succeeds { keeps_the_books(state, old state) }
  claim changes_only_counts(state, old state)

  // It's refused only if the return doesn't stand, or a count would end below nothing.
  claim succeeds
    == ((any key: ItemKey { stands(old state, wrong, key) })
      and (old state).pantries.row(pantry) is not none
      and fits_in_place_of(old state, wrong, pantry, items)
      and every stock: Text {
        to_undo((old state).returns, wrong, stock)
          <= on_hand(old state, stock) + asked_of(items, stock)
      })

  // That return is cancelled and no other, and the new one is recorded in full.
  claim if succeeds {
    every key: ItemKey {
      is_free_for(old state, id, key) or is_cancelled_if(key.1 == wrong, state, old state, key)
    }
  }

  claim if succeeds { are_recorded(state, id, pantry, items, at) }
  claim if succeeds {
    every stock: Text {
      on_hand(state, stock)
        == on_hand(old state, stock)
          - to_undo((old state).returns, wrong, stock)
          + asked_of(items, stock)
    }
  }

  check_pantry(state, pantry)
  for item in items { _ = known_stock(state, item.batch) }
  undone = reopen(edit state, wrong)
  if undone.is_empty() {
    fail error.conflict("that return has been cancelled", code: "cancelled")
  }

  take_back(edit state, id, pantry, items, at)
  proof same_units_among(state, old state, undone)
  take_off_shelves(edit state, undone)
}

// The first half of undoing a return: its items are cancelled, and count as shipped again. Returns
// those that stood. They're counted twice until the caller takes them off the shelves.
fn reopen(edit state: State, id: Str) -> List<Portion> {
  claim succeeds == is_a_return(old state, id)
  claim touches_only(state, old state, id)
  claim if succeeds { has_reopened(state, old state, id, result) }

  keys = state.returns.all_with_key(it => it.id, id).keys()
  prove every key: ItemKey {
    keys.has(key) == (key.1 == id and state.returns.row(key) is not none)
  }

  if keys.is_empty() { fail error.not_found("there's no such return") }
  var undone = List<Portion>()
  for done, key in keys {
    invariant touches_only(state, old state, id)
    invariant has_reopened_some(state, old state, id, keys[..done], undone)

    item = state.returns.get(key) else panic("the index has only rows that exist")
    if item.cancelled { continue }
    count_as_shipped_again(edit state, key.0, item)
    mark_cancelled(edit state.returns, key, item)
    undone.push(Portion { batch: item.batch, quantity: item.quantity })
  }

  prove every key: ItemKey { not stands(state, id, key) }
  proof nothing_left_to_undo(state, id)
  undone
}

fn count_as_shipped_again(edit state: State, pantry: Str, item: ReturnItem) {
  claim changes_only_counts(state, old state) and changes_only_answers_of(state, old state, pantry)
  claim adds_to_returned(state, old state, pantry, item.batch, -item.quantity)
  claim adds_to_shipped(state, old state, item.batch, item.quantity)

  var batch = state.batch(item.batch)
  batch.shipped += item.quantity
  batch.returned -= item.quantity
  state.batches.put(item.batch, batch)

  var answers = pantry_stock.answers_for(state, pantry, item.batch)
  answers.returned -= item.quantity
  state.answers.put((pantry, item.batch), answers)
}

fn mark_cancelled(edit items: Returns, key: ItemKey, item: ReturnItem) {
  proved require items.row(key) == item and not item.cancelled
  claim adds_to_sums(items, old items, key, item.batch, -item.quantity)

  items.put(key, ReturnItem { ..item, cancelled: true })
}

// The second half of undoing a return.
fn take_off_shelves(edit state: State, portions: [Portion]) {
  claim succeeds == every stock: Text { asked_of(portions, stock) <= on_hand(old state, stock) }
  claim if succeeds {
    has_moved(state, old state, portions, to_shelves: -1, to_pantries: 0)
  }

  claim if portions.is_empty() { identical(state, old state) }
  claim has_same_batches(state, old state)

  for done, portion in portions {
    invariant has_moved(state, old state, portions[..done], to_shelves: -1, to_pantries: 0)
    invariant has_same_batches(state, old state)

    prove asked_of(portions[..done], portion.batch) + portion.quantity
      <= asked_of(portions, portion.batch)
    var batch = in_stock(state, portion.batch, portion.quantity)
    batch.on_hand -= portion.quantity
    state.batches.put(portion.batch, batch)
  }
}

// ## The terms of the claims

// What State.rules asks of a change to the returns.
spec fn keeps_the_books(after: State, before: State) -> Bool {
  (if before.is_balanced() { after.is_balanced() })
    and has_same_units(after, before)
    and keeps_totals(after, before)
    and keeps_answers_right(after, before)
}

// Packages may have moved, but no batch has more or fewer.
spec fn has_same_units(after: State, before: State) -> Bool {
  (every receipt: Text { after.units_of(receipt) == before.units_of(receipt) })
    and every id: Text { packages(after, id) == packages(before, id) }
}

// What State.rules asks of each batch's totals, if no shipment or discard is added.
spec fn keeps_totals(after: State, before: State) -> Bool {
  after.batches.has_same_origin(before.batches)
    and counts_what_came_back(before, after)
    and every id: Text {
      (was, now) = (before.batches.row(id), after.batches.row(id))
      (now?.shipped else 0) + (now?.returned else 0)
          == (was?.shipped else 0) + (was?.returned else 0)
        and now?.discarded == was?.discarded
    }
}

// No stock has another name or contents, and what was reported is the same.
spec fn changes_only_counts(after: State, before: State) -> Bool {
  has_same_batches(after, before) and has_same_reports(after, before)
}

spec fn are_recorded(state: State, id: Str, pantry: Str, items: [Portion], at: Moment) -> Bool {
  every position, item in items {
    state.returns.row((pantry, id, position))
      == ReturnItem { batch: item.batch, quantity: item.quantity, at }
  }
}

spec fn are_put_on_hand(after: State, before: State, items: [Portion]) -> Bool {
  every stock: Text {
    on_hand(after, stock) == on_hand(before, stock) + asked_of(items, stock)
  }
}

// No item of any return has changed, and only this one has new ones.
spec fn only_adds_to(after: State, before: State, id: Str) -> Bool {
  every key: ItemKey {
    is_free_for(before, id, key) or identical(after.returns.row(key), before.returns.row(key))
  }
}

spec fn packages(state: State, id: Str) -> Int {
  batch = state.batches.row(id) else return 0
  batch.on_hand + batch.shipped + batch.discarded
}

// Whether a new return with this id may put an item there.
spec fn is_free_for(state: State, id: Str, key: ItemKey) -> Bool {
  key.1 == id and state.returns.row(key) is none
}

spec fn is_a_return(state: State, id: Str) -> Bool {
  any key: ItemKey { key.1 == id and state.returns.row(key) is not none }
}

// Whether this is an item of that return, and isn't cancelled.
spec fn stands(state: State, id: Str, key: ItemKey) -> Bool {
  key.1 == id and state.returns.row(key)?.cancelled == false
}

// A return may name a batch more than once.
spec fn to_undo(items: Returns, id: Str, stock: Str) -> Int {
  items.entries().sum(row => {
    if row.0.1 == id and row.1.batch == stock and not row.1.cancelled { row.1.quantity } else { 0 }
  })
}

spec fn to_undo_at(items: Returns, id: Str, pantry: Str, stock: Str) -> Int {
  items.entries().sum(row => {
    if row.0.0 == pantry and row.0.1 == id and row.1.batch == stock { row.1.counted() } else { 0 }
  })
}

// Whether these items are no more than would be outstanding without that return.
spec fn fits_in_place_of(state: State, wrong: Str, pantry: Str, items: [Portion]) -> Bool {
  every item in items {
    state.batches.row(item.batch) is not none and every receipt: Text {
      asked_of(items, item.batch)
        <= outstanding(state, pantry, item.batch, receipt)
          + to_undo_at(state.returns, wrong, pantry, item.batch)
    }
  }
}

spec fn is_cancelled_if(is_chosen: Bool, after: State, before: State, key: ItemKey) -> Bool {
  was = before.returns.row(key) else return after.returns.row(key) is none
  after.returns.row(key) == ReturnItem { ..was, cancelled: was.cancelled or is_chosen }
}

spec fn changes_only_answers_under(after: State, before: State, id: Str) -> Bool {
  every pantry: Text, stock: Text {
    identical(after.answers.row((pantry, stock)), before.answers.row((pantry, stock)))
      or any key: ItemKey { key.0 == pantry and stands(before, id, key) }
  }
}
