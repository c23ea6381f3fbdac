// The moves that stock can make, apart from those in returns.stet. Each claims that it neither
// loses nor invents a unit. One that fails may have edited the State, and relies on the store to
// undo that. The id of a new row comes from `tx.new_id()`, and never from a client.
import error
import ./pantry_stock { none_is_negative, packages_in }
import ./quarantine
import ./state { Batch, Delivery, Discard, Portion, Quantity, Receipt, Repacking, State }

pub const max_receipts_in_a_box = 200

// A receipt's loose units are a batch, under the receipt's own id.
// allow(slow-guard): the require is one search of a tree, and not a walk through the table
pub fn receive(edit state: State, id: Str, take receipt: Receipt) {
  require not state.batches.has(id)
  claim if (old state).is_balanced() { state.is_balanced() }
  claim identical(state.receipts.row(id), some(old receipt))
  claim state.batches.row(id)?.on_hand == (old receipt).quantity

  contents = one_unit_of(id)
  state.batches.insert(id, Batch { name: receipt.name, contents, on_hand: receipt.quantity })
  state.receipts.insert(id, receipt)
}

// The boxes are a new batch, under the repacking's id. Boxes that go into them are recorded by
// their receipts, so a recall finds its units in one step however often they've been repacked.
// allow(slow-guard): the require is one search of a tree, and not a walk through the table
pub fn repack(edit state: State, id: Str, take repacking: Repacking) {
  require not state.batches.has(id)
  claim if succeeds and (old state).is_balanced() { state.is_balanced() }

  // A box's record has all that was in the stock that went into it, or a recall would miss it.
  claim if succeeds {
    state.batches.row(id) is some(boxes)
      and boxes.on_hand == (old repacking).quantity
      and every receipt: Text {
        (boxes.contents.get(receipt) else 0)
          == units_among(old state, (old repacking).each_box, receipt)
      }
  }

  // A repacking that's in stock and isn't recalled can be refused only as too mixed.
  claim if can_pack(old state, old repacking) {
    succeeds or fails error.Error { code: "too_mixed", .. }
  }

  // A sweep can't list a repacking that wasn't recorded.
  claim if succeeds { identical(state.repackings.row(id), some(old repacking)) }

  refuse_quarantined(state, repacking.each_box)
  var contents = Map<Text, Size>()
  for done, portion in repacking.each_box {
    invariant every receipt: Text {
      (contents.get(receipt) else 0) == units_among(old state, repacking.each_box[..done], receipt)
    }

    invariant every receipt: Text {
      state.units_of(receipt) + (contents.get(receipt) else 0) * repacking.quantity
        == (old state).units_of(receipt)
    }

    invariant every each: Text {
      on_hand(state, each)
        == on_hand(old state, each)
          - asked_of(repacking.each_box[..done], each) * repacking.quantity
    }

    invariant not quarantine.has_recalled_units(state, contents)
    invariant has_same_batches(state, old state)

    prove asked_of(repacking.each_box[..done], portion.batch) + portion.quantity
      <= asked_of(repacking.each_box, portion.batch)
    needed = portion.quantity * repacking.quantity
    var source = in_stock(state, portion.batch, needed)
    add_contents(edit contents, source.contents, portion.quantity)
    source.on_hand -= needed
    state.batches.put(portion.batch, source)
  }

  if contents.size > max_receipts_in_a_box {
    fail error.conflict("a box can hold units of at most 200 receipts", code: "too_mixed")
  }

  state.batches.insert(id, Batch { name: repacking.name, contents, on_hand: repacking.quantity })
  state.repackings.insert(id, repacking)
}

spec fn can_pack(state: State, repacking: Repacking) -> Bool {
  every portion in repacking.each_box {
    not quarantine.is_quarantined(state, portion.batch)
      and asked_of(repacking.each_box, portion.batch) * repacking.quantity
        <= on_hand(state, portion.batch)
  }
}

pub spec fn units_among(state: State, portions: [Portion], receipt: Str) -> Int {
  portions.sum(portion => units_in_one(state, portion.batch, receipt) * portion.quantity)
}

pub spec fn units_in_one(state: State, id: Str, receipt: Str) -> Int {
  batch = state.batches.row(id) else return 0
  batch.contents.get(receipt) else 0
}

pub spec fn on_hand(state: State, id: Str) -> Int { state.batches.row(id)?.on_hand else 0 }

// A list may name a batch more than once.
pub spec fn asked_of(portions: [Portion], id: Str) -> Int {
  portions.sum(portion => if portion.batch == id { portion.quantity } else { 0 })
}

// Only their counts may differ.
pub spec fn has_same_batches(after: State, before: State) -> Bool {
  every id: Text {
    identical(after.batches.row(id)?.contents, before.batches.row(id)?.contents)
      and identical(after.batches.row(id)?.name, before.batches.row(id)?.name)
  }
}

fn add_contents(edit box: Map<Text, Size>, package: Map<Text, Size>, count: Quantity) {
  claim every receipt: Text {
    box.has(receipt) == ((old box).has(receipt) or package.has(receipt))
  }

  claim every receipt: Text {
    (box.get(receipt) else 0)
      == ((old box).get(receipt) else 0) + (package.get(receipt) else 0) * count
  }

  for receipt, units in package { box[receipt] = (box.get(receipt) else 0) + units * count }
}

// Empties boxes all the way, so that their units are loose under their receipts again.
pub fn unpack(edit state: State, id: Str, quantity: Quantity) {
  claim if succeeds and (old state).is_balanced() { state.is_balanced() }

  // Quarantined boxes can be unpacked too.
  claim succeeds
    == ((old state).repackings.row(id) is not none and quantity <= on_hand(old state, id))

  // Just these boxes are emptied, and all that was in them is loose again.
  claim if succeeds {
    every each: Text {
      on_hand(state, each)
        == on_hand(old state, each)
          + units_in_one(old state, id, each) * quantity
          - if each == id { quantity } else { 0 }
    }
  }

  var boxes = in_stock(state, id, quantity)
  if not state.repackings.has(id) {
    fail about(id, error.conflict("only repacked boxes can be unpacked", code: "not_a_box"))
  }

  boxes.on_hand -= quantity
  boxes.unpacked += quantity
  state.batches.put(id, boxes)
  for receipt, units in boxes.contents {
    invariant every each: Text {
      state.units_of(each)
          + (if _rest.has(each) { (boxes.contents.get(each) else 0) * quantity } else { 0 })
        == (old state).units_of(each)
    }

    invariant every each: Text {
      on_hand(state, each)
        == on_hand(old state, each)
          + (if _rest.has(each) { 0 } else { (boxes.contents.get(each) else 0) * quantity })
          - if each == id { quantity } else { 0 }
    }

    put_back(edit state, receipt, units * quantity)
  }
}

fn put_back(edit state: State, receipt: Str, units: Size) {
  claim every each: Text {
    state.units_of(each) == (old state).units_of(each) + if each == receipt { units } else { 0 }
  }

  claim every each: Text {
    on_hand(state, each) == on_hand(old state, each) + if each == receipt { units } else { 0 }
  }

  var loose = state.batch(receipt)
  if loose.contents != one_unit_of(receipt) { panic("a receipt's batch holds its loose units") }
  loose.on_hand += units
  state.batches.put(receipt, loose)
}

fn one_unit_of(receipt: Str) -> Map<Text, Size> {
  var contents = Map<Text, Size>()
  contents[receipt] = 1
  contents
}

pub fn ship(edit state: State, id: Str, pantry: Str, items: [Portion], at: Moment) {
  claim if succeeds and (old state).is_balanced() { state.is_balanced() }

  claim if succeeds and none_is_negative(old state) { none_is_negative(state) }

  // A shipment that's in stock and isn't recalled is never refused.
  claim succeeds
    == ((old state).pantries.row(pantry) is not none and every item in items {
      not quarantine.is_quarantined(old state, item.batch)
        and asked_of(items, item.batch) <= on_hand(old state, item.batch)
    })

  // Each item is recorded in full, where this pantry's pull list will find it.
  claim if succeeds {
    every position, item in items {
      state.deliveries.row((pantry, id, position))
        == Delivery { batch: item.batch, quantity: item.quantity, at }
    }
  }

  // Nothing else leaves with it.
  claim if succeeds {
    every each: Text {
      on_hand(state, each) == on_hand(old state, each) - asked_of(items, each)
    }
  }

  check_pantry(state, pantry)
  refuse_quarantined(state, items)
  for position, item in items {
    invariant every receipt: Text { state.units_of(receipt) == (old state).units_of(receipt) }
    invariant has_same_batches(state, old state)
    invariant every each: Text {
      on_hand(state, each) == on_hand(old state, each) - asked_of(items[..position], each)
    }

    invariant every who: Text, stock: Text {
      packages_in(state.deliveries, who, stock) >= packages_in((old state).deliveries, who, stock)
    }

    invariant every earlier, each in items[..position] {
      state.deliveries.row((pantry, id, earlier))
        == Delivery { batch: each.batch, quantity: each.quantity, at }
    }

    prove asked_of(items[..position], item.batch) + item.quantity <= asked_of(items, item.batch)
    var batch = in_stock(state, item.batch, item.quantity)
    batch.on_hand -= item.quantity
    batch.shipped += item.quantity
    state.batches.put(item.batch, batch)
    delivery = Delivery { batch: item.batch, quantity: item.quantity, at }
    state.deliveries.insert((pantry, id, position), delivery)
  }
}

pub fn discard(edit state: State, id: Str, take discarded: Discard) {
  claim if succeeds and (old state).is_balanced() { state.is_balanced() }

  // Quarantined stock can be discarded too.
  claim succeeds == ((old discarded).quantity <= on_hand(old state, (old discarded).batch))
  claim if succeeds { state.discards.row(id) == old discarded }

  var batch = in_stock(state, discarded.batch, discarded.quantity)
  batch.on_hand -= discarded.quantity
  batch.discarded += discarded.quantity
  state.batches.put(discarded.batch, batch)
  state.discards.insert(id, discarded)
}

pub fn check_pantry(state: State, id: Str) {
  if not state.pantries.has(id) { fail error.not_found("there's no such pantry") }
}

pub fn known_stock(state: State, id: Str) -> Batch {
  state.batches.get(id) else fail about(id, error.not_found("there's no such stock"))
}

// Returns a batch that has at least `quantity` on hand.
pub fn in_stock(state: State, id: Str, quantity: Int) -> Batch {
  batch = known_stock(state, id)
  if batch.on_hand < quantity {
    fail about(id, error.conflict("there isn't that much on hand", code: "not_enough"))
  }

  batch
}

fn refuse_quarantined(state: State, portions: [Portion]) {
  claim fails == any portion in portions { quarantine.is_quarantined(state, portion.batch) }

  quarantined = quarantine.quarantined_among(state, portions.map(portion => portion.batch))
  for portion in portions {
    if quarantined.has(portion.batch) {
      refusal = error.conflict("a recall has quarantined this stock", code: "quarantined")
      fail about(portion.batch, refusal)
    }
  }
}

// Tells the client which of a request's batches was refused.
fn about(id: Str, take refusal: error.Error) -> error.Error {
  error.with_field(refusal, "stock.{id}")
}
