// Which accepted recalls name each product. Drafts and withdrawn recalls pile up for good, so
// whatever asks about quarantine starts here, and never meets them. The table isn't saved: it's
// filled at each start, and State.rules proves that every change keeps it up to date.
import ./codes
import ./matching { are_alike }
import ./state { LineKey, ProductAndRecall, State }
import ./tracing { is_named, products_of }

pub spec fn is_accepted(state: State, recall: Str) -> Bool {
  state.recalls.row(recall)?.status == :accepted
}

pub spec fn has(state: State, key: ProductAndRecall) -> Bool { state.in_force.row(key) is not none }

pub spec fn has_line(state: State, key: LineKey) -> Bool {
  state.lines.row(key) is some(line) and has(state, (line.product.key, key.0))
}

spec fn should_have(state: State, key: ProductAndRecall) -> Bool {
  is_accepted(state, key.1) and is_named(state, key.0, key.1)
}

pub spec fn is_up_to_date(state: State) -> Bool {
  every key: ProductAndRecall { has(state, key) == should_have(state, key) }
}

pub fn add(edit state: State, recall: Str) {
  claim every key: ProductAndRecall {
    has(state, key) == (has(old state, key) or (key.1 == recall and is_named(state, key.0, recall)))
  }

  products = products_of(state, recall)
  for done, product in products {
    invariant every key: ProductAndRecall {
      has(state, key) == (has(old state, key) or (key.1 == recall and products[..done].has(key.0)))
    }

    state.in_force.put((product, recall), ())
  }
}

pub fn remove(edit state: State, recall: Str) {
  claim every key: ProductAndRecall {
    has(state, key)
      == (has(old state, key) and not (key.1 == recall and is_named(state, key.0, recall)))
  }

  products = products_of(state, recall)
  for done, product in products {
    invariant every key: ProductAndRecall {
      has(state, key)
        == (has(old state, key) and not (key.1 == recall and products[..done].has(key.0)))
    }

    state.in_force.remove((product, recall))
  }
}

// The table is up to date once a start has called this for each recall.
pub fn restore(edit state: State, recall: Str) {
  claim every key: ProductAndRecall {
    has(state, key) == (has(old state, key) or (key.1 == recall and should_have(state, key)))
  }

  if state.recalls.get(recall)?.status == :accepted { add(edit state, recall) }
}

// What's in force on this product and on those that are near it, oldest recall first.
pub fn concerning(state: State, product: Str) -> List<ProductAndRecall> {
  claim every key: ProductAndRecall {
    result.has(key) == (has(state, key) and are_alike(key.0, product))
  }

  var keys = state.in_force.all().under(product).keys()
  keys += state.in_force.all_with_key(it => it.shortened, product).keys()
  if codes.shortened(product) is some(short) { keys += state.in_force.all().under(short).keys() }
  keys.sort_by(key => key.1[..])
  keys
}
