// Which accepted recalls name each product. Drafts and withdrawn recalls pile up for good, so
// whatever asks about quarantine starts here, and never meets them. The table isn't saved: it's
// filled at each start, and State.rules proves that every change keeps it up to date.
import ./state { LineKey, ProductAndRecall, State }
import ./tracing

pub spec fn is_accepted(state: State, recall: Str) -> Bool {
  state.recalls.row(recall)?.status == :accepted
}

pub spec fn has(state: State, key: ProductAndRecall) -> Bool { state.in_force.row(key) is not none }

pub spec fn has_line(state: State, key: LineKey) -> Bool {
  state.lines.row(key) is some(line) and has(state, (line.product.key, key.0))
}

spec fn is_named(state: State, product: Str, recall: Str) -> Bool {
  any key: LineKey {
    key.0 == recall and state.lines.row(key)?.product.key == product
  }
}

pub spec fn is_up_to_date(state: State) -> Bool {
  every key: ProductAndRecall {
    has(state, key) == (is_accepted(state, key.1) and is_named(state, key.0, key.1))
  }
}

pub fn add(edit state: State, recall: Str) {
  claim every key: ProductAndRecall {
    has(state, key) == (has(old state, key) or (key.1 == recall and is_named(state, key.0, recall)))
  }

  products = products_of(state, recall)
  for done, product in products {
    invariant every key: ProductAndRecall {
      has(state, key) == (has(old state, key) or (key.1 == recall and products[..done].has(key.0)))
    }

    state.in_force.put((product, recall), ())
  }
}

pub fn remove(edit state: State, recall: Str) {
  claim every key: ProductAndRecall {
    has(state, key)
      == (has(old state, key) and not (key.1 == recall and is_named(state, key.0, recall)))
  }

  products = products_of(state, recall)
  for done, product in products {
    invariant every key: ProductAndRecall {
      has(state, key)
        == (has(old state, key) and not (key.1 == recall and products[..done].has(key.0)))
    }

    state.in_force.remove((product, recall))
  }
}

fn products_of(state: State, recall: Str) -> List<Text> {
  claim every product: Text { result.has(product) == is_named(state, product, recall) }

  Set.of(tracing.lines_of(state, recall).map(line => line.product.key)).keys()
}

pub fn fill(edit state: State) {
  claim is_up_to_date(state)

  state.in_force.clear()
  ids = state.recalls.all().keys()
  for done, id in ids {
    invariant every key: ProductAndRecall {
      has(state, key)
        == (ids[..done].has(key.1) and is_accepted(state, key.1) and is_named(state, key.0, key.1))
    }

    if state.recalls.get(id)?.status == :accepted { add(edit state, id) }
  }
}

pub fn recalls_naming(state: State, product: Str) -> List<Text> {
  claim every recall: Text { result.has(recall) == has(state, (product, recall)) }

  state.in_force.all().under(product).keys().map(key => key.1)
}
