// Which accepted recalls name each product. Drafts and withdrawn recalls pile up for good, so
// whatever asks about quarantine starts here, and never meets them. The table isn't saved: it's
// filled at each start, and State.rules proves that every change keeps it up to date.
import ./recall_lines { is_named, products_of }
import ./state { LineKey, State }

pub spec fn is_accepted(state: State, recall: Str) -> Bool {
  state.recalls.row(recall)?.status == :accepted
}

pub spec fn has(state: State, product: Str, recall: Str) -> Bool {
  state.in_force.row((product, recall)) is not none
}

pub spec fn has_line(state: State, key: LineKey) -> Bool {
  (recall, _) = key
  state.lines.row(key) is some(line) and has(state, line.product.key, recall)
}

spec fn should_have(state: State, product: Str, recall: Str) -> Bool {
  is_accepted(state, recall) and is_named(state, product, recall)
}

pub spec fn is_up_to_date(state: State) -> Bool {
  every code: Text, id: Text { has(state, code, id) == should_have(state, code, id) }
}

pub fn add(edit state: State, recall: Str) {
  claim every code: Text, id: Text {
    has(state, code, id)
      == (has(old state, code, id) or (id == recall and is_named(state, code, recall)))
  }

  products = products_of(state, recall)
  for done, product in products {
    invariant every code: Text, id: Text {
      has(state, code, id)
        == (has(old state, code, id) or (id == recall and products[..done].has(code)))
    }

    state.in_force.put((product, recall), ())
  }
}

pub fn remove(edit state: State, recall: Str) {
  claim every code: Text, id: Text {
    has(state, code, id)
      == (has(old state, code, id) and not (id == recall and is_named(state, code, recall)))
  }

  products = products_of(state, recall)
  for done, product in products {
    invariant every code: Text, id: Text {
      has(state, code, id)
        == (has(old state, code, id) and not (id == recall and products[..done].has(code)))
    }

    state.in_force.remove((product, recall))
  }
}

// The table is up to date once a start has called this for each recall.
pub fn restore(edit state: State, recall: Str) {
  claim every code: Text, id: Text {
    has(state, code, id)
      == (has(old state, code, id) or (id == recall and should_have(state, code, id)))
  }

  if state.recalls.get(recall)?.status == :accepted { add(edit state, recall) }
}
