// Lemmas for recall_lines.stet, which show that a label needs only the lines of products that are
// alike.
part of recall_lines

// ## One recall

pub proof fn the_worst_product_decides(
  lines: RecallLines,
  state: State,
  recall: Str,
  label: Label,
  verdict: Verdict,
) {
  require lines.are_of(state, recall) and lines.is_worst(verdict, label)
  claim verdict == label_verdict(state, recall, label)

  prove every product: Text {
    lines.verdict_as(product, label) == product_verdict(state, recall, product, label)
  }
}

// ## Every accepted recall

spec fn are_read_from(kept: Map<ProductAndRecall, Frozen<LineSet>>, state: State) -> Bool {
  every (product, recall), set in kept { are_lines_for(set.value, state, recall, product) }
}

spec fn are_sets_of(keys: [ProductAndRecall], sets: Sets, state: State) -> Bool {
  sets.size == keys.size and every at, (product, recall) in keys {
    sets[at].0 == recall and are_lines_for(sets[at].1.value, state, recall, product)
  }
}

spec fn some_set_finds(
  sets: [(Text, Frozen<LineSet>)],
  recall: Str,
  label: Label,
  verdict: Verdict,
) -> Bool {
  any (id, set) in sets { id == recall and set.verdict_on(label) == verdict }
}

spec fn worst_of(sets: [(Text, Frozen<LineSet>)], recall: Str, label: Label) -> Verdict {
  if some_set_finds(sets, recall, label, :affected) { return :affected }
  if some_set_finds(sets, recall, label, :possibly_affected) { :possibly_affected } else { :clear }
}

// Whether these judge any label with this code as all of the lines in force do.
spec fn are_in_force(sets: Sets, state: State, code: Str) -> Bool {
  every recall: Text, label: Label {
    if label.product.key == code {
      worst_of(sets, recall, label) == label_verdict_in_force(state, recall, label)
    }
  }
}

proof fn no_other_line_matters(
  keys: [ProductAndRecall],
  sets: Sets,
  state: State,
  recall: Str,
  label: Label,
) {
  require are_sets_of(keys, sets, state)
  require every product: Text, id: Text {
    keys.has((product, id))
      == (in_force.has(state, product, id) and are_alike(product, label.product.key))
  }

  claim worst_of(sets, recall, label) == label_verdict_in_force(state, recall, label)

  prove every at, (product, id) in keys {
    in_force.has(state, product, id)
      and sets[at].1.verdict_on(label) == product_verdict(state, id, product, label)
  }

  // Whatever a set finds, a line in force finds too.
  prove every verdict: Verdict {
    if verdict is not :clear and some_set_finds(sets, recall, label, verdict) {
      is_found_in_force(state, recall, label, verdict)
    }
  }

  // The other way round, a line that covers the label is in one of the sets.
  prove every key: LineKey {
    if key.0 == recall
        and in_force.has_line(state, key)
        and state.lines.row(key) is some(line)
        and line.judge(label) is not :clear {
      keys.has((line.product.key, recall))
        and Int(line.judge(label)) <= Int(product_verdict(state, recall, line.product.key, label))
    }
  }

  // And no set's verdict is worse than their worst.
  prove every (product, id) in keys {
    if id == recall {
      Int(product_verdict(state, recall, product, label)) <= Int(worst_of(sets, recall, label))
    }
  }
}
