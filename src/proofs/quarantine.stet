// Lemmas for quarantine.stet, which show that what it looks up is all that's in force on a label.
part of quarantine

proof fn no_other_line_matters(
  keys: [ProductAndRecall],
  lines: Lines,
  state: State,
  recall: Str,
  label: Label,
) {
  require are_lines_of(keys, lines, state)
  require every key: ProductAndRecall {
    keys.has(key) == (in_force.has(state, key) and are_alike(key.0, label.product.key))
  }

  claim worst_of(lines, recall, label) == label_verdict_in_force(state, recall, label)

  prove every at, key in keys {
    in_force.has(state, key)
      and lines[at].1.verdict_on(label) == tracing.product_verdict(state, key.1, key.0, label)
  }

  prove every verdict: Verdict {
    if verdict is not :clear and some_set_finds(lines, recall, label, verdict) {
      is_found_in_force(state, recall, label, verdict)
    }
  }

  prove every key: LineKey {
    if key.0 == recall
        and in_force.has_line(state, key)
        and state.lines.row(key) is some(line)
        and line.judge(label) is not :clear {
      keys.has((line.product.key, recall))
        and Int(line.judge(label))
          <= Int(tracing.product_verdict(state, recall, line.product.key, label))
    }
  }

  prove every key in keys {
    if key.1 == recall {
      Int(tracing.product_verdict(state, recall, key.0, label))
        <= Int(worst_of(lines, recall, label))
    }
  }
}

proof fn some_recall_holds_it(verdicts: Map<Text, Verdict>, state: State, id: Str) {
  require are_verdicts_in_force(verdicts, state, id)
  claim verdicts.is_empty() == not is_receipt_recalled(state, id)

  prove every key: LineKey {
    if state.receipts.row(id) is some(receipt)
        and in_force.has_line(state, key)
        and line_covers(state, key, receipt.label) {
      verdict_in_force(state, key.0, id) is not :clear and verdicts.has(key.0)
    }
  }
}
