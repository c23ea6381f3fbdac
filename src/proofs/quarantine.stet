// A lemma for quarantine.stet, which shows that a receipt is recalled just if some recall holds it.
part of quarantine

proof fn some_recall_holds_it(verdicts: Map<Text, Verdict>, state: State, id: Str) {
  require are_verdicts_in_force(verdicts, state, id)
  claim verdicts.is_empty() == not is_receipt_recalled(state, id)

  prove every key: LineKey {
    if state.receipts.row(id) is some(receipt)
        and in_force.has_line(state, key)
        and line_covers(state, key, receipt.label) {
      verdict_in_force(state, key.0, id) is not :clear and verdicts.has(key.0)
    }
  }
}
