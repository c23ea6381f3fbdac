// A lemma for tracing.stet, which shows that a label needs only the lines of products that are
// alike.
part of tracing

proof fn the_worst_product_decides(
  lines: RecallLines,
  state: State,
  recall: Str,
  label: Label,
  verdict: Verdict,
) {
  require lines.are_of(state, recall) and lines.is_worst(verdict, label)
  claim verdict == label_verdict(state, recall, label)

  prove every product: Text {
    lines.verdict_as(product, label) == product_verdict(state, recall, product, label)
  }
}
