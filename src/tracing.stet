// Finds the receipts and the stock that a recall covers.
part proofs/tracing

import ./codes { shortened }
import ./line_set { LineSet }
import ./matching { are_alike, Label, Line, Verdict, worse }
import ./state { Batch, LineKey, State }

spec fn some_line_finds(state: State, recall: Str, label: Label, verdict: Verdict) -> Bool {
  any key: LineKey {
    key.0 == recall and state.lines.row(key) is some(line) and line.judge(label) == verdict
  }
}

// The worst verdict that any line of this recall gives the receipt's label.
pub spec fn receipt_verdict(state: State, recall: Str, id: Str) -> Verdict {
  receipt = state.receipts.row(id) else return :clear
  label_verdict(state, recall, receipt.label)
}

pub spec fn label_verdict(state: State, recall: Str, label: Label) -> Verdict {
  if some_line_finds(state, recall, label, :affected) { return :affected }
  if some_line_finds(state, recall, label, :possibly_affected) { return :possibly_affected }
  :clear
}

// A box has the worst verdict of anything in it.
pub spec fn stock_verdict(state: State, recall: Str, id: Str) -> Verdict {
  batch = state.batches.row(id) else return :clear
  if holds_some(state, recall, batch, :affected) { return :affected }
  if holds_some(state, recall, batch, :possibly_affected) { return :possibly_affected }
  :clear
}

spec fn holds_some(state: State, recall: Str, batch: Batch, verdict: Verdict) -> Bool {
  any id, _ in batch.contents { receipt_verdict(state, recall, id) == verdict }
}

// Whether a map that leaves out whatever is clear has this verdict for `id`.
pub spec fn records(verdicts: Map<Text, Verdict>, id: Str, verdict: Verdict) -> Bool {
  if verdict is :clear { not verdicts.has(id) } else { verdicts.get(id) == verdict }
}

// Returns the verdict on each receipt that the recall doesn't clear.
pub fn match_receipts(state: State, recall: Str) -> Map<Text, Verdict> {
  claim every id: Text { records(result, id, receipt_verdict(state, recall, id)) }

  lines = RecallLines(state, recall)
  var verdicts = Map<Text, Verdict>()
  for row in state.receipts.all() {
    invariant every id: Text {
      if _rest.rows_left().has(id) {
        not verdicts.has(id)
      } else {
        records(verdicts, id, receipt_verdict(state, recall, id))
      }
    }

    label = row.read(receipt => receipt.label)
    verdict = lines.judge(label)
    proof the_worst_product_decides(lines, state, recall, label, verdict)
    if verdict is not :clear { verdicts[row.key()] = verdict }
  }

  verdicts
}

// Returns the verdict on each batch that isn't clear, given those on the receipts.
pub fn judge_batches(
  state: State,
  recall: Str,
  receipts: Map<Text, Verdict>,
) -> Map<Text, Verdict> {
  proved require every id: Text { records(receipts, id, receipt_verdict(state, recall, id)) }
  claim every id: Text { records(result, id, stock_verdict(state, recall, id)) }

  var verdicts = Map<Text, Verdict>()
  for row in state.batches.all() {
    invariant every id: Text {
      if _rest.rows_left().has(id) {
        not verdicts.has(id)
      } else {
        records(verdicts, id, stock_verdict(state, recall, id))
      }
    }

    verdict = row.read(batch => worst_inside(batch, receipts))
    if verdict is not :clear { verdicts[row.key()] = verdict }
  }

  verdicts
}

fn worst_inside(batch: Batch, receipts: Map<Text, Verdict>) -> Verdict {
  claim (result is :clear)
    == every id, _ in batch.contents { (receipts.get(id) else :clear) is :clear }
  claim (result is :affected) == any id, _ in batch.contents { receipts.get(id) == :affected }

  var verdict = Verdict.clear
  for id, _ in batch.contents { verdict = worse(verdict, receipts.get(id) else :clear) }
  verdict
}

pub fn lines_of(state: State, recall: Str) -> List<Line> {
  claim every line in result {
    any key: LineKey {
      key.0 == recall and identical(state.lines.row(key), some(line))
    }
  }

  claim every key: LineKey {
    if key.0 == recall and state.lines.row(key) is some(line) {
      any each in result { identical(each, line) }
    }
  }

  state.lines.all().under(recall).values()
}

pub spec fn is_named(state: State, product: Str, recall: Str) -> Bool {
  any key: LineKey {
    key.0 == recall and state.lines.row(key)?.product.key == product
  }
}

pub fn products_of(state: State, recall: Str) -> List<Text> {
  claim every product: Text { result.has(product) == is_named(state, product, recall) }

  Set.of(lines_of(state, recall).map(line => line.product.key)).keys()
}

// Whether one of the recall's lines for this product gives the label this verdict.
pub spec fn finds(state: State, recall: Str, product: Str, label: Label, verdict: Verdict) -> Bool {
  any key: LineKey {
    key.0 == recall
      and state.lines.row(key) is some(line)
      and line.product.key == product
      and line.judge(label) == verdict
  }
}

pub spec fn product_verdict(state: State, recall: Str, product: Str, label: Label) -> Verdict {
  if finds(state, recall, product, label, :affected) { return :affected }
  if finds(state, recall, product, label, :possibly_affected) { return :possibly_affected }
  :clear
}

pub spec fn are_lines_for(lines: LineSet, state: State, recall: Str, product: Str) -> Bool {
  every label: Label {
    lines.verdict_on(label) == product_verdict(state, recall, product, label)
  }
}

pub fn lines_for(state: State, recall: Str, product: Str) -> LineSet {
  claim are_lines_for(result, state, recall, product)

  lines = state.lines.all_with_key(it => it.product_and_recall, (product, recall)).values()
  prove every line in lines { line.product.key == product }
  prove every label: Label, verdict: Verdict {
    (any line in lines { line.judge(label) == verdict })
      == finds(state, recall, product, label, verdict)
  }

  LineSet(product, lines)
}

// All of a recall's lines. `longer` has the products that add a digit to each code.
type RecallLines { by_product: Map<Text, LineSet>, longer: Map<Text, List<Text>> }

spec fn RecallLines.are_of(self, state: State, recall: Str) -> Bool {
  (every product: Text { @by_product.has(product) == is_named(state, product, recall) })
    and (every product, lines in @by_product { are_lines_for(lines, state, recall, product) })
    and are_filed(@longer, @by_product)
}

spec fn are_filed(longer: Map<Text, List<Text>>, by_product: Map<Text, LineSet>) -> Bool {
  every product: Text, short: Text {
    if by_product.has(product) and shortened(product) == short {
      longer.get(short) is some(products) and products.has(product)
    }
  }
}

fn RecallLines.new(state: State, recall: Str) -> RecallLines {
  claim result.are_of(state, recall)

  var by_product = Map<Text, LineSet>(), longer = Map<Text, List<Text>>()
  products = products_of(state, recall)
  for done, product in products {
    invariant every each: Text { by_product.has(each) == products[..done].has(each) }
    invariant are_filed(longer, by_product)

    by_product[product] = lines_for(state, recall, product)
    if shortened(product) is some(short) { longer.get_or_insert(short, []).push(product) }
  }

  RecallLines { by_product, longer }
}

// The worst verdict of any product's lines, though it asks only those that are alike.
fn RecallLines.judge(self, label: Label) -> Verdict {
  claim if are_filed(@longer, @by_product) { @is_worst(result, label) }

  code = label.product.key
  var verdict = @judge_as(code, label)
  if shortened(code) is some(short) { verdict = worse(verdict, @judge_as(short, label)) }
  products = @longer.get(code) else return verdict
  for product in products { verdict = worse(verdict, @judge_as(product, label)) }
  verdict
}

spec fn RecallLines.is_worst(self, verdict: Verdict, label: Label) -> Bool {
  (any product: Text { verdict == @verdict_as(product, label) }) and every product: Text {
    if are_alike(product, label.product.key) { Int(verdict) >= Int(@verdict_as(product, label)) }
  }
}

spec fn RecallLines.verdict_as(self, product: Str, label: Label) -> Verdict {
  lines = @by_product.get(product) else return :clear
  lines.verdict_on(label)
}

fn RecallLines.judge_as(self, product: Str, label: Label) -> Verdict {
  claim result == @verdict_as(product, label)

  lines = @by_product.get(product) else return :clear
  lines.judge(label)
}
