// Finds the receipts and the stock that a recall covers, and counts where their units are now.
part proofs/tracing

import ./codes { shortened }
import ./line_set { LineSet }
import ./matching { are_alike, Label, Line, Verdict, worse }
import ./state { Batch, LineKey, State }

// ## What a recall covers

spec fn some_line_finds(state: State, recall: Str, label: Label, verdict: Verdict) -> Bool {
  any key: LineKey {
    key.0 == recall and state.lines.row(key) is some(line) and line.judge(label) == verdict
  }
}

// The worst verdict that any line of this recall gives the receipt's label.
pub spec fn receipt_verdict(state: State, recall: Str, id: Str) -> Verdict {
  receipt = state.receipts.row(id) else return :clear
  label_verdict(state, recall, receipt.label)
}

pub spec fn label_verdict(state: State, recall: Str, label: Label) -> Verdict {
  if some_line_finds(state, recall, label, :affected) { return :affected }
  if some_line_finds(state, recall, label, :possibly_affected) { return :possibly_affected }
  :clear
}

// A box has the worst verdict of anything in it.
pub spec fn stock_verdict(state: State, recall: Str, id: Str) -> Verdict {
  batch = state.batches.row(id) else return :clear
  if holds_some(state, recall, batch, :affected) { return :affected }
  if holds_some(state, recall, batch, :possibly_affected) { return :possibly_affected }
  :clear
}

spec fn holds_some(state: State, recall: Str, batch: Batch, verdict: Verdict) -> Bool {
  any id, _ in batch.contents { receipt_verdict(state, recall, id) == verdict }
}

// Whether a map that leaves out whatever is clear has this verdict for `id`.
pub spec fn records(verdicts: Map<Text, Verdict>, id: Str, verdict: Verdict) -> Bool {
  if verdict is :clear { not verdicts.has(id) } else { verdicts.get(id) == verdict }
}

// Returns the verdict on each receipt that the recall doesn't clear.
pub fn match_receipts(state: State, recall: Str) -> Map<Text, Verdict> {
  claim every id: Text { records(result, id, receipt_verdict(state, recall, id)) }

  lines = RecallLines(state, recall)
  var verdicts = Map<Text, Verdict>()
  for row in state.receipts.all() {
    invariant every id: Text {
      if _rest.rows_left().has(id) {
        not verdicts.has(id)
      } else {
        records(verdicts, id, receipt_verdict(state, recall, id))
      }
    }

    label = row.read(receipt => receipt.label)
    verdict = lines.judge(label)
    proof the_worst_product_decides(lines, state, recall, label, verdict)
    if verdict is not :clear { verdicts[row.key()] = verdict }
  }

  verdicts
}

// Returns the verdict on each batch that isn't clear, given those on the receipts.
pub fn judge_batches(
  state: State,
  recall: Str,
  receipts: Map<Text, Verdict>,
) -> Map<Text, Verdict> {
  proved require every id: Text { records(receipts, id, receipt_verdict(state, recall, id)) }
  claim every id: Text { records(result, id, stock_verdict(state, recall, id)) }

  var verdicts = Map<Text, Verdict>()
  for row in state.batches.all() {
    invariant every id: Text {
      if _rest.rows_left().has(id) {
        not verdicts.has(id)
      } else {
        records(verdicts, id, stock_verdict(state, recall, id))
      }
    }

    verdict = row.read(batch => worst_inside(batch, receipts))
    if verdict is not :clear { verdicts[row.key()] = verdict }
  }

  verdicts
}

fn worst_inside(batch: Batch, receipts: Map<Text, Verdict>) -> Verdict {
  claim (result is :clear)
    == every id, _ in batch.contents { (receipts.get(id) else :clear) is :clear }
  claim (result is :affected) == any id, _ in batch.contents { receipts.get(id) == :affected }

  var verdict = Verdict.clear
  for id, _ in batch.contents { verdict = worse(verdict, receipts.get(id) else :clear) }
  verdict
}

pub fn lines_of(state: State, recall: Str) -> List<Line> {
  claim every line in result {
    any key: LineKey {
      key.0 == recall and identical(state.lines.row(key), some(line))
    }
  }

  claim every key: LineKey {
    if key.0 == recall and state.lines.row(key) is some(line) {
      any each in result { identical(each, line) }
    }
  }

  state.lines.all().under(recall).values()
}

pub spec fn is_named(state: State, product: Str, recall: Str) -> Bool {
  any key: LineKey {
    key.0 == recall and state.lines.row(key)?.product.key == product
  }
}

pub fn products_of(state: State, recall: Str) -> List<Text> {
  claim every product: Text { result.has(product) == is_named(state, product, recall) }

  Set.of(lines_of(state, recall).map(line => line.product.key)).keys()
}

// Whether one of the recall's lines for this product gives the label this verdict.
pub spec fn finds(state: State, recall: Str, product: Str, label: Label, verdict: Verdict) -> Bool {
  any key: LineKey {
    key.0 == recall
      and state.lines.row(key) is some(line)
      and line.product.key == product
      and line.judge(label) == verdict
  }
}

pub spec fn product_verdict(state: State, recall: Str, product: Str, label: Label) -> Verdict {
  if finds(state, recall, product, label, :affected) { return :affected }
  if finds(state, recall, product, label, :possibly_affected) { return :possibly_affected }
  :clear
}

pub spec fn are_lines_for(lines: LineSet, state: State, recall: Str, product: Str) -> Bool {
  every label: Label {
    lines.verdict_on(label) == product_verdict(state, recall, product, label)
  }
}

pub fn lines_for(state: State, recall: Str, product: Str) -> LineSet {
  claim are_lines_for(result, state, recall, product)

  lines = state.lines.all_with_key(it => it.product_and_recall, (product, recall)).values()
  prove every line in lines { line.product.key == product }
  prove every label: Label, verdict: Verdict {
    (any line in lines { line.judge(label) == verdict })
      == finds(state, recall, product, label, verdict)
  }

  LineSet(product, lines)
}

// All of a recall's lines. `longer` has the products that add a digit to each code.
type RecallLines { by_product: Map<Text, LineSet>, longer: Map<Text, List<Text>> }

spec fn RecallLines.are_of(self, state: State, recall: Str) -> Bool {
  (every product: Text { @by_product.has(product) == is_named(state, product, recall) })
    and (every product, lines in @by_product { are_lines_for(lines, state, recall, product) })
    and are_filed(@longer, @by_product)
}

spec fn are_filed(longer: Map<Text, List<Text>>, by_product: Map<Text, LineSet>) -> Bool {
  every product: Text, short: Text {
    if by_product.has(product) and shortened(product) == short {
      longer.get(short) is some(products) and products.has(product)
    }
  }
}

fn RecallLines.new(state: State, recall: Str) -> RecallLines {
  claim result.are_of(state, recall)

  var by_product = Map<Text, LineSet>(), longer = Map<Text, List<Text>>()
  products = products_of(state, recall)
  for done, product in products {
    invariant every each: Text { by_product.has(each) == products[..done].has(each) }
    invariant are_filed(longer, by_product)

    by_product[product] = lines_for(state, recall, product)
    if shortened(product) is some(short) { longer.get_or_insert(short, []).push(product) }
  }

  RecallLines { by_product, longer }
}

// The worst verdict of any product's lines, though it asks only those that are alike.
fn RecallLines.judge(self, label: Label) -> Verdict {
  claim if are_filed(@longer, @by_product) { @is_worst(result, label) }

  code = label.product.key
  var verdict = @judge_as(code, label)
  if shortened(code) is some(short) { verdict = worse(verdict, @judge_as(short, label)) }
  products = @longer.get(code) else return verdict
  for product in products { verdict = worse(verdict, @judge_as(product, label)) }
  verdict
}

spec fn RecallLines.is_worst(self, verdict: Verdict, label: Label) -> Bool {
  (any product: Text { verdict == @verdict_as(product, label) }) and every product: Text {
    if are_alike(product, label.product.key) { Int(verdict) >= Int(@verdict_as(product, label)) }
  }
}

spec fn RecallLines.verdict_as(self, product: Str, label: Label) -> Verdict {
  lines = @by_product.get(product) else return :clear
  lines.verdict_on(label)
}

fn RecallLines.judge_as(self, product: Str, label: Label) -> Verdict {
  claim result == @verdict_as(product, label)

  lines = @by_product.get(product) else return :clear
  lines.judge(label)
}

// ## Where their units are

// Where some units are, whether they're loose or in boxes.
pub data Tally { on_hand: Int = 0, shipped: Int = 0, discarded: Int = 0 }

pub type Whereabouts = on_hand | shipped | discarded

spec fn Tally.count(self, place: Whereabouts) -> Int {
  match place {
    :on_hand => @on_hand
    :shipped => @shipped
    :discarded => @discarded
  }
}

spec fn units_in_batch(batch: Batch, receipt: Str, place: Whereabouts) -> Int {
  packages = match place {
    :on_hand => batch.on_hand
    :shipped => batch.shipped
    :discarded => batch.discarded
  }

  (batch.contents.get(receipt) else 0) * packages
}

// How many of a receipt's units are in packages that are on hand, say, in all of the batches.
pub spec fn units_at(state: State, receipt: Str, place: Whereabouts) -> Int {
  state.batches.sum(batch => units_in_batch(batch, receipt, place))
}

// State.rules proves that the stored data is always balanced.
pub proof fn the_three_counts_add_up(state: State, id: Str) {
  require state.is_balanced()
  claim units_at(state, id, :on_hand)
      + units_at(state, id, :shipped)
      + units_at(state, id, :discarded)
    == (state.receipts.row(id)?.quantity else 0)

  prove every place: Whereabouts {
    units_at(state, id, place) == units_in(state.batches.contents(), id, place)
  }

  prove state.units_of(id)
    == state.batches.contents().entry_list().sum(entry => entry.value.units_of(id))
}

// Returns a tally for each receipt in `verdicts`.
pub fn count_units(state: State, verdicts: Map<Text, Verdict>) -> Map<Text, Tally> {
  claim every id: Text, place: Whereabouts {
    if verdicts.has(id) {
      (result.get(id) else Tally {}).count(place) == units_at(state, id, place)
    }
  }

  var tallies = Map<Text, Tally>()
  spec var left = state.batches.contents()
  for row in state.batches.all() {
    invariant every key: Text { identical(left.get(key), _rest.rows_left().get(key)) }
    invariant every id: Text, place: Whereabouts {
      if verdicts.has(id) {
        (tallies.get(id) else Tally {}).count(place) + units_in(left, id, place)
          == units_at(state, id, place)
      }
    }

    (key, batch) = (row.key(), row.value())
    add_batch(edit tallies, batch, verdicts)
    proof one_batch_fewer(left, key, batch)
    spec left = left.without(key)
  }

  tallies
}

spec fn units_in(batches: SpecMap<Text, Batch>, receipt: Str, place: Whereabouts) -> Int {
  batches.entry_list().sum(entry => units_in_batch(entry.value, receipt, place))
}

proof fn one_batch_fewer(batches: SpecMap<Text, Batch>, key: Text, batch: Batch) {
  require identical(batches.get(key), some(batch))
  claim every id: Text, place: Whereabouts {
    units_in(batches.without(key), id, place)
      == units_in(batches, id, place) - units_in_batch(batch, id, place)
  }
}

fn add_batch(edit tallies: Map<Text, Tally>, batch: Batch, verdicts: Map<Text, Verdict>) {
  claim every id: Text, place: Whereabouts {
    if verdicts.has(id) {
      (tallies.get(id) else Tally {}).count(place)
        == ((old tallies).get(id) else Tally {}).count(place) + units_in_batch(batch, id, place)
    }
  }

  for id, units in batch.contents {
    invariant every each: Text, place: Whereabouts {
      if verdicts.has(each) {
        (tallies.get(each) else Tally {}).count(place)
          == ((old tallies).get(each) else Tally {}).count(place)
            + if _rest.has(each) { 0 } else { units_in_batch(batch, each, place) }
      }
    }

    if not verdicts.has(id) { continue }
    edit tally = tallies.get_or_insert(id, Tally {})
    tally.on_hand += units * batch.on_hand
    tally.shipped += units * batch.shipped
    tally.discarded += units * batch.discarded
  }
}
