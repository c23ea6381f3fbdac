// Finds the recall lines that can cover a label, and judges it by them. Those are the lines for its
// own product and for the codes that are near it, so they're read a product at a time.
//
// There are two ways in, since they start from opposite ends:
// - A sweep judges every receipt by one recall, which needn't be in force. `RecallLines` reads all
//   of that recall's lines first.
// - Quarantine judges a few receipts by every accepted recall, and has about a second. So
//   `LinesInForce` starts from a label's product, and reads only the lines that it needs.
part proofs/recall_lines

import ./codes { shortened }
import ./in_force
import ./line_set { LineSet }
import ./matching { are_alike, Label, Line, Verdict, worse, worst }
import ./state { LineKey, ProductAndRecall, State }

// ## What they share

pub fn lines_of(state: State, recall: Str) -> List<Line> {
  claim every line in result {
    any key: LineKey {
      key.0 == recall and identical(state.lines.row(key), some(line))
    }
  }

  claim every key: LineKey {
    if key.0 == recall and state.lines.row(key) is some(line) {
      any each in result { identical(each, line) }
    }
  }

  state.lines.all().under(recall).values()
}

pub spec fn is_named(state: State, product: Str, recall: Str) -> Bool {
  any key: LineKey {
    key.0 == recall and state.lines.row(key)?.product.key == product
  }
}

pub fn products_of(state: State, recall: Str) -> List<Text> {
  claim every product: Text { result.has(product) == is_named(state, product, recall) }

  Set.of(lines_of(state, recall).map(line => line.product.key)).keys()
}

// Whether one of the recall's lines for this product gives the label this verdict.
spec fn finds(state: State, recall: Str, product: Str, label: Label, verdict: Verdict) -> Bool {
  any key: LineKey {
    key.0 == recall
      and state.lines.row(key) is some(line)
      and line.product.key == product
      and line.judge(label) == verdict
  }
}

spec fn product_verdict(state: State, recall: Str, product: Str, label: Label) -> Verdict {
  if finds(state, recall, product, label, :affected) { return :affected }
  if finds(state, recall, product, label, :possibly_affected) { return :possibly_affected }
  :clear
}

spec fn are_lines_for(lines: LineSet, state: State, recall: Str, product: Str) -> Bool {
  every label: Label {
    lines.verdict_on(label) == product_verdict(state, recall, product, label)
  }
}

fn lines_for(state: State, recall: Str, product: Str) -> LineSet {
  claim are_lines_for(result, state, recall, product)

  lines = state.lines.all_with_key(it => it.product_and_recall, (product, recall)).values()
  prove every line in lines { line.product.key == product }
  prove every label: Label, verdict: Verdict {
    (any line in lines { line.judge(label) == verdict })
      == finds(state, recall, product, label, verdict)
  }

  LineSet(product, lines)
}

// The search for near codes. It gathers what's filed under this code, under those that add a digit
// to it, and under this code without its last digit.
inline fn among_alike<T: Copy + Owned>(
  code: Str,
  under: fn(Str) -> List<T>,
  under_longer: fn(Str) -> List<T>,
) -> List<T> {
  var found = under(code)
  found += under_longer(code)
  if shortened(code) is some(short) { found += under(short) }
  found
}

// Whether a map that leaves out whatever is clear has this verdict for `id`.
pub spec fn records(verdicts: Map<Text, Verdict>, id: Str, verdict: Verdict) -> Bool {
  if verdict is :clear { not verdicts.has(id) } else { verdicts.get(id) == verdict }
}

// ## One recall

spec fn some_line_finds(state: State, recall: Str, label: Label, verdict: Verdict) -> Bool {
  any key: LineKey {
    key.0 == recall and state.lines.row(key) is some(line) and line.judge(label) == verdict
  }
}

// The worst verdict of any of the recall's lines.
pub spec fn label_verdict(state: State, recall: Str, label: Label) -> Verdict {
  if some_line_finds(state, recall, label, :affected) { return :affected }
  if some_line_finds(state, recall, label, :possibly_affected) { return :possibly_affected }
  :clear
}

// All of a recall's lines. `longer` has the products that add a digit to each code.
pub type RecallLines { by_product: Map<Text, LineSet>, longer: Map<Text, List<Text>> }

pub spec fn RecallLines.are_of(self, state: State, recall: Str) -> Bool {
  (every product: Text { @by_product.has(product) == is_named(state, product, recall) })
    and (every product, lines in @by_product { are_lines_for(lines, state, recall, product) })
    and are_filed(@longer, @by_product)
}

spec fn are_filed(longer: Map<Text, List<Text>>, by_product: Map<Text, LineSet>) -> Bool {
  every product: Text, short: Text {
    if by_product.has(product) and shortened(product) == short {
      longer.get(short) is some(products) and products.has(product)
    }
  }
}

pub fn RecallLines.new(state: State, recall: Str) -> RecallLines {
  claim result.are_of(state, recall)

  var by_product = Map<Text, LineSet>(), longer = Map<Text, List<Text>>()
  products = products_of(state, recall)
  for product in products {
    invariant are_filed(longer, by_product)

    by_product[product] = lines_for(state, recall, product)
    if shortened(product) is some(short) { longer.get_or_insert(short, []).push(product) }
  }

  RecallLines { by_product, longer }
}

pub fn RecallLines.judge(self, label: Label) -> Verdict {
  claim if are_filed(@longer, @by_product) { @is_worst(result, label) }

  verdicts = among_alike(
    label.product.key,
    under: code => if @by_product.get(code) is some(lines) { [lines.judge(label)] } else { [] },
    under_longer: code => (@longer.get(code) else return []).map(each => @judge_as(each, label)),
  )

  worst(verdicts)
}

// Whether it's the worst verdict of any product's lines, among the products that are alike.
pub spec fn RecallLines.is_worst(self, verdict: Verdict, label: Label) -> Bool {
  (verdict is :clear or any product: Text { verdict == @verdict_as(product, label) })
    and every product: Text {
      if are_alike(product, label.product.key) { Int(verdict) >= Int(@verdict_as(product, label)) }
    }
}

spec fn RecallLines.verdict_as(self, product: Str, label: Label) -> Verdict {
  lines = @by_product.get(product) else return :clear
  lines.verdict_on(label)
}

fn RecallLines.judge_as(self, product: Str, label: Label) -> Verdict {
  claim result == @verdict_as(product, label)

  lines = @by_product.get(product) else return :clear
  lines.judge(label)
}

// ## Every accepted recall

// The worst verdict of those of the recall's lines that are in force.
pub spec fn label_verdict_in_force(state: State, recall: Str, label: Label) -> Verdict {
  opaque
  if is_found_in_force(state, recall, label, :affected) { return :affected }
  if is_found_in_force(state, recall, label, :possibly_affected) { return :possibly_affected }
  :clear
}

spec fn is_found_in_force(state: State, recall: Str, label: Label, verdict: Verdict) -> Bool {
  any key: LineKey {
    key.0 == recall
      and in_force.has_line(state, key)
      and state.lines.row(key) is some(line)
      and line.judge(label) == verdict
  }
}

// The lines that have been read so far. `by_label` has all that can cover a label's product. Near
// products need the same sets, which take a while to read, so `sets` keeps each one.
pub type LinesInForce {
  by_label: Map<Text, Sets> = Map(),
  sets: Map<ProductAndRecall, Frozen<LineSet>> = Map(),
}

// Each is paired with its recall.
type Sets = List<(Text, Frozen<LineSet>)>

pub fn LinesInForce.new() -> LinesInForce { LinesInForce {} }

pub spec fn LinesInForce.are_of(self, state: State) -> Bool {
  are_read_from(@sets, state) and every code, sets in @by_label { are_in_force(sets, state, code) }
}

// Returns the verdict of each accepted recall that doesn't clear the label.
pub fn LinesInForce.judge(edit self, state: State, label: Label) -> Map<Text, Verdict> {
  proved require @are_of(state)
  claim @are_of(state)
  claim every recall: Text {
    records(result, recall, label_verdict_in_force(state, recall, label))
  }

  code = label.product.key
  if not @by_label.has(code) { @by_label[code] = read_sets(state, code, edit @sets) }
  judge_by_recall(@by_label[code], label)
}

// What's in force on the products that are alike, oldest recall first.
fn concerning(state: State, code: Str) -> List<ProductAndRecall> {
  claim every product: Text, recall: Text {
    result.has((product, recall))
      == (in_force.has(state, product, recall) and are_alike(product, code))
  }

  var keys = among_alike(
    code,
    under: product => state.in_force.all().under(product).keys(),
    under_longer: short => state.in_force.all_with_key(it => it.shortened, short).keys(),
  )

  keys.sort_by(((_, recall)) => recall[..])
  keys
}

fn read_sets(state: State, code: Str, edit kept: Map<ProductAndRecall, Frozen<LineSet>>) -> Sets {
  proved require are_read_from(kept, state)
  claim are_read_from(kept, state) and are_in_force(result, state, code)

  keys = concerning(state, code)
  var sets = Sets()
  for done, key in keys {
    invariant are_read_from(kept, state) and are_sets_of(keys[..done], sets, state)

    (product, recall) = key
    if not kept.has(key) { kept[key] = Frozen.of(lines_for(state, recall, product)) }
    sets.push((recall, kept[key]))
  }

  prove every recall: Text, label: Label {
    if label.product.key == code {
      worst_of(sets, recall, label) == label_verdict_in_force(state, recall, label)
    }
  } by {
    no_other_line_matters(keys, sets, state, recall, label)
  }

  sets
}

fn judge_by_recall(sets: Sets, label: Label) -> Map<Text, Verdict> {
  claim every recall: Text { records(result, recall, worst_of(sets, recall, label)) }

  var verdicts = Map<Text, Verdict>()
  for done, (recall, set) in sets {
    invariant every each: Text { records(verdicts, each, worst_of(sets[..done], each, label)) }

    verdict = set.judge(label)
    if verdict is not :clear {
      verdicts[recall] = worse(verdict, verdicts.get(recall) else :clear)
    }
  }

  verdicts
}
