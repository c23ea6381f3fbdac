// A recall's sweep: what it covers, and where all of that has gone. It's worked out afresh for each
// request, so it can be read before the recall is accepted, and is never out of date.
import error
import json { Json }
import server/http { Request, Response, Staff }
import server/store
import server/verbs { Verbs }
import ./matching { Label, Line, Verdict }
import ./paging
import ./quarantine
import ./recall_lines { records }
import ./recalls
import ./state { database, Delivery, ItemKey, LineKey, Receipt, Repacking, ReturnItem, State }
import ./tally { Tally, units_at }
import ./tracing { receipt_verdict, stock_verdict }

pub fn add_routes(edit router: http.Router<Text>) {
  router.with(paging.unpaged, group => group.read("GET /recalls/:id/sweep", show))
}

fn show(_: Staff<Text>, request: Request, id: Str) -> Response {
  database.read(request, state => http.json_of(200, sweep(state, id)))
}

pub data Sweep is Json {
  recall: recalls.Summary,
  totals: Totals,
  stock: SortedStock,
  receipts: List<FoundReceipt>,
  repackings: List<FoundRepacking>,
  shipments: List<FoundDelivery>,
  returns: List<FoundReturn>,
  never_received: List<Text>,
}

pub fn sweep(state: State, recall_id: Str) -> Sweep {
  claim fails == (state.recalls.row(recall_id) is none)

  // Each receipt that the recall doesn't clear is listed once, with its own verdict and counts.
  claim if succeeds {
    every id: Text {
      result.receipts.count(found => found.id == id)
        == if receipt_verdict(state, recall_id, id) is :clear { 0 } else { 1 }
    }
  }

  claim if succeeds {
    every found in result.receipts {
      found.verdict == receipt_verdict(state, recall_id, found.id) and found.is_true_to(state)
    }
  }

  claim if succeeds {
    result.totals.affected.add_up(result.receipts, :affected)
      and result.totals.possibly_affected.add_up(result.receipts, :possibly_affected)
  }

  // All that's on hand is listed once, under its own verdict.
  claim if succeeds {
    every id: Text, verdict: Verdict {
      result.stock.under(verdict).count(shelved => shelved.id == id)
        == if is_on_hand(state, id) and stock_verdict(state, recall_id, id) == verdict {
          1
        } else {
          0
        }
    }
  }

  claim if succeeds {
    every verdict: Verdict {
      every shelved in result.stock.under(verdict) { shelved.is_true_to(state) }
    }
  }

  // The harm: nothing that's listed as clear has a unit in it that a line of the recall covers.
  claim if succeeds {
    every shelved in result.stock.clear {
      every receipt: Text, position: Int {
        if state.batches.row(shelved.id) is some(batch)
            and batch.contents.has(receipt)
            and state.receipts.row(receipt) is some(row) {
          not quarantine.line_covers(state, (recall_id, position), row.label)
        }
      }
    }
  }

  // Each repacking that isn't clear is listed once, with the stock that brought the recall into it.
  claim if succeeds {
    every id: Text {
      result.repackings.count(found => found.id == id)
        == if state.repackings.row(id) is none or stock_verdict(state, recall_id, id) is :clear {
          0
        } else {
          1
        }
    }
  }

  claim if succeeds {
    every found in result.repackings { found.is_true_to(state, recall_id) }
  }

  // Each shipped item that isn't clear is listed. Items can be alike, so they're counted too.
  claim if succeeds {
    every key: ItemKey {
      if state.deliveries.row(key) is some(delivery)
          and stock_verdict(state, recall_id, delivery.batch) is not :clear {
        any found in result.shipments { found.reports(state, recall_id, key, delivery) }
      }
    }
  }

  claim if succeeds {
    every found: FoundDelivery {
      result.shipments.count_of(found)
        == times_in(found, state, recall_id, state.deliveries.contents())
    }
  }

  // So is each returned item, even if it's cancelled.
  claim if succeeds {
    every key: ItemKey {
      if state.returns.row(key) is some(item)
          and stock_verdict(state, recall_id, item.batch) is not :clear {
        any found in result.returns { found.reports(state, recall_id, key, item) }
      }
    }
  }

  claim if succeeds {
    every found: FoundReturn {
      result.returns.count_of(found) == times_in(found, state, recall_id, state.returns.contents())
    }
  }

  claim if succeeds {
    every code: Text {
      result.never_received.has(code) == is_never_received(state, recall_id, code)
    }
  }

  recall = error.found(state.recalls.get(recall_id))
  verdicts = tracing.match_receipts(state, recall_id)
  receipts = find_receipts(state, verdicts)
  batches = tracing.judge_batches(state, recall_id, verdicts)
  Sweep {
    recall: recalls.summarize(recall_id, recall),
    totals: Totals {
      affected: add_up(receipts, :affected),
      possibly_affected: add_up(receipts, :possibly_affected),
    },
    stock: sort_stock(state, batches),
    receipts,
    repackings: find_repackings(state, recall_id, batches),
    shipments: find_items(state, recall_id, batches, state.deliveries),
    returns: find_items(state, recall_id, batches, state.returns),
    never_received: never_received(state, recall_lines.lines_of(state, recall_id)),
  }
}

// ## Counts of units

pub data Units { received: Int, on_hand: Int, shipped: Int, discarded: Int }
pub data Totals { affected: Units, possibly_affected: Units }

pub data FoundReceipt {
  id: Text,
  name: Text,
  donor: Text?,
  label: Label,
  verdict: Verdict,
  units: Units,
}

spec fn Units.are_counted_once(self) -> Bool { @received == @on_hand + @shipped + @discarded }

spec fn FoundReceipt.is_true_to(self, state: State) -> Bool {
  receipt = state.receipts.row(@id) else return false
  identical(@label, receipt.label)
    and @units.received == receipt.quantity
    and @units.on_hand == units_at(state, @id, :on_hand)
    and @units.shipped == units_at(state, @id, :shipped)
    and @units.discarded == units_at(state, @id, :discarded)
    and if state.is_balanced() { @units.are_counted_once() }
}

spec fn Units.add_up(self, receipts: [FoundReceipt], verdict: Verdict) -> Bool {
  chosen = receipts.filter(receipt => receipt.verdict == verdict).map(receipt => receipt.units)
  @received == chosen.sum(units => units.received)
    and @on_hand == chosen.sum(units => units.on_hand)
    and @shipped == chosen.sum(units => units.shipped)
    and @discarded == chosen.sum(units => units.discarded)
}

fn find_receipts(state: State, verdicts: Map<Text, Verdict>) -> List<FoundReceipt> {
  claim every id: Text {
    result.count(found => found.id == id) == if verdicts.has(id) { 1 } else { 0 }
  }

  claim every found in result {
    verdicts.get(found.id) == found.verdict and found.is_true_to(state)
  }

  tallies = tally.count_units(state, verdicts)
  var found = List<FoundReceipt>()
  for id, verdict in verdicts {
    prove if state.is_balanced() {
      units_at(state, id, :on_hand)
          + units_at(state, id, :shipped)
          + units_at(state, id, :discarded)
        == (state.receipts.row(id)?.quantity else 0)
    } by {
      tally.the_three_counts_add_up(state, id)
    }

    Receipt { name, donor, label, quantity, .. } = state.receipt(id)
    Tally { on_hand, shipped, discarded } = tallies.get(id) else panic("each receipt has a batch")
    units = Units { received: quantity, on_hand, shipped, discarded }
    found.push(FoundReceipt { id, name, donor, label, verdict, units })
  }

  found
}

fn add_up(receipts: [FoundReceipt], verdict: Verdict) -> Units {
  claim result.add_up(receipts, verdict)

  chosen = receipts.filter(receipt => receipt.verdict == verdict)
  Units {
    received: chosen.sum(receipt => receipt.units.received),
    on_hand: chosen.sum(receipt => receipt.units.on_hand),
    shipped: chosen.sum(receipt => receipt.units.shipped),
    discarded: chosen.sum(receipt => receipt.units.discarded),
  }
}

// ## Counts of packages

// Stock that's clear of this recall may still be `quarantined` by another.
pub data Shelved { id: Text, name: Text, on_hand: Int, quarantined: Bool }

pub data SortedStock {
  affected: List<Shelved> = [],
  possibly_affected: List<Shelved> = [],
  clear: List<Shelved> = [],
}

spec fn SortedStock.under(self, verdict: Verdict) -> [Shelved] {
  match verdict {
    :affected => @affected
    :possibly_affected => @possibly_affected
    :clear => @clear
  }
}

spec fn is_on_hand(state: State, id: Str) -> Bool {
  state.batches.row(id) is some(batch) and batch.on_hand > 0
}

spec fn Shelved.is_true_to(self, state: State) -> Bool {
  state.batches.row(@id) is some(batch)
    and @name == batch.name
    and @on_hand == batch.on_hand
    and @quarantined == quarantine.is_quarantined(state, @id)
}

fn sort_stock(state: State, verdicts: Map<Text, Verdict>) -> SortedStock {
  claim every id: Text, verdict: Verdict {
    result.under(verdict).count(shelved => shelved.id == id)
      == if is_on_hand(state, id) and (verdicts.get(id) else :clear) == verdict { 1 } else { 0 }
  }

  claim every verdict: Verdict {
    every shelved in result.under(verdict) { shelved.is_true_to(state) }
  }

  on_hand = stock_on_hand(state)
  quarantined = quarantine.quarantined_among(state, on_hand)
  var sorted = SortedStock {}
  for done, id in on_hand {
    invariant every each: Text, verdict: Verdict {
      sorted.under(verdict).count(shelved => shelved.id == each)
        == if (verdicts.get(each) else :clear) == verdict {
          on_hand[..done].count_of(each)
        } else {
          0
        }
    }

    batch = state.batch(id)
    shelved = Shelved {
      id,
      name: batch.name,
      on_hand: batch.on_hand,
      quarantined: quarantined.has(id),
    }

    match verdicts.get(id) else :clear {
      :affected => sorted.affected.push(shelved)
      :possibly_affected => sorted.possibly_affected.push(shelved)
      :clear => sorted.clear.push(shelved)
    }
  }

  sorted
}

fn stock_on_hand(state: State) -> List<Text> {
  claim every id: Text {
    result.count_of(id) == if is_on_hand(state, id) { 1 } else { 0 }
  }

  var ids = List<Text>()
  for row in state.batches.all() {
    invariant every id: Text {
      ids.count_of(id)
        == if is_on_hand(state, id) and not _rest.rows_left().has(id) { 1 } else { 0 }
    }

    if row.read(batch => batch.on_hand > 0) { ids.push(row.key()) }
  }

  ids
}

// `through` is the stock that brought the recalled units into these boxes.
pub data FoundRepacking {
  id: Text,
  name: Text,
  at: Moment,
  quantity: Int,
  verdict: Verdict,
  through: List<Text>,
}

spec fn FoundRepacking.is_true_to(self, state: State, recall: Str) -> Bool {
  repacking = state.repackings.row(@id) else return false
  @quantity == repacking.quantity
    and @verdict == stock_verdict(state, recall, @id)
    and every source: Text {
      @through.has(source)
        == (repacking.each_box.any(portion => portion.batch == source)
          and stock_verdict(state, recall, source) is not :clear)
    }
}

fn find_repackings(
  state: State,
  recall: Str,
  verdicts: Map<Text, Verdict>,
) -> List<FoundRepacking> {
  proved require every id: Text { records(verdicts, id, stock_verdict(state, recall, id)) }

  claim every id: Text {
    result.count(found => found.id == id)
      == if verdicts.has(id) and state.repackings.row(id) is not none { 1 } else { 0 }
  }

  claim every found in result { found.is_true_to(state, recall) }

  var found = List<FoundRepacking>()
  for id, verdict in verdicts {
    // A proof is slow to work this one out for itself.
    invariant every each in found { each.is_true_to(state, recall) }
    invariant every each: Text {
      found.count(listed => listed.id == each)
        == if verdicts.has(each)
            and not _rest.has(each)
            and state.repackings.row(each) is not none {
              1
            } else {
              0
            }
    }

    Repacking { name, each_box, quantity, at } = state.repackings.get(id) else continue
    sources = Set.of(each_box.map(portion => portion.batch)).keys()
    through = sources.filter(source => verdicts.has(source))
    boxes = FoundRepacking { id, name, at, quantity, verdict, through }

    prove boxes.is_true_to(state, recall)
    found.push(boxes)
  }

  found
}

// ## Shipments and returns

// What a sweep lists for one item of either.
trait FoundItem: Copy + Owned + Equal {
  type Row: Copy + Owned
  stock_in(row: Self.Row) -> Str
  of(take key: ItemKey, take row: Self.Row, take pantry_name: Text, verdict: Verdict) -> Self
  spec reports(self, state: State, recall: Str, key: ItemKey, row: Self.Row) -> Bool
}

pub data FoundDelivery {
  shipment: Text,
  pantry: Text,
  pantry_name: Text,
  at: Moment,
  stock: Text,
  quantity: Int,
  verdict: Verdict,
}

FoundDelivery is FoundItem {
  fn stock_in(row: Delivery) -> Str { row.batch }

  fn of(
    take key: ItemKey,
    take row: Delivery,
    take pantry_name: Text,
    verdict: Verdict,
  ) -> FoundDelivery {
    (pantry, shipment, _) = take key
    Delivery { batch, quantity, at } = take row
    FoundDelivery { shipment, pantry, pantry_name, at, stock: batch, quantity, verdict }
  }

  spec fn reports(self, state: State, recall: Str, key: ItemKey, row: Delivery) -> Bool {
    (@pantry, @shipment) == (key.0, key.1)
      and (@stock, @quantity, @at) == (row.batch, row.quantity, row.at)
      and state.pantries.row(@pantry)?.name == @pantry_name
      and is_found_as(@verdict, state, recall, @stock)
  }
}

pub data FoundReturn {
  id: Text,
  pantry: Text,
  pantry_name: Text,
  at: Moment,
  stock: Text,
  quantity: Int,
  verdict: Verdict,
  cancelled: Bool,
}

pub FoundReturn is Json { id as "return" }

FoundReturn is FoundItem {
  fn stock_in(row: ReturnItem) -> Str { row.batch }

  fn of(
    take key: ItemKey,
    take row: ReturnItem,
    take pantry_name: Text,
    verdict: Verdict,
  ) -> FoundReturn {
    (pantry, id, _) = take key
    ReturnItem { batch, quantity, at, cancelled } = take row
    FoundReturn { id, pantry, pantry_name, at, stock: batch, quantity, verdict, cancelled }
  }

  spec fn reports(self, state: State, recall: Str, key: ItemKey, row: ReturnItem) -> Bool {
    (@pantry, @id) == (key.0, key.1)
      and (@stock, @quantity, @at, @cancelled) == (row.batch, row.quantity, row.at, row.cancelled)
      and state.pantries.row(@pantry)?.name == @pantry_name
      and is_found_as(@verdict, state, recall, @stock)
  }
}

spec fn is_found_as(verdict: Verdict, state: State, recall: Str, stock: Str) -> Bool {
  verdict is not :clear and verdict == stock_verdict(state, recall, stock)
}

spec fn times_in<F: FoundItem>(
  found: F,
  state: State,
  recall: Str,
  rows: SpecMap<ItemKey, F.Row>,
) -> Int {
  rows.entry_list()
    .sum(entry => if found.reports(state, recall, entry.key, entry.value) { 1 } else { 0 })
}

fn find_items<F: FoundItem, By: store.Indexes<ItemKey, F.Row>>(
  state: State,
  recall: Str,
  verdicts: Map<Text, Verdict>,
  rows: store.Table<ItemKey, F.Row, store.InMemory, By>,
) -> List<F> {
  proved require every id: Text { records(verdicts, id, stock_verdict(state, recall, id)) }
  claim every key: ItemKey {
    if rows.row(key) is some(item) and verdicts.has(F.stock_in(item)) {
      any found in result { found.reports(state, recall, key, item) }
    }
  }

  claim every each: F {
    result.count_of(each) == times_in(each, state, recall, rows.contents())
  }

  var found = List<F>()
  spec var left = rows.contents()
  for row in rows.all() {
    invariant every key: ItemKey { identical(left.get(key), _rest.rows_left().get(key)) }
    invariant every key: ItemKey {
      if not left.has(key) and rows.row(key) is some(item) and verdicts.has(F.stock_in(item)) {
        any each in found { each.reports(state, recall, key, item) }
      }
    }

    invariant every each: F {
      found.count_of(each) + times_in(each, state, recall, left)
        == times_in(each, state, recall, rows.contents())
    }

    item = row.value()
    proof one_item_fewer<F>(state, recall, left, row.key(), item)
    spec left = left.without(row.key())
    verdict = verdicts.get(F.stock_in(item)) else continue
    key = row.key()
    pantry_name = state.pantries.get(key.0)?.name else panic("an item names a known pantry")
    found.push(F.of(key, item, pantry_name, verdict))
  }

  found
}

proof fn one_item_fewer<F: FoundItem>(
  state: State,
  recall: Str,
  rows: SpecMap<ItemKey, F.Row>,
  key: ItemKey,
  item: F.Row,
) {
  require identical(rows.get(key), some(item))
  claim every each: F {
    times_in(each, state, recall, rows.without(key))
      == times_in(each, state, recall, rows)
        - if each.reports(state, recall, key, item) { 1 } else { 0 }
  }
}

// ## Products that were never received

// A mistyped product code matches nothing, which would otherwise look like good news.
fn never_received(state: State, lines: [Line]) -> List<Text> {
  claim every code: Text {
    result.has(code) == any line in lines { names_unknown(state, line, code) }
  }

  received = products_received(state)
  unknown = lines.filter(line => not received.has(line.product.key))
  Set.of(unknown.map(line => line.product.text())).keys()
}

spec fn is_never_received(state: State, recall: Str, code: Str) -> Bool {
  any key: LineKey {
    key.0 == recall and state.lines.row(key) is some(line) and names_unknown(state, line, code)
  }
}

spec fn names_unknown(state: State, line: Line, code: Str) -> Bool {
  line.product.text() == code and not was_received(state, line.product.key)
}

spec fn was_received(state: State, product: Str) -> Bool {
  any id: Text { state.receipts.row(id)?.label.product.key == product }
}

fn products_received(state: State) -> Set<Text> {
  claim every product: Text { result.has(product) == was_received(state, product) }

  var received = Set<Text>()
  for row in state.receipts.all() {
    invariant every product: Text {
      received.has(product) == any id: Text {
        not _rest.rows_left().has(id) and state.receipts.row(id)?.label.product.key == product
      }
    }

    received.add(row.read(receipt => receipt.label.product.key))
  }

  received
}
