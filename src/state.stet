// The stored data, and the rules that every change to it has to follow.
import json { Json }
import server/saved_state { Tx }
import server/store
import ./codes
import ./in_force
import ./matching { is_in_this_century, Label, Line }
import ./pantry_stock { none_is_negative }
import ./quarantine

// An account's role. Pantries have 0, and a higher role includes the lower ones.
pub const coordinator_role = 1
pub const admin_role = 2

pub type Quantity = Int where 1 <= it <= 1_000_000_000
pub type Name = Text where not it.is_blank() and it.size <= 200, "must be 1 to 200 bytes"

// Some units of one product that arrived together, with the same label.
pub data Receipt { name: Name, donor: Name?, label: Label, quantity: Quantity, at: Moment }

pub data Portion { batch: Text, quantity: Quantity }

// `quantity` boxes were made, and each was given the same portions.
pub data Repacking { name: Name, each_box: List<Portion>, quantity: Quantity, at: Moment }

// Some packages that all hold the same things: a receipt's loose units, or one repacking's boxes.
// The API calls it stock. The counts are of packages.
pub data Batch {
  name: Name,
  contents: Map<Text, Size>,  // how many units of each receipt are in one package
  on_hand: Size,
  shipped: Size = 0,  // not counting those that came back
  discarded: Size = 0,
  unpacked: Size = 0,  // boxes that were emptied, whose units are loose again
  returned: Size = 0,  // packages that were put on hand again, by returns that aren't cancelled
}

// The pantry, the id of a shipment or a return, and an item's position in that.
pub type ItemKey = (Text, Text, Int)

// One item of a shipment.
pub data Delivery { batch: Text, quantity: Quantity, at: Moment }
pub type Deliveries = store.Table<ItemKey, Delivery>

// One item of a return.
pub data ReturnItem { batch: Text, quantity: Quantity, at: Moment, cancelled: Bool = false }
pub data ReturnIndexes { id: store.Index<Text> }
pub type Returns = store.Table<ItemKey, ReturnItem, store.InMemory, ReturnIndexes>

pub ReturnIndexes is store.Indexes<ItemKey, ReturnItem> {
  fn add_keys(edit self, key: ItemKey, _item: ReturnItem) { @id.add(key.1) }
}

// How many packages it counts for.
pub fn ReturnItem.counted(self) -> Int {
  if @cancelled { 0 } else { @quantity }
}

pub type Outcome = destroyed | handed_out

// What became of one receipt's food in `quantity` packages of this stock.
pub data ReportItem is Json { stock: Text, receipt: Text, outcome: Outcome, quantity: Quantity }

// `by` is the name of the account that sent it.
pub data Report {
  pantry: Text,
  items: List<ReportItem>,
  by: Text,
  at: Moment,
  cancelled: Bool = false,
}

pub data ReportIndexes { pantry: store.Index<Text> }

pub ReportIndexes is store.Indexes<Text, Report> {
  fn add_keys(edit self, _id: Text, report: Report) { @pantry.add(report.pantry) }
}

// How many packages of one stock a pantry has answered for, in the returns and reports that
// aren't cancelled. Those pile up for good, so they're added up here. Its key is the pantry and the
// stock.
pub data Answers {
  returned: Size = 0,
  reported: Map<Text, Reported> = Map(),  // by receipt
}

pub data Reported { destroyed: Size = 0, handed_out: Size = 0 }
pub type AnswersKey = (Text, Text)

pub fn Answers.reported_of(self, receipt: Str) -> Reported {
  @reported.get(receipt) else Reported {}
}

// How many of `sent` packages still have to be answered for, as to this receipt's food.
pub fn Answers.outstanding(self, sent: Int, receipt: Str) -> Int {
  Reported { destroyed, handed_out } = @reported_of(receipt)
  sent - @returned - destroyed - handed_out
}

// The smallest `outstanding` of any food in the stock.
pub fn Answers.whole_packages(self, sent: Int) -> Int {
  claim every receipt: Text { result <= @exact_outstanding(sent, receipt) }
  claim any receipt: Text { result >= @exact_outstanding(sent, receipt) }

  var fewest = sent - @returned
  spec var witness: Text = ""
  for receipt, _ in @reported {
    invariant fewest >= @exact_outstanding(sent, witness) and fewest <= sent - @returned

    spec witness = if @exact_outstanding(sent, receipt) < fewest { receipt } else { witness }
    fewest = min(fewest, @outstanding(sent, receipt))
  }

  fewest
}

pub spec fn Answers.exact_outstanding(self, sent: Int, receipt: Str) -> Int {
  counts = @reported.get(receipt) else return sent - @returned
  sent - @returned - counts.destroyed - counts.handed_out
}

// Adds to the count of the item's receipt and outcome.
pub fn Answers.count(edit self, item: ReportItem, packages: Int) {
  var counts = @reported_of(item.receipt)
  match item.outcome {
    :destroyed => counts.destroyed += packages
    :handed_out => counts.handed_out += packages
  }

  @reported[item.receipt] = counts
}

pub data Discard { batch: Text, quantity: Quantity, reason: Name, at: Moment }

pub data Pantry { name: Text }

pub type Status = draft | accepted | withdrawn

pub data Recall {
  title: Name,
  status: Status = :draft,
  uploaded_at: Moment,
  accepted_at: Moment? = none,
  withdrawn_at: Moment? = none,
}

// A line's key is its recall and its position there.
pub type LineKey = (Text, Int)
pub data LineIndexes { product_and_recall: store.Index<(Text, Text)> }

pub LineIndexes is store.Indexes<LineKey, Line> {
  fn add_keys(edit self, key: LineKey, line: Line) {
    @product_and_recall.add((line.product.key, key.0))
  }
}

// A product that an accepted recall names (see in_force.stet).
pub type ProductAndRecall = (Text, Text)
pub data InForceIndexes { shortened: store.Index<Text> }

pub InForceIndexes is store.Indexes<ProductAndRecall, ()> {
  fn add_keys(edit self, key: ProductAndRecall, _row: ()) {
    if codes.shortened(key.0) is some(short) { @shortened.add(short) }
  }
}

pub type State {
  pub pantries: store.Table<Text, Pantry> = store.Table(),  // by the id of the pantry's account
  pub receipts: store.Table<Text, Receipt> = store.Table(),
  pub repackings: store.Table<Text, Repacking> = store.Table(),
  pub batches: store.Table<Text, Batch> = store.Table(),  // by receipt or repacking
  pub deliveries: Deliveries = store.Table(),
  pub returns: Returns = store.Table(),
  pub reports: store.Table<Text, Report, store.InMemory, ReportIndexes> = store.Table(),
  pub answers: store.Table<AnswersKey, Answers> = store.Table(),
  pub discards: store.Table<Text, Discard> = store.Table(),
  pub recalls: store.Table<Text, Recall> = store.Table(),
  pub lines: store.Table<LineKey, Line, store.InMemory, LineIndexes> = store.Table(),
  pub in_force: store.Table<ProductAndRecall, (), store.Unsaved, InForceIndexes> = store.Table(),
}

pub State is store.Tables

pub const database = saved_state.Database<State>.new()

// These look up an id that another row holds. Rows are never removed.
pub fn State.receipt(self, id: Str) -> Receipt {
  @receipts.get(id) else panic("a row names a receipt that doesn't exist")
}

pub fn State.batch(self, id: Str) -> Batch {
  @batches.get(id) else panic("a row names a batch that doesn't exist")
}

// How many of a receipt's units are in this batch's packages, wherever those are now.
pub spec fn Batch.units_of(self, receipt: Str) -> Int {
  (@contents.get(receipt) else 0) * (@on_hand + @shipped + @discarded)
}

pub spec fn State.units_of(self, receipt: Str) -> Int {
  @batches.sum(batch => batch.units_of(receipt))
}

pub spec fn State.units_in(self, id: Str, receipt: Str) -> Int {
  batch = @batches.row(id) else return 0
  batch.units_of(receipt)
}

// Every unit that was received is counted once.
pub spec fn State.is_balanced(self) -> Bool {
  every id: Text { @units_of(id) == (@receipts.row(id)?.quantity else 0) }
}

pub proof fn new_state_is_balanced() { claim State {}.is_balanced() }

fn is_same<K: store.SavedKey, V: Copy + Owned + Equal, In: store.Place<V>, By: store.Indexes<K, V>>(
  after: store.Table<K, V, In, By>,
  before: store.Table<K, V, In, By>,
) -> Bool {
  after.all_changes(before, (_, _, _) => false)
}

// Removing a recall is left to the rule on its status.
fn keeps_its_past(before: Recall?, after: Recall?) -> Bool {
  was = before else return true
  now = after else return true
  (now.title, now.uploaded_at) == (was.title, was.uploaded_at)
    and (now.accepted_at == was.accepted_at or (was.status, now.status) is (:draft, :accepted))
}

fn is_at_most_cancelled(before: Report?, after: Report?) -> Bool {
  was = before else return true
  after == Report { ..was, cancelled: true }
}

fn is_item_at_most_cancelled(before: ReturnItem?, after: ReturnItem?) -> Bool {
  was = before else return true
  after == ReturnItem { ..was, cancelled: true }
}

pub State is saved_state.Stored {
  keeps_members = true

  fn rules(before: State, after: State, edit tx: Tx) {
    // A new table won't compile until it's listed here.
    State {
      pantries,
      receipts,
      repackings,
      batches,
      deliveries,
      returns,
      reports,
      answers,
      discards,
      recalls,
      lines,
      in_force: _,  // It follows from the recalls and their lines, as is proved below.
    } = after

    is_unchanged = is_same(pantries, before.pantries)
      and is_same(receipts, before.receipts)
      and is_same(repackings, before.repackings)
      and is_same(batches, before.batches)
      and is_same(deliveries, before.deliveries)
      and is_same(returns, before.returns)
      and is_same(discards, before.discards)
      and is_same(recalls, before.recalls)
      and is_same(lines, before.lines)
    tx.guard_rule(
      "only a coordinator changes the records",
      tx.role >= coordinator_role or is_unchanged,
    )

    are_own = reports.all_changes(before.reports, (_, _, now) => now?.pantry == tx.user_id)
      and answers.all_changes(before.answers, ((pantry, _), _, _) => pantry == tx.user_id)
    tx.guard_rule("a pantry changes only its own reports", tx.role >= coordinator_role or are_own)

    history_is_fixed = pantries.all_old_rows(before.pantries, _ => false)
      and receipts.all_old_rows(before.receipts, _ => false)
      and repackings.all_old_rows(before.repackings, _ => false)
      and deliveries.all_old_rows(before.deliveries, _ => false)
      and returns.all_changes(before.returns, (_, was, now) => is_item_at_most_cancelled(was, now))
      and reports.all_changes(before.reports, (_, was, now) => is_at_most_cancelled(was, now))
      and discards.all_old_rows(before.discards, _ => false)
      and batches.all_changes(before.batches, (_, was, now) => {
        was is none or (now?.name == was?.name and now?.contents == was?.contents)
      })
      and recalls.all_changes(before.recalls, (_, was, now) => keeps_its_past(was, now))

    kept_history = tx.keeps_rule("history is never rewritten", history_is_fixed)
    proved require kept_history

    // No recall would ever find a donation that had none.
    have_products = receipts.all_changes(before.receipts, (_, _, now) => {
      product = now?.label.product else return true
      product.has_digit() and not product.is_placeholder()
    })

    kept_products = tx.keeps_rule("a new donation has a product code", have_products)
    proved require kept_products

    // It would look as if the food were recalled, and hold none of it.
    are_whole = lines.all_changes(before.lines, (_, _, now) => {
      not (now is some(line) and line.product.is_mangled())
    })

    kept_codes = tx.keeps_rule("a new recall has no mangled barcode", are_whole)
    proved require kept_codes

    // A mistyped year would clear recalled food.
    have_likely_dates = receipts.all_changes(
      before.receipts,
      (_, _, now) => is_in_this_century(now?.label.date),
    )
      and lines.all_changes(before.lines, (_, _, now) => {
        is_in_this_century(now?.date_from) and is_in_this_century(now?.date_to)
      })

    kept_dates = tx.keeps_rule("a new date is in the years 2000 to 2099", have_likely_dates)
    proved require kept_dates

    recalls_go_forward = recalls.all_changes(before.recalls, (_, was, now) => {
      (was?.status, now?.status) is (none, some(:draft))
        | (some(:draft), some(:accepted))
        | (some(:draft | :accepted), some(:withdrawn))
    })

    kept_recalls =
      tx.keeps_rule("a recall goes from draft to accepted to withdrawn", recalls_go_forward)
    proved require kept_recalls

    lines_are_fixed = lines.all_changes(before.lines, ((recall, _), was, _) => {
      was is none and not before.recalls.has(recall)
    })

    kept_lines = tx.keeps_rule("a recall's lines stay as they were uploaded", lines_are_fixed)
    proved require kept_lines

    // Asking about each row by itself is too slow to run, so these two are guarded for all of a
    // change's rows together, and proved a row at a time at the end.
    var shipped = List<Text>(), packed = List<Text>()
    _ = deliveries.all_new_values(
      before.deliveries,
      delivery => delivery.batch,
      id => {
        shipped.push(id)
        true
      },
    )

    _ = repackings.all_changes(before.repackings, (id, _, _) => {
      packed.push(id)
      true
    })

    tx.guard_rule(
      "recalled food is never shipped",
      quarantine.quarantined_among(after, shipped).is_empty(),
    )
    tx.guard_rule(
      "recalled food is never packed into a box",
      quarantine.quarantined_among(after, packed).is_empty(),
    )

    // Food that went anywhere else would be on nobody's pull list.
    go_to_pantries =
      deliveries.all_changes(before.deliveries, ((pantry, _, _), _, _) => pantries.has(pantry))
    kept_pantries = tx.keeps_rule("a shipment goes to a known pantry", go_to_pantries)
    proved require kept_pantries

    shipments_add_up = deliveries.totals_match(
      before.deliveries,
      key: delivery => delivery.batch,
      amount: delivery => delivery.quantity,
      totals: batches,
      totals_before: before.batches,
      total: batch => batch.shipped + batch.returned,
    )
    kept_shipments = tx.keeps_rule("what's counted as shipped went to a pantry", shipments_add_up)
    proved require kept_shipments

    returns_add_up = returns.totals_match(
      before.returns,
      key: item => item.batch,
      amount: item => item.counted(),
      totals: batches,
      totals_before: before.batches,
      total: batch => batch.returned,
    )

    // This is proved at the end, in a form that can be followed through a change of several steps.
    tx.guard_rule("what's counted as returned came back", returns_add_up)

    discards_add_up = discards.totals_match(
      before.discards,
      key: discard => discard.batch,
      amount: discard => discard.quantity,
      totals: batches,
      totals_before: before.batches,
      total: batch => batch.discarded,
    )
    kept_discards = tx.keeps_rule("what's counted as discarded was discarded", discards_add_up)
    proved require kept_discards

    if not tx.skips_proof {
      proved require if before.is_balanced() { after.is_balanced() }
      proved require if none_is_negative(before) { none_is_negative(after) }
      proved require if pantry_stock.returns_add_up(before) { pantry_stock.returns_add_up(after) }
      proved require if pantry_stock.reports_add_up(before) { pantry_stock.reports_add_up(after) }
      proved require if in_force.is_up_to_date(before) { in_force.is_up_to_date(after) }
      proved require counts_what_came_back(before, after)
      proved require ships_nothing_recalled(before, after)
      proved require packs_nothing_recalled(before, after)
      proved require adds_nothing_recalled_to_boxes(before, after)
    }
  }
}

pub spec fn counts_what_came_back(before: State, after: State) -> Bool {
  every id: Text {
    returns_change(after.returns, before.returns, id)
      == (after.batches.row(id)?.returned else 0) - (before.batches.row(id)?.returned else 0)
  }
}

pub spec fn returns_change(after: Returns, before: Returns, stock: Str) -> Int? {
  after.sum_change(before, item => if item.batch == stock { item.counted() } else { 0 })
}

spec fn ships_nothing_recalled(before: State, after: State) -> Bool {
  every key: ItemKey {
    if before.deliveries.row(key) is none and after.deliveries.row(key) is some(delivery) {
      not quarantine.is_quarantined(after, delivery.batch)
    }
  }
}

spec fn packs_nothing_recalled(before: State, after: State) -> Bool {
  every id: Text {
    if before.repackings.row(id) is none and after.repackings.row(id) is not none {
      not quarantine.is_quarantined(after, id)
    }
  }
}

// This also covers a route that makes more boxes without recording a repacking.
spec fn adds_nothing_recalled_to_boxes(before: State, after: State) -> Bool {
  every id: Text, receipt: Text {
    if id != receipt and after.units_in(id, receipt) > before.units_in(id, receipt) {
      not quarantine.is_receipt_recalled(after, receipt)
    }
  }
}
