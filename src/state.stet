// The stored data. state_rules.stet has the rules that every change to it has to follow.
part state_rules

import json { Json }
import server/saved_state { Tx }
import server/store
import ./codes
import ./in_force
import ./matching { is_in_this_century, Label, Line }
import ./pantry_stock
import ./quarantine
import ./tracing

// An account's role. Pantries have 0, and a higher role includes the lower ones.
pub const coordinator_role = 1
pub const admin_role = 2

pub type Quantity = Int where 1 <= it <= 1_000_000_000
pub type Name = Text where not it.is_blank() and it.size <= 200, "must be 1 to 200 bytes"

// Some units of one product that arrived together, with the same label.
pub data Receipt { name: Name, donor: Name?, label: Label, quantity: Quantity, at: Moment }

pub data Portion { batch: Text, quantity: Quantity }

// `quantity` boxes were made, and each was given the same portions.
pub data Repacking { name: Name, each_box: List<Portion>, quantity: Quantity, at: Moment }

// Some packages that all hold the same things: a receipt's loose units, or one repacking's boxes.
// The API calls it stock. The counts are of packages.
pub data Batch {
  name: Name,
  contents: Map<Text, Size>,  // how many units of each receipt are in one package
  on_hand: Size,
  shipped: Size = 0,  // not counting those that came back
  discarded: Size = 0,
  unpacked: Size = 0,  // boxes that were emptied, whose units are loose again
  returned: Size = 0,  // packages that were put on hand again, by returns that aren't cancelled
}

// The pantry, the id of a shipment or a return, and an item's position in that.
pub type ItemKey = (Text, Text, Int)

// One item of a shipment.
pub data Delivery { batch: Text, quantity: Quantity, at: Moment }
pub type Deliveries = store.Table<ItemKey, Delivery>

// One item of a return.
pub data ReturnItem { batch: Text, quantity: Quantity, at: Moment, cancelled: Bool = false }
pub data ReturnIndexes { id: store.Index<Text> }
pub type Returns = store.Table<ItemKey, ReturnItem, store.InMemory, ReturnIndexes>

pub ReturnIndexes is store.Indexes<ItemKey, ReturnItem> {
  fn add_keys(edit self, key: ItemKey, _item: ReturnItem) { @id.add(key.1) }
}

// How many packages it counts for.
pub fn ReturnItem.counted(self) -> Int {
  if @cancelled { 0 } else { @quantity }
}

pub type Outcome = destroyed | handed_out

// What became of one receipt's food in `quantity` packages of this stock.
pub data ReportItem is Json { stock: Text, receipt: Text, outcome: Outcome, quantity: Quantity }

// `by` is the name of the account that sent it.
pub data Report {
  pantry: Text,
  items: List<ReportItem>,
  by: Text,
  at: Moment,
  cancelled: Bool = false,
}

pub data ReportIndexes { pantry: store.Index<Text> }

pub ReportIndexes is store.Indexes<Text, Report> {
  fn add_keys(edit self, _id: Text, report: Report) { @pantry.add(report.pantry) }
}

// How many packages of one stock a pantry has answered for, in the returns and reports that
// aren't cancelled. Those pile up for good, so they're added up here. Its key is the pantry and the
// stock.
pub data Answers {
  returned: Size = 0,
  reported: Map<Text, Reported> = Map(),  // by receipt
}

pub data Reported { destroyed: Size = 0, handed_out: Size = 0 }
pub type AnswersKey = (Text, Text)

pub fn Answers.reported_of(self, receipt: Str) -> Reported {
  @reported.get(receipt) else Reported {}
}

// How many of `sent` packages still have to be answered for, as to this receipt's food.
pub fn Answers.outstanding(self, sent: Int, receipt: Str) -> Int {
  Reported { destroyed, handed_out } = @reported_of(receipt)
  sent - @returned - destroyed - handed_out
}

// The smallest `outstanding` of any food in the stock.
pub fn Answers.whole_packages(self, sent: Int) -> Int {
  claim every receipt: Text { result <= @exact_outstanding(sent, receipt) }
  claim any receipt: Text { result >= @exact_outstanding(sent, receipt) }

  var fewest = sent - @returned
  spec var witness: Text = ""
  for receipt, _ in @reported {
    invariant fewest >= @exact_outstanding(sent, witness) and fewest <= sent - @returned

    spec witness = if @exact_outstanding(sent, receipt) < fewest { receipt } else { witness }
    fewest = min(fewest, @outstanding(sent, receipt))
  }

  fewest
}

pub spec fn Answers.exact_outstanding(self, sent: Int, receipt: Str) -> Int {
  counts = @reported.get(receipt) else return sent - @returned
  sent - @returned - counts.destroyed - counts.handed_out
}

// Adds to the count of the item's receipt and outcome.
pub fn Answers.count(edit self, item: ReportItem, packages: Int) {
  var counts = @reported_of(item.receipt)
  match item.outcome {
    :destroyed => counts.destroyed += packages
    :handed_out => counts.handed_out += packages
  }

  @reported[item.receipt] = counts
}

pub data Discard { batch: Text, quantity: Quantity, reason: Name, at: Moment }

pub data Pantry { name: Text }

pub type Status = draft | accepted | withdrawn

pub data Recall {
  title: Name,
  status: Status = :draft,
  uploaded_at: Moment,
  accepted_at: Moment? = none,
  withdrawn_at: Moment? = none,
}

// A line's key is its recall and its position there.
pub type LineKey = (Text, Int)
pub data LineIndexes { product_and_recall: store.Index<(Text, Text)> }

pub LineIndexes is store.Indexes<LineKey, Line> {
  fn add_keys(edit self, key: LineKey, line: Line) {
    (recall, _) = key
    @product_and_recall.add((line.product.key, recall))
  }
}

// A product that an accepted recall names (see in_force.stet).
pub type ProductAndRecall = (Text, Text)
pub data InForceIndexes { shortened: store.Index<Text> }

pub InForceIndexes is store.Indexes<ProductAndRecall, ()> {
  fn add_keys(edit self, key: ProductAndRecall, _row: ()) {
    (product, _) = key
    if codes.shortened(product) is some(short) { @shortened.add(short) }
  }
}

// How far this start has got in filling `in_force`. It goes through the recalls by their ids.
pub type Restored = nothing | through(Text) | all

pub type State {
  pub pantries: store.Table<Text, Pantry> = store.Table(),  // by the id of the pantry's account
  pub receipts: store.Table<Text, Receipt> = store.Table(),
  pub repackings: store.Table<Text, Repacking> = store.Table(),
  pub batches: store.Table<Text, Batch> = store.Table(),  // by receipt or repacking
  pub deliveries: Deliveries = store.Table(),
  pub returns: Returns = store.Table(),
  pub reports: store.Table<Text, Report, store.InMemory, ReportIndexes> = store.Table(),
  pub answers: store.Table<AnswersKey, Answers> = store.Table(),
  pub discards: store.Table<Text, Discard> = store.Table(),
  pub recalls: store.Table<Text, Recall> = store.Table(),
  pub lines: store.Table<LineKey, Line, store.InMemory, LineIndexes> = store.Table(),
  pub in_force: store.Table<ProductAndRecall, (), store.Unsaved, InForceIndexes> = store.Table(),
  pub restored: store.Table<Int, Restored, store.Unsaved> = store.Table(),  // at most one row
}

pub State is store.Tables

pub const database = saved_state.Database<State>.new()

// These look up an id that another row holds. Rows are never removed.
pub fn State.receipt(self, id: Str) -> Receipt {
  @receipts.get(id) else panic("a row names a receipt that doesn't exist")
}

pub fn State.batch(self, id: Str) -> Batch {
  @batches.get(id) else panic("a row names a batch that doesn't exist")
}

// How many of a receipt's units are in this batch's packages, wherever those are now.
pub spec fn Batch.units_of(self, receipt: Str) -> Int {
  (@contents.get(receipt) else 0) * (@on_hand + @shipped + @discarded)
}

pub spec fn State.units_of(self, receipt: Str) -> Int {
  @batches.sum(batch => batch.units_of(receipt))
}

pub spec fn State.units_in(self, id: Str, receipt: Str) -> Int {
  batch = @batches.row(id) else return 0
  batch.units_of(receipt)
}

// Every unit that was received is counted once.
pub spec fn State.is_balanced(self) -> Bool {
  every id: Text { @units_of(id) == (@receipts.row(id)?.quantity else 0) }
}

pub proof fn new_state_is_balanced() { claim State {}.is_balanced() }
