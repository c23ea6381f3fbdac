// Compares the whole service with a plain model, which keeps every package and every unit in it,
// and has small numbers for codes and dates. The model calls nothing of the service's.
import error
import time { Date }
import ./codes { LotCode, ProductCode }
import ./ledger
import ./matching { Label, Line }
import ./progress
import ./pull_list
import ./quarantine
import ./reports
import ./returns
import ./state {
  Discard, Pantry, Portion, Recall, Receipt, Repacking, Report, ReportItem, State, Status,
}
import ./sweep { Sweep, Units }

type Small = Int where 0 <= it <= 2
type Count = Int where 1 <= it <= 3

type Stamp = (Small, Small)  // a lot's letter and its number

// The ends of `between` are put in order only if they have the same letter.
type Lots = all | between(Stamp, Stamp) | from(Stamp) | up_to(Stamp)

table Food        | code: Int {
  beans           | 12_345_678
  other_beans     | 12_345_679
  beans_cut       | 1_234_567
  beans_cut_twice | 123_456
  rice            | 222
}

data Tin { food: Food, lot: Stamp?, day: Small? }
data Notice { food: Food, lots: Lots, days: (Small, Small)? }

// The u8s pick one of the batches that the pantry was sent, and one of the units in its packages.
data Answer { stock: u8, food: u8, count: Count, is_destroyed: Bool }

// A u8 picks one of the batches, recalls, reports or returns that there are. A Bool picks north or
// south.
type Step =
  | receive(Tin)
  | repack(Count, (u8, Count), (u8, Count))
  | unpack(u8, Count)
  | ship(u8, Count, Bool)
  | discard(u8, Count)
  | upload(Notice, Notice)
  | accept(u8)
  | withdraw(u8)
  | take_back(u8, Count, Bool)
  | report(Answer, Answer?, Bool)
  | cancel(u8)
  | cancel_return(u8)
  | correct_return(u8, u8, Count, Bool)

const tins_in_a_receipt = 30

// ## The model

type Place = warehouse | north | south | bin

fn pantry_at(is_north: Bool) -> Place {
  if is_north { :north } else { :south }
}

// `tins` has the position in `Model.receipts` of each unit inside.
data Package { batch: Int, tins: List<Int>, place: Place = :warehouse }

// One package in a report.
data Mark { report: Int, place: Place, batch: Int, tin: Int, is_destroyed: Bool }

// `package` is as each one was just before it came back.
data Return { package: Package, count: Count, is_cancelled: Bool = false }

data Model {
  receipts: List<(Int, Tin)> = [],  // with the batch that has its loose units
  packages: List<Package> = [],
  batch_count: Int = 0,
  recalls: List<(Status, List<Notice>)> = [],
  sent: List<Package> = [],  // a copy of each package as it was shipped
  returns: List<Return> = [],
  marks: List<Mark> = [],
  report_count: Int = 0,
}

fn is_within(value: Small, range: (Small, Small)?) -> Bool {
  (a, b) = range else return true
  min(a, b) <= value <= max(a, b)
}

// 0 is clear, 1 is possibly affected and 2 is affected.
fn lot_risk(stamp: Stamp?, lots: Lots) -> Int {
  lot = stamp else return if lots is :all { 2 } else { 1 }
  (is_inside, may_clear) = match lots {
    :all => (true, false)
    :between(a, b) => (a <= lot <= b or (a.0 == b.0 and b <= lot <= a), a.0 == b.0)
    :from(first) => (first <= lot, lot.0 == first.0)
    :up_to(last) => (lot <= last, lot.0 == last.0)
  }

  if is_inside { 2 } else if may_clear { 0 } else { 1 }
}

fn code_risk(a: Int, b: Int) -> Int {
  if a == b { 2 } else if max(a, b) / 10 == min(a, b) and min(a, b) >= 1_000_000 { 1 } else { 0 }
}

fn risk(tin: Tin, notice: Notice) -> Int {
  if tin.day is some(day) and not is_within(day, notice.days) { return 0 }
  day_risk = if tin.day is none and notice.days is not none { 1 } else { 2 }
  min(code_risk(tin.food.code, notice.food.code), min(lot_risk(tin.lot, notice.lots), day_risk))
}

fn Model.risk_of(self, tins: [Int], notices: [Notice]) -> Int {
  tins.flat_map(at => notices.map(notice => risk(@receipts[at].1, notice))).max() else 0
}

fn Model.in_force(self) -> List<Notice> {
  @recalls.filter(recall => recall.0 is :accepted).flat_map(recall => recall.1)
}

// Returns none if there's no such package in the warehouse.
fn Model.pick(edit self, batch: Int, must_be_clear: Bool) -> Package? {
  at = try @packages.find_where(each => each.batch == batch and each.place is :warehouse)
  if must_be_clear and @risk_of(@packages[at].tins, @in_force()) > 0 { return none }
  @packages.remove(at)
}

fn Model.send(edit self, batch: Int, count: Int, place: Place) -> Bool {
  for _ in 0..count {
    package = @pick(batch, place is not :bin) else return false
    @packages.push(Package { ..package, place })
    @sent.push(Package { ..package, place })
  }

  true
}

fn Model.pick_sent(self, place: Place, pick: u8) -> Package? {
  sent = @sent.filter(each => each.place == place)
  if sent.is_empty() { none } else { sent[pick % sent.size] }
}

fn Model.returned(self, is_cancelled: Bool = false) -> List<Package> {
  chosen = @returns.filter(each => each.is_cancelled == is_cancelled)
  chosen.flat_map(each => List.filled(each.count, each.package))
}

fn count_like(packages: [Package], package: Package) -> Int {
  packages.count(each => each == package)
}

fn Model.marks_on(self, package: Package, tin: Int) -> List<Mark> {
  @marks.filter(mark => (mark.place, mark.batch, mark.tin) == (package.place, package.batch, tin))
}

fn Model.outstanding(self, package: Package, tin: Int) -> Int {
  count_like(@packages, package) - @marks_on(package, tin).size
}

fn Model.answer(edit self, answer: Answer, place: Place) -> Bool {
  package = @pick_sent(place, answer.stock) else return false
  tin = package.tins[answer.food % package.tins.size]
  if @risk_of([tin], @in_force()) == 0 or @outstanding(package, tin) < answer.count { return false }
  mark = Mark {
    report: @report_count,
    place,
    batch: package.batch,
    tin,
    is_destroyed: answer.is_destroyed,
  }

  @marks.grow_by(answer.count, mark)
  true
}

fn Model.take_back(edit self, pick: u8, count: Count, place: Place) -> Bool {
  package = @pick_sent(place, pick) else return false
  for _ in 0..count {
    if package.tins.any(tin => @outstanding(package, tin) == 0) { return false }
    @packages[@packages.find(package) else panic("it's outstanding")].place = :warehouse
  }

  @returns.push(Return { package, count })
  true
}

fn both(first: Answer, second: Answer?) -> List<Answer> {
  if second is some(answer) { [first, answer] } else { [first] }
}

// Returns false if the step is refused, and the caller then throws the model away.
fn Model.apply(edit self, step: Step) -> Bool {
  match step {
    :receive(tin) => {
      @packages.grow_by(tins_in_a_receipt, Package { batch: @batch_count, tins: [@receipts.size] })
      @receipts.push((@batch_count, tin))
      @batch_count += 1
    }
    :repack(count, a, b) => {
      for _ in 0..count {
        var tins = List<Int>()
        for (pick, each) in [a, b] {
          for _ in 0..each {
            tins += (@pick(pick % @batch_count, true) else return false).tins
          }
        }

        @packages.push(Package { batch: @batch_count, tins })
      }

      @batch_count += 1
    }
    :unpack(pick, count) => for _ in 0..count {
      box = @pick(pick % @batch_count, false) else return false
      if @receipts.any(receipt => receipt.0 == box.batch) { return false }
      for at in box.tins {
        @packages.push(Package { batch: @receipts[at].0, tins: [at] })
      }
    }
    :ship(pick, count, is_north) => return @send(pick % @batch_count, count, pantry_at(is_north))
    :discard(pick, count) => return @send(pick % @batch_count, count, :bin)
    :upload(a, b) => @recalls.push((:draft, [a, b]))
    :accept(pick) => {
      if @recalls[pick % @recalls.size].0 is :withdrawn { return false }
      @recalls[pick % @recalls.size].0 = :accepted
    }
    :withdraw(pick) => @recalls[pick % @recalls.size].0 = :withdrawn
    :take_back(pick, count, is_north) => return @take_back(pick, count, pantry_at(is_north))
    :report(first, second, is_north) => {
      for answer in both(first, second) {
        if not @answer(answer, pantry_at(is_north)) { return false }
      }

      @report_count += 1
    }
    :cancel(pick) => {
      if @report_count == 0 { return false }
      cancelled = pick % @report_count
      @marks.retain(mark => mark.report != cancelled)
    }
    :cancel_return(pick) => {
      if @returns.is_empty() { return false }
      at = pick % @returns.size
      Return { package, count, is_cancelled } = copy @returns[at]
      if is_cancelled { return true }
      for _ in 0..count {
        shelved = @pick(package.batch, false) else return false
        @packages.push(Package { ..shelved, place: package.place })
      }

      @returns[at].is_cancelled = true
    }
    :correct_return(wrong, pick, count, is_north) => {
      if @returns.is_empty() { return false }
      at = wrong % @returns.size
      undone = copy @returns[at]
      if undone.is_cancelled { return false }
      @returns[at].is_cancelled = true

      // Those packages never left the pantry, so the shelves end with that many fewer.
      @packages.grow_by(undone.count, undone.package)
      if not @take_back(pick, count, pantry_at(is_north)) { return false }
      for _ in 0..undone.count { _ = @pick(undone.package.batch, false) else return false }
    }
  }

  true
}

// ## The same steps in the service

fn id_of(number: Int) -> Text { number.zero_pad(4) }
fn date(day: Small) -> Date { Date.of(2027, 1, 1 + day) else panic("that's a date") }

fn lot(stamp: Stamp) -> LotCode {
  LotCode.read("{["K", "L", "M"][stamp.0]}{9 + stamp.1}") else panic("that's a lot")
}

fn product(food: Food) -> ProductCode {
  ProductCode.read("{food.code}") else panic("that's a product")
}

fn line(notice: Notice) -> Line {
  ends: (Stamp?, Stamp?) = match notice.lots {
    :all => (none, none)
    :between(a, b) => if a <= b or a.0 != b.0 { (a, b) } else { (b, a) }
    :from(first) => (first, none)
    :up_to(last) => (none, last)
  }

  Line {
    product: product(notice.food),
    lot_from: ends.0.map(stamp => lot(stamp)),
    lot_to: ends.1.map(stamp => lot(stamp)),
    date_from: notice.days.map(((a, b)) => date(min(a, b))),
    date_to: notice.days.map(((a, b)) => date(max(a, b))),
  }
}

// The service's ids for what an answer picks. It's the first receipt if nothing was sent.
fn report_item(model: Model, answer: Answer, place: Place) -> ReportItem {
  package = model.pick_sent(place, answer.stock) else Package { batch: 0, tins: [0] }
  ReportItem {
    stock: id_of(package.batch),
    receipt: id_of(model.receipts[package.tins[answer.food % package.tins.size]].0),
    outcome: if answer.is_destroyed { :destroyed } else { :handed_out },
    quantity: answer.count,
  }
}

// The model only says what a step picks.
fn apply(edit state: State, model: Model, step: Step) fails error.Error {
  (batches, uploads, at) = (state.batches.size(), state.recalls.size(), Moment.epoch())
  match step {
    :receive(tin) => {
      label = Label {
        product: product(tin.food),
        lot: tin.lot.map(stamp => lot(stamp)),
        date: tin.day.map(n => date(n)),
      }

      receipt = Receipt { name: "Tin", donor: none, label, quantity: tins_in_a_receipt, at }
      ledger.receive(edit state, id_of(batches), receipt)
    }
    :repack(quantity, a, b) => {
      each_box =
        [a, b].map(((pick, count)) => Portion { batch: id_of(pick % batches), quantity: count })
      ledger.repack(edit state, id_of(batches), Repacking { name: "Box", each_box, quantity, at })
    }
    :unpack(pick, quantity) => ledger.unpack(edit state, id_of(pick % batches), quantity)
    :ship(pick, quantity, is_north) => {
      pantry = if is_north { "north" } else { "south" }
      items = [Portion { batch: id_of(pick % batches), quantity }]
      ledger.ship(edit state, id_of(state.deliveries.size()), pantry, items, at)
    }
    :discard(pick, quantity) => {
      discarded = Discard { batch: id_of(pick % batches), quantity, reason: "Dented", at }
      ledger.discard(edit state, id_of(state.discards.size()), discarded)
    }
    :upload(a, b) => {
      state.recalls.insert(id_of(uploads), Recall { title: "Recall", uploaded_at: at })
      for position, notice in [a, b] {
        state.lines.insert((id_of(uploads), position), line(notice))
      }
    }
    :accept(pick) => _ = quarantine.accept(edit state, id_of(pick % uploads), at)
    :withdraw(pick) => _ = quarantine.withdraw(edit state, id_of(pick % uploads), at)
    :take_back(pick, quantity, is_north) => {
      place = pantry_at(is_north)
      items = [Portion { batch: id_of(model.pick_sent(place, pick)?.batch else 0), quantity }]
      returns.take_back(edit state, id_of(state.returns.size()), place.name, items, at)
    }
    :report(first, second, is_north) => {
      place = pantry_at(is_north)
      items = both(first, second).map(answer => report_item(model, answer, place))
      report = Report { pantry: place.name, items, by: "ann", at }
      reports.save(edit state, id_of(state.reports.size()), report)
    }
    :cancel(pick) => _ = reports.cancel(edit state, id_of(pick % max(state.reports.size(), 1)))
    :cancel_return(pick) =>
      returns.cancel_return(edit state, id_of(pick % max(state.returns.size(), 1)))
    :correct_return(wrong, pick, quantity, is_north) => {
      (place, count) = (pantry_at(is_north), state.returns.size())
      items = [Portion { batch: id_of(model.pick_sent(place, pick)?.batch else 0), quantity }]
      returns.correct_return(
        edit state,
        id_of(wrong % max(count, 1)),
        id_of(count),
        place.name,
        items,
        at,
      )
    }
  }
}

// ## Comparing them

fn Model.stock_in(self, place: Place, notices: [Notice]) -> List<(Text, Int, Int)> {
  @stock_among(@packages, place, notices)
}

// Each batch that has some of these packages in this place, with how many and their risk.
fn Model.stock_among(
  self,
  packages: [Package],
  place: Place,
  notices: [Notice],
) -> List<(Text, Int, Int)> {
  groups = packages.filter(each => each.place == place).group_by(each => each.batch)
  groups.map((batch, all) => (id_of(batch), Int(all.size), @risk_of(all[0].tins, notices))).sorted()
}

fn Model.units(self, notices: [Notice], level: Int) -> Units {
  counts = Place.all.map(place => {
    there = @packages.filter(each => each.place == place).flat_map(each => each.tins)
    there.count(at => @risk_of([at], notices) == level)
  })

  Units {
    received: counts.sum(),
    on_hand: counts[0],
    shipped: counts[1] + counts[2],
    discarded: counts[3],
  }
}

fn expect_same_sweep(model: Model, found: Sweep, notices: [Notice]) {
  expect found.totals.affected == model.units(notices, 2)
  expect found.totals.possibly_affected == model.units(notices, 1)

  held = model.stock_in(:warehouse, model.in_force()).filter(each => each.2 > 0).map(each => each.0)
  for level, group in [found.stock.clear, found.stock.possibly_affected, found.stock.affected] {
    expect group.map(each => (each.id, each.on_hand, Int(level)))
      == model.stock_in(:warehouse, notices).filter(each => each.2 == level)
    expect group.all(each => each.quarantined == held.has(each.id))
  }

  for place in [Place.north, Place.south] {
    sent = found.shipments.filter(each => each.pantry == place.name).group_by(each => each.stock)
    expect sent.map((id, all) => (id, all.sum(each => each.quantity), Int(all[0].verdict))).sorted()
      == model.stock_among(model.sent, place, notices).filter(each => each.2 > 0)

    for is_cancelled in [false, true] {
      back = found.returns
        .filter(each => each.pantry == place.name and each.cancelled == is_cancelled)
        .group_by(each => each.stock)
      expect back
          .map((id, all) => (id, all.sum(each => each.quantity), Int(all[0].verdict)))
          .sorted()
        == model.stock_among(model.returned(is_cancelled), place, notices)
          .filter(each => each.2 > 0)
    }
  }
}

// The packages like this one that were sent, returned, destroyed and handed out, and the rest.
fn Model.counts(self, package: Package, tin: Int) -> List<Int> {
  marks = @marks_on(package, tin)
  [
    count_like(@sent, package),
    count_like(@returned(), package),
    marks.count(mark => mark.is_destroyed),
    marks.count(mark => not mark.is_destroyed),
    @outstanding(package, tin),
  ]
}

// One package of each batch that the pantry was sent, paired with each unit in it that's at risk.
fn Model.at_risk(self, place: Place, notices: [Notice]) -> List<(Package, Int)> {
  var kinds = List<Package>()
  for package in @sent.filter(each => each.place == place) { kinds.push_unique(package) }
  kinds.flat_map(package => {
    package.tins.filter(tin => @risk_of([tin], notices) > 0).map(tin => (package, tin))
  })
}

fn expect_same_pull_list(model: Model, state: State, place: Place) {
  items = pull_list.pull_list(state, place.name, all: true).items
  expect items.map(item => (item.stock, item.quantity, Int(item.verdict))).sorted()
    == model.stock_among(model.sent, place, model.in_force()).filter(each => each.2 > 0)

  var foods = model.at_risk(place, model.in_force())
    .map(
      ((package, tin)) => (
        id_of(package.batch),
        id_of(model.receipts[tin].0),
        model.counts(package, tin),
      )
    )
    .sorted()
  foods.dedup()
  listed = items.flat_map(item => item.look_for.map(food => {
    counts: List<Int> = [
      item.quantity,
      item.returned,
      food.destroyed,
      food.handed_out,
      food.outstanding,
    ]
    (item.stock, food.receipt, counts)
  }))

  expect listed.sorted() == foods
  expect pull_list.pull_list(state, place.name, all: false).items
    == items.filter(item => foods.any(food => food.0 == item.stock and food.2[4] > 0))
}

fn added(rows: [List<Int>]) -> List<Int> { List.filled_by(5, at => rows.sum(row => row[at])) }

fn expect_same_progress(model: Model, found: progress.Progress, status: Status, notices: [Notice]) {
  var pantries = [Place.north, Place.south]
    .map(
      place => (
        place.name,
        added(model.at_risk(place, notices).map(((package, tin)) => model.counts(package, tin))),
      )
    )
    .filter(each => each.1[0] > 0)
  pantries.sort_by(each => -each.1[4])
  expect found.pantries.size == pantries.size
  for at, each in found.pantries {
    expect each.pantry_name == pantries[at].0
    expect [each.sent, each.returned, each.destroyed, each.handed_out, each.outstanding]
      == pantries[at].1
  }

  progress.Counts { sent, returned, destroyed, handed_out, outstanding } = found.totals
  expect [sent, returned, destroyed, handed_out, outstanding] == added(pantries.map(each => each.1))
  expect found.on_hand == model.units(notices, 1).on_hand + model.units(notices, 2).on_hand
  expect found.complete == (status is :accepted and outstanding == 0 and found.on_hand == 0)
}

// These come first, so that a step always has something to pick.
const opening: [Step] = [
  :receive(Tin { food: :beans, lot: (1, 1), day: none }),
  :receive(Tin { food: :rice, lot: none, day: 1 }),
  :repack(3, (0, 2), (1, 1)),
  :upload(
    Notice { food: :beans, lots: :between((1, 0), (1, 1)), days: none },
    Notice { food: :beans, lots: :between((1, 2), (1, 2)), days: (0, 0) },
  ),
]

fn expect_agreement(steps: [Step]) {
  var model = Model {}, state = State {}
  for name in ["north", "south"] { state.pantries.insert(name, Pantry { name }) }
  for step in steps {
    var next_model = copy model, next_state = copy state, is_done = true
    apply(edit next_state, model, step) catch _ { is_done = false }
    expect next_model.apply(step) == is_done
    if is_done {
      model = next_model
      state = next_state
    }
  }

  for at, (status, notices) in model.recalls {
    expect_same_sweep(model, sweep.sweep(state, id_of(at)), notices)
    expect_same_progress(model, progress.progress(state, id_of(at)), status, notices)
  }

  for place in [Place.north, Place.south] { expect_same_pull_list(model, state, place) }
}

test "sweeps, quarantines and pull lists agree with a plain model" (steps: List<Step>) {
  expect_agreement(opening + steps)
}

// Few drawn runs would get as far as a report by themselves.
const recalled_at_pantries: [Step] = [
  :ship(2, 2, true),
  :ship(2, 1, false),
  :ship(0, 3, true),
  :ship(1, 3, false),
  :accept(0),
  :report(Answer { stock: 0, food: 0, count: 1, is_destroyed: true }, none, true),
]

test "reports, returns and progress agree with a plain model" (steps: List<Step>) {
  expect_agreement(opening + recalled_at_pantries + steps)
}

// One box came back from each pantry, and one of the two has been discarded. So only one of those
// returns can be cancelled, unless more boxes come back.
const returned_by_pantries: [Step] = [
  :take_back(0, 1, true),
  :take_back(0, 1, false),
  :take_back(2, 2, true),
  :discard(2, 1),
]

test "cancelled returns agree with a plain model" (steps: List<Step>, last: u8) {
  expect_agreement(
    opening + recalled_at_pantries + returned_by_pantries + steps + [:cancel_return(last)]
  )
}

test "corrected returns agree with a plain model" (
  corrections: List<(u8, u8, Count, Bool)>,
  steps: List<Step>,
) {
  corrected = corrections.map(((wrong, pick, count, is_north)) => {
    Step.correct_return(wrong, pick, count, is_north)
  })

  expect_agreement(opening + recalled_at_pantries + returned_by_pantries + corrected + steps)
}

// Each kind of beans is at a pantry, and the drawn recall is in force.
test "near codes agree with a plain model" (first: Notice, second: Notice, steps: List<Step>) {
  foods = [Food.other_beans, Food.beans_cut, Food.beans_cut_twice]
  received = foods.map(food => Step.receive(Tin { food, lot: (1, 1), day: 1 }))
  shipped = List.filled_by(6, batch => Step.ship(u8(batch), 2, true))
  expect_agreement(opening + received + shipped + [:upload(first, second), :accept(1)] + steps)
}
