// What a pantry has to take off its shelves, under all of the accepted recalls.
part proofs/cancelled_returns, proofs/privacy, proofs/pull_list

import error
import json { Json }
import server/http { Request, Response, SignedIn, Staff }
import server/verbs { Verbs }
import ./ledger
import ./matching { is_worst_of, Label, Verdict, worst }
import ./paging
import ./pantry_stock { outstanding, reported, returned }
import ./quarantine { Holds, is_quarantined, verdict_in_force }
import ./reports
import ./returns
import ./state { Answers, Batch, database, Delivery, ItemKey, Portion, Report, Reported, State }

pub fn add_routes(edit router: http.Router<Text>) {
  router.with(paging.unpaged, group => {
    group.read("GET /pull-list", show_own)
    group.read("GET /pantries/:id/pull-list", show_any)
  })
}

// `all` also lists the items in which nothing recalled is outstanding.
data Wanted is http.Query { all: Bool = false }

fn show_own(caller: SignedIn<Text>, request: Request, wanted: Wanted) -> Response {
  claim before own_pull_list(_, id, _) { id == caller.id }
  claim before pull_list(_, id, _) { id == caller.id }

  database.read(request, state => http.json_of(200, own_pull_list(state, caller.id, wanted.all)))
}

// proofs/privacy.stet proves that this reveals nothing about another pantry, so put new logic here
// and not in the handler.
fn own_pull_list(state: State, caller: Str, all: Bool) -> PullList {
  claim fails == (state.pantries.row(caller) is none)
  claim if succeeds { identical(result, pull_list(state, caller, all)) }

  if not state.pantries.has(caller) { fail error.forbidden("only a pantry has a pull list") }
  pull_list(state, caller, all)
}

fn show_any(_: Staff<Text>, request: Request, id: Str, wanted: Wanted) -> Response {
  database.read(request, state => http.json_of(200, pull_list(state, id, wanted.all)))
}

// It isn't sent in pages, since a pantry that read only the first would leave food on its shelves.
pub data PullList is Json { pantry: Text, items: List<Item> }

// `quantity` is how many packages of this stock the pantry was sent in all, counting those that
// it `returned`.
pub data Item {
  stock: Text,
  name: Text,
  quantity: Int,
  returned: Int,
  verdict: Verdict,
  look_for: List<Recalled>,
  shipments: List<Shipped>,
}

// `units` is how many are in each package. The other counts are of packages.
pub data Recalled {
  receipt: Text,
  name: Text,
  label: Label,
  units: Int,
  verdict: Verdict,
  recalls: List<Notice>,
  destroyed: Int,
  handed_out: Int,
  outstanding: Int,
}

pub data Notice { id: Text, title: Text }
pub data Shipped { id: Text, at: Moment, quantity: Int }

pub fn pull_list(state: State, pantry_id: Str, all: Bool) -> PullList {
  claim fails == (state.pantries.row(pantry_id) is none)

  // Whatever the pantry was sent that's recalled is on its list, until it's reported or returned.
  claim if succeeds {
    every key: ItemKey {
      if key.0 == pantry_id
          and state.deliveries.row(key) is some(delivery)
          and is_quarantined(state, delivery.batch) {
        result.items.count(item => item.stock == delivery.batch)
          == if all or is_unfinished(state, pantry_id, delivery.batch) { 1 } else { 0 }
      }
    }
  }

  // Nothing else is, and each item has all of its shipments and its full quantity.
  claim if succeeds {
    every item in result.items {
      is_quarantined(state, item.stock)
        and are_shipments_of(item.shipments, state, pantry_id, item.stock)
        and item.quantity == sent_to(state, pantry_id, item.stock).sum(row => row.1.quantity)
    }
  }

  claim if succeeds {
    every item in result.items {
      item.says_what_to_look_for(state) and item.has_counts_of(state, pantry_id)
    }
  }

  pantry = error.found(state.pantries.get(pantry_id))
  items = all_items(state, pantry_id)
  prove every item in items {
    item.is_unfinished() == is_unfinished(state, pantry_id, item.stock)
  }

  PullList { pantry: pantry.name, items: if all { items } else { unfinished_among(items) } }
}

fn all_items(state: State, pantry: Str) -> List<Item> {
  claim every key: ItemKey {
    if key.0 == pantry
        and state.deliveries.row(key) is some(delivery)
        and is_quarantined(state, delivery.batch) {
      result.count(item => item.stock == delivery.batch) == 1
    }
  }

  claim every item in result {
    is_quarantined(state, item.stock)
      and are_shipments_of(item.shipments, state, pantry, item.stock)
      and item.quantity == sent_to(state, pantry, item.stock).sum(row => row.1.quantity)
      and item.says_what_to_look_for(state)
  }

  claim every item in result { item.has_counts_of(state, pantry) }

  parcels = recalled_parcels(state, pantry)
  items = describe_all(state, parcels)
  prove every item in items {
    item.quantity == sent_to(state, pantry, item.stock).sum(row => row.1.quantity)
  }

  prove every item in items {
    item.quantity == pantry_stock.sent(state, pantry, item.stock)
  }

  items
}

// ## What's outstanding

spec fn is_unfinished(state: State, pantry: Str, stock: Str) -> Bool {
  batch = state.batches.row(stock) else return false
  any id, _ in batch.contents {
    quarantine.is_receipt_recalled(state, id) and outstanding(state, pantry, stock, id) > 0
  }
}

spec fn Item.is_unfinished(self) -> Bool {
  any each in @look_for { each.outstanding > 0 }
}

fn unfinished_among(take items: List<Item>) -> List<Item> {
  claim identical(result, (old items).filter(item => item.is_unfinished()))

  items.retain(item => item.look_for.any(each => each.outstanding > 0))
  items
}

spec fn Item.has_counts_of(self, state: State, pantry: Str) -> Bool {
  @returned == returned(state, pantry, @stock) and every each in @look_for {
    each.destroyed == reported(state, pantry, @stock, each.receipt, :destroyed)
      and each.handed_out == reported(state, pantry, @stock, each.receipt, :handed_out)
      and each.outstanding == outstanding(state, pantry, @stock, each.receipt)
  }
}

// ## What the pantry was sent

type DeliveryRow = (ItemKey, Delivery)

// All that a pantry was sent of one batch, and what it has answered for.
data Parcel {
  stock: Text,
  name: Text,
  contents: Map<Text, Size>,
  shipments: List<Shipped>,
  answers: Answers,
}

spec fn own_rows(state: State, pantry: Str) -> [DeliveryRow] {
  state.deliveries.entries().filter(row => row.0.0 == pantry)
}

spec fn recalled_rows(state: State, pantry: Str) -> [DeliveryRow] {
  own_rows(state, pantry).filter(row => is_quarantined(state, row.1.batch))
}

spec fn sent_to(state: State, pantry: Str, stock: Str) -> [DeliveryRow] {
  own_rows(state, pantry).filter(row => row.1.batch == stock)
}

spec fn are_shipments_of(shipments: [Shipped], state: State, pantry: Str, stock: Str) -> Bool {
  sent = sent_to(state, pantry, stock)
  sent.size > 0
    and shipments
      == sent.map(row => Shipped { id: row.0.1, at: row.1.at, quantity: row.1.quantity })
}

fn deliveries_to(state: State, pantry: Str) -> List<DeliveryRow> {
  claim identical(result, own_rows(state, pantry))

  sent = state.deliveries.all().under(pantry).to_list()
  proof only_one_list_has_these_rows(sent, state, pantry)
  sent
}

fn recalled_deliveries(state: State, pantry: Str) -> List<DeliveryRow> {
  claim identical(result, recalled_rows(state, pantry))

  var sent = deliveries_to(state, pantry)
  quarantined = quarantine.quarantined_among(state, sent.map(row => row.1.batch))
  sent.retain(row => quarantined.has(row.1.batch))
  sent
}

fn recalled_parcels(state: State, pantry: Str) -> List<Parcel> {
  claim every key: ItemKey {
    if key.0 == pantry
        and state.deliveries.row(key) is some(delivery)
        and is_quarantined(state, delivery.batch) {
      result.count(parcel => parcel.stock == delivery.batch) == 1
    }
  }

  claim every parcel in result {
    is_quarantined(state, parcel.stock)
      and state.batches.row(parcel.stock)?.name == parcel.name
      and identical(state.batches.row(parcel.stock)?.contents, some(parcel.contents))
      and are_shipments_of(parcel.shipments, state, pantry, parcel.stock)
      and identical(parcel.answers, state.answers.row((pantry, parcel.stock)) else Answers {})
  }

  by_batch = recalled_deliveries(state, pantry).group_by(row => row.1.batch)
  prove every id, _ in by_batch { is_quarantined(state, id) }
  prove every id, rows in by_batch { identical(rows, sent_to(state, pantry, id)) } by {
    a_group_has_all_that_was_sent(own_rows(state, pantry), state, id)
  }

  proof own_rows_are_complete(state, pantry)
  prove every row in own_rows(state, pantry) {
    if is_quarantined(state, row.1.batch) { by_batch.has(row.1.batch) }
  }

  parcels = by_batch.map((id, rows) => parcel(state, pantry, id, rows))
  prove parcels.map(parcel => parcel.stock) == by_batch.keys()
  prove every id, _ in by_batch { by_batch.keys().count_of(id) == 1 }
  prove every id, _ in by_batch { parcels.count(parcel => parcel.stock == id) == 1 }
  parcels
}

fn parcel(state: State, pantry: Str, stock: Str, rows: [DeliveryRow]) -> Parcel {
  Batch { name, contents, .. } = state.batch(stock)
  shipments = rows.map(((key, delivery)) => Shipped {
    id: key.1,
    at: delivery.at,
    quantity: delivery.quantity,
  })

  answers = pantry_stock.answers_for(state, pantry, stock)
  Parcel { stock, name, contents, shipments, answers }
}

// ## What's recalled in it

spec fn Item.says_what_to_look_for(self, state: State) -> Bool {
  batch = state.batches.row(@stock) else return false
  @name == batch.name and @describes(batch.contents, state)
}

spec fn Item.describes(self, contents: Map<Text, Size>, state: State) -> Bool {
  (every id, units in contents {
    if quarantine.is_receipt_recalled(state, id) {
      any each in @look_for { each.describes(id, units, state) }
    }
  })
    and (every each in @look_for {
      any id, units in contents {
        quarantine.is_receipt_recalled(state, id) and each.describes(id, units, state)
      }
    })
    and is_worst_of(@verdict, @look_for.map(each => each.verdict))
}

spec fn Recalled.describes(self, id: Str, units: Int, state: State) -> Bool {
  receipt = state.receipts.row(id) else return false
  (@receipt, @name) == (id, receipt.name)
    and identical(@label, receipt.label)
    and @units == units
    and @verdict is not :clear
    and (@verdict is :affected)
      == (any recall: Text { verdict_in_force(state, recall, id) is :affected })
    and every recall: Text {
      @recalls.any(notice => notice.id == recall)
        == (verdict_in_force(state, recall, id) is not :clear)
    }
}

// proofs/privacy.stet relies on this reading only receipts, recalls and what's in force. So it
// takes the contents from the parcels, and not from the batches.
fn describe_all(state: State, parcels: [Parcel]) -> List<Item> {
  claim result.size == parcels.size
  claim every id: Text {
    result.count(item => item.stock == id) == parcels.count(parcel => parcel.stock == id)
  }

  claim every at, item in result { item.is_made_from(parcels[at], state) }

  holds = quarantine.holds_on(state, quarantine.receipts_in(parcels, parcel => parcel.contents))
  parcels.map(parcel => describe(state, holds, parcel))
}

spec fn Item.is_made_from(self, parcel: Parcel, state: State) -> Bool {
  (@stock, @name) == (parcel.stock, parcel.name)
    and @shipments == parcel.shipments
    and @quantity == parcel.shipments.sum(shipped => shipped.quantity)
    and @describes(parcel.contents, state)
    and @returned == parcel.answers.returned
    and every each in @look_for { each.has_counts_in(parcel.answers, @quantity) }
}

spec fn Recalled.has_counts_in(self, answers: Answers, sent: Int) -> Bool {
  counts = answers.reported.get(@receipt) else Reported {}
  (@destroyed, @handed_out) == (counts.destroyed, counts.handed_out)
    and @outstanding == sent - answers.returned - @destroyed - @handed_out
}

fn describe(state: State, holds: Holds, parcel: Parcel) -> Item {
  proved require every id, _ in parcel.contents { quarantine.has_holds_on(holds, state, id) }
  claim result.is_made_from(parcel, state)

  quantity = parcel.shipments.sum(shipped => shipped.quantity)
  var look_for = List<Recalled>()
  for id, units in parcel.contents {
    if holds.get(id) is some(verdicts) {
      look_for.push(recalled(state, id, units, verdicts, parcel.answers, quantity))
    }
  }

  Item {
    stock: parcel.stock,
    name: parcel.name,
    quantity,
    returned: parcel.answers.returned,
    verdict: worst(look_for.map(each => each.verdict)),
    look_for,
    shipments: parcel.shipments,
  }
}

fn recalled(
  state: State,
  receipt_id: Str,
  units: Int,
  verdicts: Map<Text, Verdict>,
  answers: Answers,
  sent: Int,
) -> Recalled {
  proved require not verdicts.is_empty()
  proved require quarantine.are_verdicts_in_force(verdicts, state, receipt_id)
  claim result.describes(receipt_id, units, state) and result.has_counts_in(answers, sent)

  receipt = state.receipt(receipt_id)
  recalls = verdicts.map((id, _) => {
    Notice { id, title: state.recalls.get(id)?.title else panic("it's an accepted recall") }
  })

  Reported { destroyed, handed_out } = answers.reported_of(receipt_id)
  Recalled {
    receipt: receipt_id,
    name: receipt.name,
    label: receipt.label,
    units,
    verdict: worst(verdicts.values()),
    recalls,
    destroyed,
    handed_out,
    outstanding: answers.outstanding(sent, receipt_id),
  }
}
