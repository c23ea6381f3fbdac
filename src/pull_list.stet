// What a pantry has to take off its shelves, under all of the accepted recalls.
part privacy, proofs/pull_list

import error
import json { Json }
import server/http { Request, Response, SignedIn, Staff }
import server/verbs { Verbs }
import ./ledger
import ./matching { Label, Verdict, worse }
import ./paging
import ./quarantine { Holds, is_quarantined, verdict_in_force }
import ./state { Batch, database, Delivery, DeliveryKey, Portion, State }

pub fn add_routes(edit router: http.Router<Text>) {
  router.with(paging.unpaged, group => {
    group.read("GET /pull-list", show_own)
    group.read("GET /pantries/:id/pull-list", show_any)
  })
}

fn show_own(caller: SignedIn<Text>, request: Request) -> Response {
  claim before own_pull_list(_, id) { id == caller.id }
  claim before pull_list(_, id) { id == caller.id }

  database.read(request, state => http.json_of(200, own_pull_list(state, caller.id)))
}

// privacy.stet proves that this reveals nothing about another pantry, so put new logic here and not
// in the handler.
fn own_pull_list(state: State, caller: Str) -> PullList {
  claim fails == (state.pantries.row(caller) is none)
  claim if succeeds { identical(result, pull_list(state, caller)) }

  if not state.pantries.has(caller) { fail error.forbidden("only a pantry has a pull list") }
  pull_list(state, caller)
}

fn show_any(_: Staff<Text>, request: Request, id: Str) -> Response {
  database.read(request, state => http.json_of(200, pull_list(state, id)))
}

// It isn't sent in pages, since a pantry that read only the first would leave food on its shelves.
pub data PullList is Json { pantry: Text, items: List<Item> }

// `quantity` is how many packages of this stock the pantry was sent in all.
pub data Item {
  stock: Text,
  name: Text,
  quantity: Int,
  verdict: Verdict,
  look_for: List<Recalled>,
  shipments: List<Shipped>,
}

// `units` is how many are in each package.
pub data Recalled { name: Text, label: Label, units: Int, verdict: Verdict, recalls: List<Notice> }
pub data Notice { id: Text, title: Text }
pub data Shipped { id: Text, at: Moment, quantity: Int }

pub fn pull_list(state: State, pantry_id: Str) -> PullList {
  claim fails == (state.pantries.row(pantry_id) is none)

  // Whatever the pantry was sent that's recalled is on its list.
  claim if succeeds {
    every key: DeliveryKey {
      if key.0 == pantry_id
          and state.deliveries.row(key) is some(delivery)
          and is_quarantined(state, delivery.batch) {
        result.items.count(item => item.stock == delivery.batch) == 1
      }
    }
  }

  // Nothing else is, and each item has all of its shipments and its full quantity.
  claim if succeeds {
    every item in result.items {
      is_quarantined(state, item.stock)
        and are_shipments_of(item.shipments, state, pantry_id, item.stock)
        and item.quantity == sent_to(state, pantry_id, item.stock).sum(row => row.1.quantity)
    }
  }

  claim if succeeds {
    every item in result.items { item.says_what_to_look_for(state) }
  }

  pantry = error.found(state.pantries.get(pantry_id))
  parcels = recalled_parcels(state, pantry_id)
  PullList { pantry: pantry.name, items: describe_all(state, parcels) }
}

// ## What the pantry was sent

type DeliveryRow = (DeliveryKey, Delivery)

// All that a pantry was sent of one batch.
data Parcel { stock: Text, name: Text, contents: Map<Text, Size>, shipments: List<Shipped> }

spec fn own_rows(state: State, pantry: Str) -> [DeliveryRow] {
  state.deliveries.entries().filter(row => row.0.0 == pantry)
}

spec fn recalled_rows(state: State, pantry: Str) -> [DeliveryRow] {
  own_rows(state, pantry).filter(row => is_quarantined(state, row.1.batch))
}

spec fn sent_to(state: State, pantry: Str, stock: Str) -> [DeliveryRow] {
  own_rows(state, pantry).filter(row => row.1.batch == stock)
}

spec fn are_shipments_of(shipments: [Shipped], state: State, pantry: Str, stock: Str) -> Bool {
  sent = sent_to(state, pantry, stock)
  sent.size > 0
    and shipments
      == sent.map(row => Shipped { id: row.0.1, at: row.1.at, quantity: row.1.quantity })
}

fn deliveries_to(state: State, pantry: Str) -> List<DeliveryRow> {
  claim identical(result, own_rows(state, pantry))

  sent = state.deliveries.all().under(pantry).to_list()
  proof only_one_list_has_these_rows(sent, state, pantry)
  sent
}

fn recalled_deliveries(state: State, pantry: Str) -> List<DeliveryRow> {
  claim identical(result, recalled_rows(state, pantry))

  var sent = deliveries_to(state, pantry)
  quarantined = quarantine.quarantined_among(state, sent.map(row => row.1.batch))
  sent.retain(row => quarantined.has(row.1.batch))
  sent
}

fn recalled_parcels(state: State, pantry: Str) -> List<Parcel> {
  claim every key: DeliveryKey {
    if key.0 == pantry
        and state.deliveries.row(key) is some(delivery)
        and is_quarantined(state, delivery.batch) {
      result.count(parcel => parcel.stock == delivery.batch) == 1
    }
  }

  claim every parcel in result {
    is_quarantined(state, parcel.stock)
      and state.batches.row(parcel.stock)?.name == parcel.name
      and identical(state.batches.row(parcel.stock)?.contents, some(parcel.contents))
      and are_shipments_of(parcel.shipments, state, pantry, parcel.stock)
  }

  by_batch = recalled_deliveries(state, pantry).group_by(row => row.1.batch)
  prove every id, _ in by_batch { is_quarantined(state, id) }
  prove every id, rows in by_batch { identical(rows, sent_to(state, pantry, id)) } by {
    a_group_has_all_that_was_sent(own_rows(state, pantry), state, id)
  }

  proof own_rows_are_complete(state, pantry)
  prove every row in own_rows(state, pantry) {
    if is_quarantined(state, row.1.batch) { by_batch.has(row.1.batch) }
  }

  parcels = by_batch.map((id, rows) => parcel(state, id, rows))
  prove parcels.map(parcel => parcel.stock) == by_batch.keys()
  prove every id, _ in by_batch { by_batch.keys().count_of(id) == 1 }
  prove every id, _ in by_batch { parcels.count(parcel => parcel.stock == id) == 1 }
  parcels
}

fn parcel(state: State, stock: Str, rows: [DeliveryRow]) -> Parcel {
  Batch { name, contents, .. } = state.batch(stock)
  shipments = rows.map(((key, delivery)) => Shipped {
    id: key.1,
    at: delivery.at,
    quantity: delivery.quantity,
  })

  Parcel { stock, name, contents, shipments }
}

// ## What's recalled in it

spec fn Item.says_what_to_look_for(self, state: State) -> Bool {
  batch = state.batches.row(@stock) else return false
  @name == batch.name and @describes(batch.contents, state)
}

spec fn Item.describes(self, contents: Map<Text, Size>, state: State) -> Bool {
  (every id, units in contents {
    if quarantine.is_receipt_recalled(state, id) {
      any each in @look_for { each.describes(id, units, state) }
    }
  })
    and (every each in @look_for {
      any id, units in contents {
        quarantine.is_receipt_recalled(state, id) and each.describes(id, units, state)
      }
    })
    and is_worst_of(@verdict, @look_for.map(each => each.verdict))
}

spec fn Recalled.describes(self, id: Str, units: Int, state: State) -> Bool {
  receipt = state.receipts.row(id) else return false
  @name == receipt.name
    and identical(@label, receipt.label)
    and @units == units
    and @verdict is not :clear
    and (@verdict is :affected)
      == (any recall: Text { verdict_in_force(state, recall, id) is :affected })
    and every recall: Text {
      @recalls.any(notice => notice.id == recall)
        == (verdict_in_force(state, recall, id) is not :clear)
    }
}

spec fn is_worst_of(worst: Verdict, verdicts: [Verdict]) -> Bool {
  (worst is :clear) == (every verdict in verdicts { verdict is :clear })
    and (worst is :affected) == verdicts.has(:affected)
}

// The proof in privacy.stet relies on this reading only receipts, recalls and their lines.
fn describe_all(state: State, parcels: [Parcel]) -> List<Item> {
  claim result.size == parcels.size
  claim every id: Text {
    result.count(item => item.stock == id) == parcels.count(parcel => parcel.stock == id)
  }

  claim every at, item in result { item.is_made_from(parcels[at], state) }

  holds = quarantine.holds_on(state, receipts_in(parcels))
  parcels.map(parcel => describe(state, holds, parcel))
}

fn receipts_in(parcels: [Parcel]) -> Set<Text> {
  claim every parcel in parcels {
    every id, _ in parcel.contents { result.has(id) }
  }

  var receipts = Set<Text>()
  for parcel in parcels {
    for id, _ in parcel.contents { receipts.add(id) }
  }

  receipts
}

spec fn Item.is_made_from(self, parcel: Parcel, state: State) -> Bool {
  (@stock, @name) == (parcel.stock, parcel.name)
    and @shipments == parcel.shipments
    and @quantity == parcel.shipments.sum(shipped => shipped.quantity)
    and @describes(parcel.contents, state)
}

fn describe(state: State, holds: Holds, parcel: Parcel) -> Item {
  proved require every id, _ in parcel.contents { quarantine.has_holds_on(holds, state, id) }
  claim result.is_made_from(parcel, state)

  var look_for = List<Recalled>()
  for id, units in parcel.contents {
    if holds.get(id) is some(verdicts) { look_for.push(recalled(state, id, units, verdicts)) }
  }

  Item {
    stock: parcel.stock,
    name: parcel.name,
    quantity: parcel.shipments.sum(shipped => shipped.quantity),
    verdict: worst(look_for.map(each => each.verdict)),
    look_for,
    shipments: parcel.shipments,
  }
}

fn recalled(state: State, receipt_id: Str, units: Int, verdicts: Map<Text, Verdict>) -> Recalled {
  proved require quarantine.is_receipt_recalled(state, receipt_id)
  proved require quarantine.are_verdicts_in_force(verdicts, state, receipt_id)
  claim result.describes(receipt_id, units, state)

  receipt = state.receipt(receipt_id)
  recalls = verdicts.map((id, _) => {
    Notice { id, title: state.recalls.get(id)?.title else panic("it's an accepted recall") }
  })

  Recalled {
    name: receipt.name,
    label: receipt.label,
    units,
    verdict: worst(verdicts.values()),
    recalls,
  }
}

fn worst(verdicts: [Verdict]) -> Verdict {
  claim is_worst_of(result, verdicts)

  var so_far = Verdict.clear
  for verdict in verdicts { so_far = worse(so_far, verdict) }
  so_far
}
