// What a pantry has to take off its shelves, under all of the accepted recalls.
import error
import json { Json }
import server/http { Request, SignedIn, Staff }
import server/verbs { Verbs }
import ./matching { Label, Verdict, worse }
import ./quarantine { Holds }
import ./state { database, Delivery, DeliveryKey, State }

pub fn add_routes(edit router: http.Router<Text>) {
  router.read("GET /pull-list", show_own)
  router.read("GET /pantries/:id/pull-list", show_any)
}

fn show_own(caller: SignedIn<Text>, request: Request) -> PullList {
  database.read(request, state => {
    if not state.pantries.has(caller.id) { fail error.forbidden("only a pantry has a pull list") }
    pull_list(state, caller.id)
  })
}

fn show_any(_: Staff<Text>, request: Request, id: Str) -> PullList {
  database.read(request, state => pull_list(state, id))
}

// It isn't sent in pages, since a pantry that read only the first would leave food on its shelves.
pub data PullList is Json { pantry: Text, items: List<Item> }

// `quantity` is how many packages of this stock the pantry was sent in all.
pub data Item {
  stock: Text,
  name: Text,
  quantity: Int,
  verdict: Verdict,
  look_for: List<Recalled>,
  shipments: List<Shipped>,
}

// `units` is how many are in each package.
pub data Recalled { name: Text, label: Label, units: Int, verdict: Verdict, recalls: List<Notice> }
pub data Notice { id: Text, title: Text }
pub data Shipped { id: Text, at: Moment, quantity: Int }

pub fn pull_list(state: State, pantry_id: Str) -> PullList {
  pantry = error.found(state.pantries.get(pantry_id))
  var by_batch = Map<Text, List<Shipped>>()
  for key, delivery in recalled_deliveries(state, pantry_id) {
    shipped = Shipped { id: key.1, at: delivery.at, quantity: delivery.quantity }
    by_batch.get_or_insert(delivery.batch, []).push(shipped)
  }

  holds = quarantine.holds_inside(state, by_batch.keys())
  items = by_batch.map((id, shipments) => describe(state, holds, id, shipments))
  PullList { pantry: pantry.name, items }
}

fn recalled_deliveries(state: State, pantry: Str) -> Map<DeliveryKey, Delivery> {
  // It has all of the pantry's recalled food, and nothing that's clear or another pantry's.
  claim every key: DeliveryKey {
    result.has(key)
      == (key.0 == pantry
        and state.deliveries.row(key) is some(delivery)
        and quarantine.is_quarantined(state, delivery.batch))
  }

  var sent = state.deliveries.all().under(pantry).to_map()
  quarantined = quarantine.quarantined_among(state, sent.values().map(delivery => delivery.batch))
  sent.retain((_, delivery) => quarantined.has(delivery.batch))
  sent
}

fn describe(state: State, holds: Holds, batch_id: Str, shipments: [Shipped]) -> Item {
  batch = state.batch(batch_id)
  look_for =
    batch.contents.filter_map((id, units) => { recalled(state, id, units, try holds.get(id)) })

  Item {
    stock: batch_id,
    name: batch.name,
    quantity: shipments.sum(shipped => shipped.quantity),
    verdict: worst(look_for.map(each => each.verdict)),
    look_for,
    shipments,
  }
}

fn recalled(state: State, receipt_id: Str, units: Int, verdicts: Map<Text, Verdict>) -> Recalled {
  receipt = state.receipt(receipt_id)
  recalls = verdicts.map((id, _) => {
    Notice { id, title: state.recalls.get(id)?.title else panic("it's an accepted recall") }
  })

  Recalled {
    name: receipt.name,
    label: receipt.label,
    units,
    verdict: worst(verdicts.values()),
    recalls,
  }
}

fn worst(verdicts: [Verdict]) -> Verdict {
  var so_far = Verdict.clear
  for verdict in verdicts { so_far = worse(so_far, verdict) }
  so_far
}
