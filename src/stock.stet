// The routes that show the warehouse's stock.
import error
import json { Json }
import server/http { Request, Staff }
import server/verbs { Verbs }
import ./matching { Label }
import ./paging { Wanted }
import ./quarantine { Holds }
import ./state { Batch, database, State }

pub fn add_routes(edit router: http.Router<Text>) {
  router.read("GET /stock", list)
  router.read("GET /stock/:id", show)
}

// `units` and `quantity` are how many are in one package. `held_by` has the ids of recalls.
data Source { stock: Text, quantity: Int }

data Content {
  receipt: Text,
  name: Text,
  donor: Text?,
  label: Label,
  units: Int,
  held_by: List<Text>,
}

data Stock is Json {
  id: Text,
  name: Text,
  quarantined: Bool,
  on_hand: Int,
  shipped: Int,
  discarded: Int,
  unpacked: Int,
  contents: List<Content>,
  made_from: List<Source>,
}

fn describe(state: State, holds: Holds, id: Str) -> Stock {
  proved require if state.batches.row(id) is some(batch) {
    every receipt, _ in batch.contents { quarantine.has_holds_on(holds, state, receipt) }
  }

  // What a coordinator is shown is what the routes enforce.
  claim result.quarantined == quarantine.is_quarantined(state, id)
  claim every content in result.contents {
    every recall: Text {
      content.held_by.has(recall)
        == (quarantine.verdict_in_force(state, recall, content.receipt) is not :clear)
    }
  }

  batch = state.batch(id)
  contents = batch.contents.map((receipt_id, units) => {
    receipt = state.receipt(receipt_id)
    Content {
      receipt: receipt_id,
      name: receipt.name,
      donor: receipt.donor,
      label: receipt.label,
      units,
      held_by: recalls_holding(holds, receipt_id),
    }
  })

  each_box = state.repackings.get(id)?.each_box else []
  Stock {
    id,
    name: batch.name,
    quarantined: contents.any(content => not content.held_by.is_empty()),
    on_hand: batch.on_hand,
    shipped: batch.shipped,
    discarded: batch.discarded,
    unpacked: batch.unpacked,
    contents,
    made_from: each_box.map(portion => Source { stock: portion.batch, quantity: portion.quantity }),
  }
}

fn recalls_holding(holds: Holds, receipt: Str) -> List<Text> {
  claim every recall: Text {
    result.has(recall) == (holds.get(receipt) is some(verdicts) and verdicts.has(recall))
  }

  verdicts = holds.get(receipt) else return []
  verdicts.keys()
}

data StockPage is Json { stock: List<Stock>, next: Text? }

// Lists what's on hand, oldest first.
fn list(_: Staff<Text>, request: Request, wanted: Wanted) -> StockPage {
  database.read(request, state => {
    page = state.batches.all().page(wanted.from, wanted.limit, (id, batch) => {
      if batch.on_hand > 0 { some(copy id) } else { none }
    })

    holds = quarantine.holds_inside(state, page.items)
    StockPage { stock: page.items.map(id => describe(state, holds, id)), next: page.next }
  })
}

fn show(_: Staff<Text>, request: Request, id: Str) -> Stock {
  database.read(request, state => {
    if not state.batches.has(id) { fail error.not_found() }
    describe(state, quarantine.holds_inside(state, [copy id]), id)
  })
}
