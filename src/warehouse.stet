// The routes by which coordinators record what happens in the warehouse.
import json { Json }
import time { Date }
import server/http { Created, Reply, Request, Response, Staff }
import server/verbs { Verbs }
import ./ledger
import ./state { Code, database, Discard, Label, Name, Quantity, Receipt }

pub fn add_routes(edit router: http.Router<Text>) {
  router.write("POST /receipts", receive)
  router.write("POST /discards", discard)
}

data Saved is Json { id: Text }

data NewReceipt is Json {
  name: Name,
  donor: Name? = none,
  product: Code,
  lot: Code? = none,
  date: Date? = none,
  quantity: Quantity,
}

fn receive(caller: Staff<Text>, request: Request, new: NewReceipt) -> Response {
  database.write(request, caller, (state, tx) => {
    id = tx.new_id()
    label = Label { product: new.product, lot: new.lot, date: new.date }
    receipt = Receipt {
      name: new.name,
      donor: new.donor,
      label,
      quantity: new.quantity,
      at: tx.now,
    }

    ledger.receive(edit state, id, receipt)
    Created(Saved { id }).respond()
  })
}

data NewDiscard is Json { stock: Text, quantity: Quantity, reason: Name }

fn discard(caller: Staff<Text>, request: Request, new: NewDiscard) -> Response {
  database.write(request, caller, (state, tx) => {
    id = tx.new_id()
    discarded = Discard { batch: new.stock, quantity: new.quantity, reason: new.reason, at: tx.now }
    ledger.discard(edit state, id, discarded)
    Created(Saved { id }).respond()
  })
}
