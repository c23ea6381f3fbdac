// The routes by which coordinators record what happens in the warehouse.
import json { Json }
import time { Date }
import server/http { Created, Reply, Request, Response, Staff }
import server/verbs { Verbs }
import ./state { Code, database, Label, Name, Quantity, Receipt }

pub fn add_routes(edit router: http.Router<Text>) { router.write("POST /receipts", receive) }

data Saved is Json { id: Text }

data NewReceipt is Json {
  name: Name,
  donor: Name? = none,
  product: Code,
  lot: Code? = none,
  date: Date? = none,
  quantity: Quantity,
}

fn receive(caller: Staff<Text>, request: Request, new: NewReceipt) -> Response {
  database.write(request, caller, (state, tx) => {
    id = tx.new_id()
    label = Label { product: new.product, lot: new.lot, date: new.date }
    receipt = Receipt {
      name: new.name,
      donor: new.donor,
      label,
      quantity: new.quantity,
      at: tx.now,
    }

    state.receipts.insert(id, receipt)
    Created(Saved { id }).respond()
  })
}
