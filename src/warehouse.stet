// The routes by which coordinators record what happens in the warehouse.
import json { Json }
import time { Date }
import server/http { Created, Reply, Request, Response, Staff }
import server/verbs { Verbs }
import ./codes { LotCode, ProductCode }
import ./ledger
import ./matching { is_in_this_century, Label }
import ./returns
import ./state { database, Discard, Name, Portion, Quantity, Receipt, Repacking }

pub fn add_routes(edit router: http.Router<Text>) {
  router.write("POST /receipts", receive)
  router.write("POST /repackings", repack)
  router.write("POST /unpackings", unpack)
  router.write("POST /shipments", ship)
  router.write("POST /returns", take_back)
  router.write("POST /returns/:id/cancel", cancel_return)
  router.write("POST /returns/:id/correct", correct_return)
  router.write("POST /discards", discard)
}

pub data Saved is Json { id: Text }

type KnownProduct = ProductCode
  where not it.is_placeholder(), "must be a code, not a placeholder",
    it.has_digit(), "must be a code with a digit, such as APPLES-1"

type NewDate = Date where is_in_this_century(it), "must be from 2000-01-01 to 2099-12-31"

data NewReceipt is Json {
  name: Name,
  donor: Name? = none,
  product: KnownProduct,
  lot: LotCode? = none,
  date: NewDate? = none,
  quantity: Quantity,
}

fn receive(caller: Staff<Text>, request: Request, new: NewReceipt) -> Response {
  database.write(request, caller, (state, tx) => {
    id = tx.new_id()
    label = Label { product: new.product, lot: new.lot, date: new.date }
    receipt = Receipt {
      name: new.name,
      donor: new.donor,
      label,
      quantity: new.quantity,
      at: tx.now,
    }

    ledger.receive(edit state, id, receipt)
    Created(Saved { id }).respond()
  })
}

data Item is Json { stock: Text, quantity: Quantity }
type Items = List<Item> where 1 <= it.size <= 200, "must have 1 to 200 items"

fn portions(items: [Item]) -> List<Portion> {
  items.map(item => Portion { batch: item.stock, quantity: item.quantity })
}

data NewRepacking is Json { name: Name, quantity: Quantity, each_box: Items }

fn repack(caller: Staff<Text>, request: Request, new: NewRepacking) -> Response {
  database.write(request, caller, (state, tx) => {
    id = tx.new_id()
    each_box = portions(new.each_box)
    repacking = Repacking { name: new.name, each_box, quantity: new.quantity, at: tx.now }
    ledger.repack(edit state, id, repacking)
    Created(Saved { id }).respond()
  })
}

fn unpack(caller: Staff<Text>, request: Request, boxes: Item) -> Response {
  database.write(request, caller, (state, _) => {
    ledger.unpack(edit state, boxes.stock, boxes.quantity)
    http.empty(204)
  })
}

// The body of a shipment, a return or a correction.
data PantryAndItems is Json { pantry: Text, items: Items }

fn ship(caller: Staff<Text>, request: Request, new: PantryAndItems) -> Response {
  database.write(request, caller, (state, tx) => {
    id = tx.new_id()
    ledger.ship(edit state, id, new.pantry, portions(new.items), tx.now)
    Created(Saved { id }).respond()
  })
}

fn take_back(caller: Staff<Text>, request: Request, new: PantryAndItems) -> Response {
  database.write(request, caller, (state, tx) => {
    id = tx.new_id()
    returns.take_back(edit state, id, new.pantry, portions(new.items), tx.now)
    Created(Saved { id }).respond()
  })
}

data Cancelled is Json { id: Text, cancelled: Bool }

fn cancel_return(caller: Staff<Text>, request: Request, id: Str) -> Response {
  database.write(request, caller, (state, _) => {
    returns.cancel_return(edit state, id)
    http.json_of(200, Cancelled { id, cancelled: true })
  })
}

fn correct_return(caller: Staff<Text>, request: Request, id: Str, new: PantryAndItems) -> Response {
  database.write(request, caller, (state, tx) => {
    new_id = tx.new_id()
    returns.correct_return(edit state, id, new_id, new.pantry, portions(new.items), tx.now)
    Created(Saved { id: new_id }).respond()
  })
}

data NewDiscard is Json { stock: Text, quantity: Quantity, reason: Name }

fn discard(caller: Staff<Text>, request: Request, new: NewDiscard) -> Response {
  database.write(request, caller, (state, tx) => {
    id = tx.new_id()
    discarded = Discard { batch: new.stock, quantity: new.quantity, reason: new.reason, at: tx.now }
    ledger.discard(edit state, id, discarded)
    Created(Saved { id }).respond()
  })
}
