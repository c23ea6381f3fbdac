// The moves that stock can make. Each claims that it neither loses nor invents a unit. One that
// fails may have edited the State, and relies on the store to undo that.
import error
import ./state { Batch, Discard, Quantity, Receipt, State }

// A receipt's loose units are a batch, under the receipt's own id.
pub fn receive(edit state: State, id: Str, take receipt: Receipt) {
  claim if (old state).is_balanced() { state.is_balanced() }

  contents = Map<Text, Size>.of_pairs([(copy id, 1)])
  state.batches.insert(id, Batch { name: receipt.name, contents, on_hand: receipt.quantity })
  state.receipts.insert(id, receipt)
}

pub fn discard(edit state: State, id: Str, take discarded: Discard) {
  claim if succeeds and (old state).is_balanced() { state.is_balanced() }

  var batch = in_stock(state, discarded.batch, discarded.quantity)
  batch.on_hand -= discarded.quantity
  batch.discarded += discarded.quantity
  state.batches.put(discarded.batch, batch)
  state.discards.insert(id, discarded)
}

// Returns a batch that has at least `quantity` on hand.
fn in_stock(state: State, id: Str, quantity: Int) -> Batch {
  batch = state.batches.get(id) else fail about(id, error.not_found("there's no such stock"))
  if batch.on_hand < quantity {
    fail about(id, error.conflict("there isn't that much on hand", code: "not_enough"))
  }

  batch
}

// Tells the client which of a request's batches was refused.
fn about(id: Str, take refusal: error.Error) -> error.Error {
  error.with_field(refusal, "stock.{id}")
}
