// What a pantry was sent, and how much of that it still has to answer for.
import error
import ./state { Answers, Deliveries, Outcome, State }

pub spec fn packages_in(deliveries: Deliveries, pantry: Str, stock: Str) -> Int {
  deliveries.entries()
    .sum(row => if row.0.0 == pantry and row.1.batch == stock { row.1.quantity } else { 0 })
}

pub spec fn sent(state: State, pantry: Str, stock: Str) -> Int {
  packages_in(state.deliveries, pantry, stock)
}

pub spec fn returned(state: State, pantry: Str, stock: Str) -> Int {
  state.answers.row((pantry, stock))?.returned else 0
}

pub spec fn reported(state: State, pantry: Str, stock: Str, receipt: Str, outcome: Outcome) -> Int {
  answers = state.answers.row((pantry, stock)) else return 0
  counts = answers.reported.get(receipt) else return 0
  match outcome {
    :destroyed => counts.destroyed
    :handed_out => counts.handed_out
  }
}

pub spec fn outstanding(state: State, pantry: Str, stock: Str, receipt: Str) -> Int {
  sent(state, pantry, stock)
    - returned(state, pantry, stock)
    - reported(state, pantry, stock, receipt, :destroyed)
    - reported(state, pantry, stock, receipt, :handed_out)
}

pub fn answers_for(state: State, pantry: Str, stock: Str) -> Answers {
  state.answers.get((pantry, stock)) else Answers {}
}

// Returns how many packages the pantry was sent of each of `wanted`, leaving out those that it was
// never sent. This reads all of the pantry's shipments, so ask once for a whole request.
pub fn sent_among(state: State, pantry: Str, wanted: Set<Text>) -> Map<Text, Int> {
  claim every stock in wanted { (result.get(stock) else 0) == sent(state, pantry, stock) }
  claim every stock, packages in result { wanted.has(stock) and packages > 0 }

  var packages = Map<Text, Int>()
  for row in state.deliveries.all().under(pantry) {
    delivery = row.value()
    if wanted.has(delivery.batch) {
      packages.get_or_insert(delivery.batch, 0) += delivery.quantity
    }
  }

  packages
}

pub fn too_many(stock: Str) -> error.Error {
  refusal = error.conflict("that's more than is outstanding", code: "too_many")
  error.with_field(refusal, "stock.{stock}")
}
