// What a pantry was sent, and how much of that it still has to answer for.
part proofs/pantry_stock

import error
import ./state {
  Answers, AnswersKey, Deliveries, Delivery, ItemKey, Outcome, Report, ReportItem, Returns, State,
}

pub spec fn packages_in(deliveries: Deliveries, pantry: Str, stock: Str) -> Int {
  deliveries.entries()
    .sum(row => if row.0.0 == pantry and row.1.batch == stock { row.1.quantity } else { 0 })
}

pub spec fn sent(state: State, pantry: Str, stock: Str) -> Int {
  packages_in(state.deliveries, pantry, stock)
}

pub spec fn returned(state: State, pantry: Str, stock: Str) -> Int {
  state.answers.row((pantry, stock))?.returned else 0
}

pub spec fn reported(state: State, pantry: Str, stock: Str, receipt: Str, outcome: Outcome) -> Int {
  answers = state.answers.row((pantry, stock)) else return 0
  counts = answers.reported.get(receipt) else return 0
  match outcome {
    :destroyed => counts.destroyed
    :handed_out => counts.handed_out
  }
}

pub spec fn outstanding(state: State, pantry: Str, stock: Str, receipt: Str) -> Int {
  sent(state, pantry, stock)
    - returned(state, pantry, stock)
    - reported(state, pantry, stock, receipt, :destroyed)
    - reported(state, pantry, stock, receipt, :handed_out)
}

// No package is answered for twice, or without having been sent.
pub spec fn none_is_negative(state: State) -> Bool {
  every pantry: Text, stock: Text, receipt: Text { outstanding(state, pantry, stock, receipt) >= 0 }
}

pub spec fn has_same_reports(after: State, before: State) -> Bool {
  every pantry: Text, stock: Text, receipt: Text, outcome: Outcome {
    reported(after, pantry, stock, receipt, outcome)
      == reported(before, pantry, stock, receipt, outcome)
  }
}

pub spec fn changes_only_answers_of(after: State, before: State, pantry: Str) -> Bool {
  every key: AnswersKey {
    key.0 == pantry or identical(after.answers.row(key), before.answers.row(key))
  }
}

// A report may name the same food more than once.
pub spec fn packages_among(items: [ReportItem], stock: Str, receipt: Str, outcome: Outcome) -> Int {
  items.sum(item => {
    if item.stock == stock and item.receipt == receipt and item.outcome == outcome {
      item.quantity
    } else {
      0
    }
  })
}

pub spec fn counted_by(
  report: Report,
  pantry: Str,
  stock: Str,
  receipt: Str,
  outcome: Outcome,
) -> Int {
  if report.cancelled or report.pantry != pantry { return 0 }
  packages_among(report.items, stock, receipt, outcome)
}

// Leaves out the returns that are cancelled.
pub spec fn packages_back(items: Returns, pantry: Str, stock: Str) -> Int {
  items.entries().sum(row => {
    if row.0.0 == pantry and row.1.batch == stock and not row.1.cancelled {
      row.1.quantity
    } else {
      0
    }
  })
}

pub spec fn returns_add_up(state: State) -> Bool {
  every pantry: Text, stock: Text {
    returned(state, pantry, stock) == packages_back(state.returns, pantry, stock)
  }
}

pub spec fn reports_add_up(state: State) -> Bool {
  every pantry: Text, stock: Text, receipt: Text, outcome: Outcome {
    reported(state, pantry, stock, receipt, outcome)
      == state.reports.sum(report => counted_by(report, pantry, stock, receipt, outcome))
  }
}

// State.rules proves this of every change.
pub spec fn keeps_answers_right(after: State, before: State) -> Bool {
  (if none_is_negative(before) { none_is_negative(after) })
    and (if returns_add_up(before) { returns_add_up(after) })
    and if reports_add_up(before) { reports_add_up(after) }
}

// Data from before there were returns and reports has those three too.
pub proof fn they_hold_before_any_answer(state: State) {
  require identical(state.returns, State {}.returns)
  require identical(state.reports, State {}.reports)
  require identical(state.answers, State {}.answers)
  claim none_is_negative(state) and returns_add_up(state) and reports_add_up(state)
}

pub fn answers_for(state: State, pantry: Str, stock: Str) -> Answers {
  state.answers.get((pantry, stock)) else Answers {}
}

// Returns how many packages the pantry was sent of each of `wanted`, leaving out those that it was
// never sent. This reads all of the pantry's shipments, so ask once for a whole request.
pub fn sent_among(state: State, pantry: Str, wanted: Set<Text>) -> Map<Text, Int> {
  claim every stock in wanted { (result.get(stock) else 0) == sent(state, pantry, stock) }
  claim every stock: Text {
    result.has(stock) == (wanted.has(stock) and sent(state, pantry, stock) > 0)
  }

  var packages = Map<Text, Int>()
  spec var done = SpecMap<ItemKey, Bool>()
  for row in state.deliveries.all().under(pantry) {
    invariant every key: ItemKey {
      identical(
        _rest.rows_left().get(key),
        if key.0 == pantry and not done.has(key) { state.deliveries.row(key) } else { none },
      )
    }

    invariant every stock in wanted {
      (packages.get(stock) else 0) == packages_under(state.deliveries.entries(), done, stock)
    }

    invariant every key: ItemKey {
      if done.has(key) { key.0 == pantry }
    }

    invariant every stock, count in packages { wanted.has(stock) and count > 0 }

    delivery = row.value()
    spec key = row.key()
    proof one_more_row(state.deliveries, done, key, delivery)
    spec done = done.with_entry(key, true)
    if wanted.has(delivery.batch) {
      packages.get_or_insert(delivery.batch, 0) += delivery.quantity
    }
  }

  proof all_rows_done(state.deliveries, done, pantry)
  packages
}

pub fn too_many(stock: Str) -> error.Error {
  claim result is error.Error { status: 409, code: "too_many", .. }

  refusal = error.conflict("that's more than is outstanding", code: "too_many")
  error.with_field(refusal, "stock.{stock}")
}
