// Proves that a pantry's pull list says nothing about another pantry. Nothing calls this code.
part of pull_list

type Outcome = replied(PullList) | refused(error.Error)

fn outcome(state: State, caller: Str, all: Bool) -> Outcome {
  :replied(own_pull_list(state, caller, all) catch refusal { return :refused(refusal) })
}

// The two may differ in other pantries and their shipments, returns and reports, in repackings and
// discards, and in every count of stock.
spec fn look_alike(a: State, b: State, pantry: Str) -> Bool {
  identical(a.receipts, b.receipts)
    and identical(a.recalls, b.recalls)
    and identical(a.lines, b.lines)
    and identical(a.in_force, b.in_force)
    and identical(a.pantries.row(pantry), b.pantries.row(pantry))
    and (every key: ItemKey {
      if key.0 == pantry { identical(a.deliveries.row(key), b.deliveries.row(key)) }
    })
    and (every stock: Text {
      identical(a.answers.row((pantry, stock)), b.answers.row((pantry, stock)))
    })
    and every id: Text {
      identical(a.batches.row(id)?.name, b.batches.row(id)?.name)
        and identical(a.batches.row(id)?.contents, b.batches.row(id)?.contents)
    }
}

pub fn other_pantries_change_no_reply(a: State, b: State, caller: Str, all: Bool) -> ProofOnly<Bool>
    fails nothing {
  proved require look_alike(a, b, caller)
  claim result

  (first, second) = (outcome(a, caller, all), outcome(b, caller, all))
  proof same_parcels(a, b, caller)
  proof_only(identical(first, second))
}

// The real route's change is such a difference, whether it succeeds or is refused partway.
pub fn shipping_to_another_changes_no_reply(
  state: State,
  caller: Str,
  all: Bool,
  other: Str,
  id: Str,
  items: [Portion],
  at: Moment,
) -> ProofOnly<Bool> fails nothing {
  claim result

  if other == caller { return proof_only(true) }
  var after = copy state

  // allow(lost-edit): it's only compared with the original
  ledger.ship(edit after, id, other, items, at) catch _ {}
  other_pantries_change_no_reply(state, after, caller, all)
}

// So are another pantry's returns and reports, and the cancelling of either.
pub fn a_return_by_another_changes_no_reply(
  state: State,
  caller: Str,
  all: Bool,
  other: Str,
  id: Str,
  items: [Portion],
  at: Moment,
) -> ProofOnly<Bool> fails nothing {
  claim result

  if other == caller { return proof_only(true) }
  var after = copy state

  // allow(lost-edit): it's only compared with the original
  returns.take_back(edit after, id, other, items, at) catch _ {}
  other_pantries_change_no_reply(state, after, caller, all)
}

pub fn a_report_by_another_changes_no_reply(
  state: State,
  caller: Str,
  all: Bool,
  id: Str,
  report: Report,
) -> ProofOnly<Bool> fails nothing {
  claim result

  if report.pantry == caller or report.cancelled { return proof_only(true) }
  var after = copy state

  // allow(lost-edit): it's only compared with the original
  reports.save(edit after, id, report) catch _ {}
  other_pantries_change_no_reply(state, after, caller, all)
}

pub fn a_cancellation_by_another_changes_no_reply(
  state: State,
  caller: Str,
  all: Bool,
  id: Str,
) -> ProofOnly<Bool> fails nothing {
  claim result

  if state.reports.get(id)?.pantry == caller { return proof_only(true) }
  var after = copy state

  // allow(lost-edit): it's only compared with the original
  _ = reports.cancel(edit after, id) catch _ {}
  other_pantries_change_no_reply(state, after, caller, all)
}

pub fn a_cancelled_return_of_another_changes_no_reply(
  state: State,
  caller: Str,
  all: Bool,
  id: Str,
) -> ProofOnly<Bool> fails nothing {
  proved require every position: Int { state.returns.row((caller, id, position)) is none }
  claim result

  var after = copy state

  // allow(lost-edit): it's only compared with the original
  returns.cancel_return(edit after, id) catch _ {}
  other_pantries_change_no_reply(state, after, caller, all)
}

proof fn same_rows(a: State, b: State, pantry: Str) {
  require look_alike(a, b, pantry)
  claim identical(recalled_rows(a, pantry), recalled_rows(b, pantry))

  own_rows_are_complete(a, pantry)
  only_one_list_has_these_rows(own_rows(a, pantry), b, pantry)
  filter_same(
    own_rows(a, pantry),
    row => is_quarantined(a, row.1.batch),
    row => is_quarantined(b, row.1.batch),
  )
}

proof fn same_parcels(a: State, b: State, pantry: Str) {
  require look_alike(a, b, pantry)
  claim if recalled_parcels(a, pantry) returns first
      and recalled_parcels(b, pantry) returns second {
    identical(first, second)
  }

  same_rows(a, b, pantry)
}
