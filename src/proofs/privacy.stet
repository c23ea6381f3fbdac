// Proves that a pantry's pull list says nothing about another pantry. Nothing calls this code.
part of pull_list

type Outcome = replied(PullList) | refused(error.Error)

fn outcome(state: State, caller: Str, all: Bool) -> Outcome {
  :replied(own_pull_list(state, caller, all) catch refusal { return :refused(refusal) })
}

// The two may differ in other pantries and their shipments, returns and reports, in repackings and
// discards, and in every count of stock.
spec fn look_alike(a: State, b: State, pantry: Str) -> Bool {
  identical(a.receipts, b.receipts)
    and identical(a.recalls, b.recalls)
    and identical(a.lines, b.lines)
    and identical(a.in_force, b.in_force)
    and identical(a.pantries.row(pantry), b.pantries.row(pantry))
    and (every key: ItemKey {
      if key.0 == pantry { identical(a.deliveries.row(key), b.deliveries.row(key)) }
    })
    and (every stock: Text {
      identical(a.answers.row((pantry, stock)), b.answers.row((pantry, stock)))
    })
    and every id: Text {
      identical(a.batches.row(id)?.name, b.batches.row(id)?.name)
        and identical(a.batches.row(id)?.contents, b.batches.row(id)?.contents)
    }
}

pub fn other_pantries_change_no_reply(a: State, b: State, caller: Str, all: Bool) -> ProofOnly<Bool>
    fails nothing {
  proved require look_alike(a, b, caller)
  claim result

  (first, second) = (outcome(a, caller, all), outcome(b, caller, all))
  proof same_parcels(a, b, caller)
  proof_only(identical(first, second))
}

// What the real routes do for a pantry.
pub type Change =
  | ship(id: Text, pantry: Text, items: List<Portion>, at: Moment)
  | take_back(id: Text, pantry: Text, items: List<Portion>, at: Moment)
  | cancel_return(id: Text)
  | report(id: Text, report: Report)
  | cancel_report(id: Text)

spec fn Change.is_not_for(self, caller: Str, state: State) -> Bool {
  match self {
    :ship(_, pantry, _, _) | :take_back(_, pantry, _, _) => pantry != caller
    :cancel_return(id) => every position: Int { state.returns.row((caller, id, position)) is none }
    :report(_, report) => report.pantry != caller and not report.cancelled
    :cancel_report(id) => state.reports.row(id)?.pantry != caller
  }
}

inline fn Change.apply(self, edit state: State) {
  match self {
    :ship(id, pantry, items, at) => ledger.ship(edit state, id, pantry, items, at)
    :take_back(id, pantry, items, at) => returns.take_back(edit state, id, pantry, items, at)
    :cancel_return(id) => returns.cancel_return(edit state, id)
    :report(id, report) => reports.save(edit state, id, report)
    :cancel_report(id) => _ = reports.cancel(edit state, id)
  }
}

// Each of those is such a difference, whether it succeeds or is refused partway.
pub fn a_change_for_another_changes_no_reply(
  state: State,
  caller: Str,
  all: Bool,
  change: Change,
) -> ProofOnly<Bool> fails nothing {
  proved require change.is_not_for(caller, state)
  claim result

  var after = copy state

  // allow(lost-edit): it's only compared with the original
  change.apply(edit after) catch _ {}
  other_pantries_change_no_reply(state, after, caller, all)
}

proof fn same_rows(a: State, b: State, pantry: Str) {
  require look_alike(a, b, pantry)
  claim identical(recalled_rows(a, pantry), recalled_rows(b, pantry))

  own_rows_are_complete(a, pantry)
  only_one_list_has_these_rows(own_rows(a, pantry), b, pantry)
  filter_same(
    own_rows(a, pantry),
    row => is_quarantined(a, row.1.batch),
    row => is_quarantined(b, row.1.batch),
  )
}

proof fn same_parcels(a: State, b: State, pantry: Str) {
  require look_alike(a, b, pantry)
  claim if recalled_parcels(a, pantry) returns first
      and recalled_parcels(b, pantry) returns second {
    identical(first, second)
  }

  same_rows(a, b, pantry)
}
