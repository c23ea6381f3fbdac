// The rules that every change to the stored data has to follow. One that's given to `guard_rule` is
// checked as the server runs, and one that's given to `keeps_rule` is also proved of every route.
part of state

pub State is saved_state.Stored {
  keeps_members = true

  fn rules(before: State, after: State, edit tx: Tx) {
    is_staff = tx.role >= coordinator_role
    tx.guard_rule(
      "only a coordinator changes the records",
      is_staff or changes_no_record(before, after),
    )
    tx.guard_rule(
      "a pantry changes only its own reports",
      is_staff or changes_only_reports_of(tx.user_id, before, after),
    )

    kept_history = tx.keeps_rule("history is never rewritten", history_is_fixed(before, after))
    proved require kept_history

    kept_products = tx.keeps_rule("a new donation has a product code", have_products(before, after))
    proved require kept_products

    kept_codes =
      tx.keeps_rule("a new recall has no mangled barcode", codes_are_whole(before, after))
    proved require kept_codes

    kept_dates =
      tx.keeps_rule("a new date is in the years 2000 to 2099", dates_are_likely(before, after))
    proved require kept_dates

    kept_recalls = tx.keeps_rule(
      "a recall goes from draft to accepted to withdrawn",
      recalls_go_forward(before, after),
    )
    proved require kept_recalls

    kept_lines =
      tx.keeps_rule("a recall's lines stay as they were uploaded", lines_are_fixed(before, after))
    proved require kept_lines

    tx.guard_rule("recalled food is never shipped", shipped_stock_is_clear(before, after))
    tx.guard_rule("recalled food is never packed into a box", new_boxes_are_clear(before, after))

    kept_pantries =
      tx.keeps_rule("a shipment goes to a known pantry", go_to_pantries(before, after))
    proved require kept_pantries

    kept_shipments = tx.keeps_rule(
      "what's counted as shipped went to a pantry",
      shipped_totals_match(before, after),
    )
    proved require kept_shipments

    tx.guard_rule("what's counted as returned came back", returned_totals_match(before, after))

    kept_discards = tx.keeps_rule(
      "what's counted as discarded was discarded",
      discarded_totals_match(before, after),
    )
    proved require kept_discards

    // These are proved of every route, and never run.
    if not tx.skips_proof {
      proved require if before.is_balanced() { after.is_balanced() }
      proved require pantry_stock.keeps_answers_right(after, before)
      proved require if in_force.is_up_to_date(before) { in_force.is_up_to_date(after) }
      proved require in_force.keeps_what_is_restored(after, before)
      proved require counts_what_came_back(before, after)
      proved require ships_nothing_recalled(before, after)
      proved require if in_force.is_ready(before) { obeys_accepted_recalls(before, after) }
      proved require packs_nothing_recalled(before, after)
      proved require adds_nothing_recalled_to_boxes(before, after)
    }
  }
}

// ## Who may change what

fn changes_no_record(before: State, after: State) -> Bool {
  // A new table won't compile until it's listed here.
  State {
    pantries,
    receipts,
    repackings,
    batches,
    deliveries,
    returns,
    discards,
    recalls,
    lines,
    reports: _,  // A pantry may change these two, by the next rule.
    answers: _,
    in_force: _,  // These two are proved to follow from the recalls and their lines.
    restored: _,
  } = after

  is_same(pantries, before.pantries)
    and is_same(receipts, before.receipts)
    and is_same(repackings, before.repackings)
    and is_same(batches, before.batches)
    and is_same(deliveries, before.deliveries)
    and is_same(returns, before.returns)
    and is_same(discards, before.discards)
    and is_same(recalls, before.recalls)
    and is_same(lines, before.lines)
}

fn is_same<K: store.SavedKey, V: Copy + Owned + Equal, In: store.Place<V>, By: store.Indexes<K, V>>(
  after: store.Table<K, V, In, By>,
  before: store.Table<K, V, In, By>,
) -> Bool {
  after.all_changes(before, (_, _, _) => false)
}

fn changes_only_reports_of(caller: Str, before: State, after: State) -> Bool {
  after.reports.all_changes(before.reports, (_, _, now) => now?.pantry == caller)
    and after.answers.all_changes(before.answers, ((pantry, _), _, _) => pantry == caller)
}

// ## What's saved stays so

inline fn history_is_fixed(before: State, after: State) -> Bool {
  after.pantries.all_old_rows(before.pantries, _ => false)
    and after.receipts.all_old_rows(before.receipts, _ => false)
    and after.repackings.all_old_rows(before.repackings, _ => false)
    and after.deliveries.all_old_rows(before.deliveries, _ => false)
    and after.returns.all_changes(
      before.returns,
      (_, was, now) => is_item_at_most_cancelled(was, now),
    )
    and after.reports.all_changes(before.reports, (_, was, now) => is_at_most_cancelled(was, now))
    and after.discards.all_old_rows(before.discards, _ => false)
    and after.batches.all_changes(before.batches, (_, was, now) => {
      was is none or (now?.name == was?.name and now?.contents == was?.contents)
    })
    and after.recalls.all_changes(before.recalls, (_, was, now) => keeps_its_past(was, now))
}

// Removing a recall is left to the rule on its status.
fn keeps_its_past(before: Recall?, after: Recall?) -> Bool {
  was = before else return true
  now = after else return true
  (now.title, now.uploaded_at) == (was.title, was.uploaded_at)
    and (now.accepted_at == was.accepted_at or (was.status, now.status) is (:draft, :accepted))
}

fn is_at_most_cancelled(before: Report?, after: Report?) -> Bool {
  was = before else return true
  after == Report { ..was, cancelled: true }
}

fn is_item_at_most_cancelled(before: ReturnItem?, after: ReturnItem?) -> Bool {
  was = before else return true
  after == ReturnItem { ..was, cancelled: true }
}

inline fn recalls_go_forward(before: State, after: State) -> Bool {
  after.recalls.all_changes(before.recalls, (_, was, now) => {
    (was?.status, now?.status) is (none, some(:draft))
      | (some(:draft), some(:accepted))
      | (some(:draft | :accepted), some(:withdrawn))
  })
}

inline fn lines_are_fixed(before: State, after: State) -> Bool {
  after.lines.all_changes(before.lines, ((recall, _), was, _) => {
    was is none and not before.recalls.has(recall)
  })
}

// ## What a new record needs

// No recall would ever find a donation that had none.
inline fn have_products(before: State, after: State) -> Bool {
  after.receipts.all_changes(before.receipts, (_, _, now) => {
    product = now?.label.product else return true
    product.has_digit() and not product.is_placeholder()
  })
}

// A mangled one would look as if the food were recalled, and hold none of it.
inline fn codes_are_whole(before: State, after: State) -> Bool {
  after.lines.all_changes(before.lines, (_, _, now) => {
    not (now is some(line) and line.product.is_mangled())
  })
}

// A mistyped year would clear recalled food.
inline fn dates_are_likely(before: State, after: State) -> Bool {
  after.receipts.all_changes(before.receipts, (_, _, now) => is_in_this_century(now?.label.date))
    and after.lines.all_changes(before.lines, (_, _, now) => {
      is_in_this_century(now?.date_from) and is_in_this_century(now?.date_to)
    })
}

// Food that went anywhere else would be on nobody's pull list.
inline fn go_to_pantries(before: State, after: State) -> Bool {
  after.deliveries.all_changes(
    before.deliveries,
    ((pantry, _, _), _, _) => after.pantries.has(pantry),
  )
}

// ## Recalled food stays where it is

// Asking about each row by itself is too slow to run. So these two ask about all of a change's rows
// together, and the specs below, which are proved, say the same a row at a time.
fn shipped_stock_is_clear(before: State, after: State) -> Bool {
  shipped = written_rows(after.deliveries, before.deliveries).map(((_, item)) => item.batch)
  quarantine.quarantined_among(after, shipped).is_empty()
}

fn new_boxes_are_clear(before: State, after: State) -> Bool {
  packed = written_rows(after.repackings, before.repackings).map(((id, _)) => id)
  quarantine.quarantined_among(after, packed).is_empty()
}

// The rows that a change added or edited. The store shows those only to a test, and stops at the
// first that fails, so this lists them with a test that they all pass.
fn written_rows<K: store.SavedKey, V: Copy + Owned + Equal>(
  after: store.Table<K, V>,
  before: store.Table<K, V>,
) -> List<(K, V)> {
  var rows = List<(K, V)>()
  _ = after.all_changes(before, (key, _, now) => {
    if now is some(row) { rows.push((key, row)) }
    true
  })

  rows
}

spec fn ships_nothing_recalled(before: State, after: State) -> Bool {
  every key: ItemKey {
    if before.deliveries.row(key) is none and after.deliveries.row(key) is some(delivery) {
      not quarantine.is_quarantined(after, delivery.batch)
    }
  }
}

spec fn packs_nothing_recalled(before: State, after: State) -> Bool {
  every id: Text {
    if before.repackings.row(id) is none and after.repackings.row(id) is not none {
      not quarantine.is_quarantined(after, id)
    }
  }
}

// The same, said of the recalls' status and their sweeps, and not of the table of what's in force.
spec fn obeys_accepted_recalls(before: State, after: State) -> Bool {
  every key: ItemKey, recall: Text {
    if in_force.is_accepted(after, recall)
        and before.deliveries.row(key) is none
        and after.deliveries.row(key) is some(delivery) {
      tracing.stock_verdict(after, recall, delivery.batch) is :clear
    }
  }
}

// This also covers a route that makes more boxes without recording a repacking.
spec fn adds_nothing_recalled_to_boxes(before: State, after: State) -> Bool {
  every id: Text, receipt: Text {
    if id != receipt and after.units_in(id, receipt) > before.units_in(id, receipt) {
      not quarantine.is_receipt_recalled(after, receipt)
    }
  }
}

// ## A batch's counts match the records

inline fn shipped_totals_match(before: State, after: State) -> Bool {
  after.deliveries.totals_match(
    before.deliveries,
    key: delivery => delivery.batch,
    amount: delivery => delivery.quantity,
    totals: after.batches,
    totals_before: before.batches,
    total: batch => batch.shipped + batch.returned,
  )
}

inline fn discarded_totals_match(before: State, after: State) -> Bool {
  after.discards.totals_match(
    before.discards,
    key: discard => discard.batch,
    amount: discard => discard.quantity,
    totals: after.batches,
    totals_before: before.batches,
    total: batch => batch.discarded,
  )
}

fn returned_totals_match(before: State, after: State) -> Bool {
  after.returns.totals_match(
    before.returns,
    key: item => item.batch,
    amount: item => item.counted(),
    totals: after.batches,
    totals_before: before.batches,
    total: batch => batch.returned,
  )
}

// The same, in a form that a proof can follow through a change of several steps.
pub spec fn counts_what_came_back(before: State, after: State) -> Bool {
  every id: Text {
    returns_change(after.returns, before.returns, id)
      == (after.batches.row(id)?.returned else 0) - (before.batches.row(id)?.returned else 0)
  }
}

pub spec fn returns_change(after: Returns, before: Returns, stock: Str) -> Int? {
  after.sum_change(before, item => if item.batch == stock { item.counted() } else { 0 })
}
