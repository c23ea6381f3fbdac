// Which stock is quarantined. No flag is stored: it follows from the accepted recalls each time
// it's asked. So a donation that arrives after a recall is held too, and a withdrawal has nothing
// to undo.
part proofs/quarantine

import error
import ./in_force { is_accepted, is_up_to_date }
import ./matching { Label, Verdict }
import ./recall_lines { label_verdict_in_force, LinesInForce, records }
import ./state { LineKey, Recall, State }
import ./tracing

// Whether this line finds the label affected or possibly affected.
pub spec fn line_covers(state: State, key: LineKey, label: Label) -> Bool {
  state.lines.row(key) is some(line) and line.judge(label) is not :clear
}

pub spec fn is_recalled(state: State, label: Label) -> Bool {
  any key: LineKey {
    in_force.has_line(state, key) and line_covers(state, key, label)
  }
}

pub spec fn is_receipt_recalled(state: State, id: Str) -> Bool {
  state.receipts.row(id) is some(receipt) and is_recalled(state, receipt.label)
}

// One recalled unit holds its whole box.
pub spec fn has_recalled_units(state: State, contents: Map<Text, Size>) -> Bool {
  any id, _ in contents { is_receipt_recalled(state, id) }
}

pub spec fn is_quarantined(state: State, id: Str) -> Bool {
  state.batches.row(id) is some(batch) and has_recalled_units(state, batch.contents)
}

// Stock is quarantined just when the sweep of some accepted recall doesn't clear it.
pub proof fn quarantine_follows_the_sweeps(state: State, id: Str) {
  require is_up_to_date(state)
  claim is_quarantined(state, id) == any recall: Text {
    is_accepted(state, recall) and tracing.stock_verdict(state, recall, id) is not :clear
  }
}

// Ask about all of a request's batches at once. They often share receipts, and a product may have
// thousands of recalled lots, so each receipt is judged once.
pub fn quarantined_among(state: State, ids: [Text]) -> Set<Text> {
  claim every id: Text {
    result.has(id) == (ids.has(id) and is_quarantined(state, id))
  }

  holds = holds_inside(state, ids)
  var quarantined = Set<Text>()
  for id in ids {
    is_held = state.batches.read(id, batch => batch.contents.any((each, _) => holds.has(each)))
    if is_held == true { quarantined.add(id) }
  }

  quarantined
}

// For each recalled receipt, the verdict of each accepted recall that covers it.
pub type Holds = Map<Text, Map<Text, Verdict>>

// The worst verdict of those of a recall's lines that are in force.
pub spec fn verdict_in_force(state: State, recall: Str, receipt: Str) -> Verdict {
  label = state.receipts.row(receipt)?.label else return :clear
  label_verdict_in_force(state, recall, label)
}

// Those are all of an accepted recall's lines. One that's a draft or withdrawn holds nothing.
pub proof fn just_accepted_recalls_are_in_force(state: State, recall: Str, receipt: Str) {
  require is_up_to_date(state)
  claim verdict_in_force(state, recall, receipt)
    == if is_accepted(state, recall) {
      tracing.receipt_verdict(state, recall, receipt)
    } else {
      :clear
    }
}

pub spec fn has_holds_on(holds: Holds, state: State, receipt: Str) -> Bool {
  holds.has(receipt) == is_receipt_recalled(state, receipt)
    and if holds.get(receipt) is some(verdicts) {
      not verdicts.is_empty() and are_verdicts_in_force(verdicts, state, receipt)
    }
}

pub spec fn are_verdicts_in_force(
  verdicts: Map<Text, Verdict>,
  state: State,
  receipt: Str,
) -> Bool {
  every recall: Text {
    records(verdicts, recall, verdict_in_force(state, recall, receipt))
  }
}

// Returns the holds on whatever is in these batches.
pub fn holds_inside(state: State, batch_ids: [Text]) -> Holds {
  claim every batch_id in batch_ids {
    if state.batches.row(batch_id) is some(batch) {
      every id, _ in batch.contents { has_holds_on(result, state, id) }
    }
  }

  holds_on(state, receipts_in(batch_ids, id => state.batches.get(id)?.contents else Map()))
}

pub fn holds_on(state: State, receipts: Set<Text>) -> Holds {
  claim every id in receipts { has_holds_on(result, state, id) }

  var holds = Holds(), lines = LinesInForce()
  for id in receipts {
    invariant every each: Text {
      holds.has(each)
        == (receipts.has(each) and not _rest.has(each) and is_receipt_recalled(state, each))
    }

    verdicts = lines.judge(state, state.receipt(id).label)
    proof some_recall_holds_it(verdicts, state, id)
    if not verdicts.is_empty() { holds[id] = verdicts }
  }

  holds
}

pub fn receipts_in<T>(packages: [T], contents_of: fn(T) -> Map<Text, Size>) -> Set<Text> {
  claim every package in packages {
    every id, _ in contents_of(package) { result.has(id) }
  }

  var receipts = Set<Text>()
  for package in packages {
    for id, _ in contents_of(package) { receipts.add(id) }
  }

  receipts
}

// Accepting a recall again changes nothing.
pub fn accept(edit state: State, id: Str, now: Moment) -> Recall {
  claim succeeds == ((old state).recalls.row(id)?.status is some(:draft | :accepted))
  claim if is_up_to_date(old state) { is_up_to_date(state) }
  claim in_force.keeps_what_is_restored(state, old state)
  claim if succeeds and is_up_to_date(old state) {
    every key: LineKey, label: Label {
      if key.0 == id and line_covers(old state, key, label) { is_recalled(state, label) }
    }
  }

  // It doesn't replace an earlier recall, or put another draft in force.
  claim every other: Text {
    if other != id {
      identical(state.recalls.row(other), (old state).recalls.row(other))
    }
  }

  claim every stock: Text {
    if is_quarantined(old state, stock) { is_quarantined(state, stock) }
  }

  var recall = error.found(state.recalls.get(id))
  match recall.status {
    :withdrawn => fail error.conflict("that recall has been withdrawn", code: "withdrawn")
    :accepted => {}
    :draft => {
      recall.status = :accepted
      recall.accepted_at = now
      state.recalls.put(id, recall)
      in_force.add(edit state, id)
    }
  }

  recall
}

// Withdrawing a recall again changes nothing.
pub fn withdraw(edit state: State, id: Str, now: Moment) -> Recall {
  claim succeeds == ((old state).recalls.row(id) is not none)
  claim if is_up_to_date(old state) { is_up_to_date(state) }
  claim in_force.keeps_what_is_restored(state, old state)

  // What stays recalled is just what another accepted recall covers.
  claim if succeeds and is_up_to_date(old state) {
    every label: Label {
      is_recalled(state, label) == any key: LineKey {
        key.0 != id and is_accepted(old state, key.0) and line_covers(old state, key, label)
      }
    }
  }

  // The harm, said of stock: no box is freed while another accepted recall finds anything in it.
  claim every other: Text, stock: Text {
    if other != id
        and is_up_to_date(old state)
        and is_accepted(old state, other)
        and tracing.stock_verdict(old state, other, stock) is not :clear {
      is_quarantined(state, stock)
    }
  }

  var recall = error.found(state.recalls.get(id))
  if recall.status is :accepted { in_force.remove(edit state, id) }
  if recall.status is not :withdrawn {
    recall.status = :withdrawn
    recall.withdrawn_at = now
    state.recalls.put(id, recall)
  }

  recall
}
