// Which stock is quarantined. No flag is stored: it follows from the accepted recalls each time
// it's asked. So a donation that arrives after a recall is held too, and a withdrawal has nothing
// to undo.
import error
import ./matching { Label, Verdict, worse }
import ./state { Batch, LineKey, Recall, State }

pub spec fn is_accepted(state: State, recall: Str) -> Bool {
  state.recalls.row(recall)?.status == :accepted
}

// Whether this line finds the label affected or possibly affected.
pub spec fn line_covers(state: State, key: LineKey, label: Label) -> Bool {
  state.lines.row(key) is some(line) and line.judge(label) is not :clear
}

pub spec fn is_recalled(state: State, label: Label) -> Bool {
  any key: LineKey { is_accepted(state, key.0) and line_covers(state, key, label) }
}

pub spec fn has_recalled_units(state: State, contents: Map<Text, Size>) -> Bool {
  any id, _ in contents {
    state.receipts.row(id) is some(receipt) and is_recalled(state, receipt.label)
  }
}

// Returns the verdict of each accepted recall that covers this label.
pub fn holds_on(state: State, label: Label) -> Map<Text, Verdict> {
  claim result.is_empty() == not is_recalled(state, label)

  var holds = Map<Text, Verdict>()
  for row in state.lines.all_with_key(it => it.product, label.product.key) {
    invariant every key: LineKey {
      if is_accepted(state, key.0) and line_covers(state, key, label) {
        holds.has(key.0) or _rest.rows_left().get(key) is not none
      }
    }

    verdict = row.read(line => line.judge(label))
    if verdict is :clear { continue }
    (recall, _) = row.key()
    if state.recalls.get(recall)?.status == :accepted {
      holds[recall] = worse(holds.get(recall) else :clear, verdict)
    }
  }

  holds
}

// One recalled unit holds its whole box.
pub fn is_quarantined(state: State, batch: Batch) -> Bool {
  claim result == has_recalled_units(state, batch.contents)

  for id, _ in batch.contents {
    if not holds_on(state, state.receipt(id).label).is_empty() { return true }
  }

  false
}

// Accepting a recall again changes nothing.
pub fn accept(edit state: State, id: Str, now: Moment) -> Recall {
  claim if succeeds {
    every key: LineKey, label: Label {
      if key.0 == id and line_covers(old state, key, label) { is_recalled(state, label) }
    }
  }

  var recall = error.found(state.recalls.get(id))
  match recall.status {
    :withdrawn => fail error.conflict("that recall has been withdrawn", code: "withdrawn")
    :accepted => {}
    :draft => {
      recall.status = :accepted
      recall.accepted_at = now
      state.recalls.put(id, recall)
    }
  }

  recall
}

// Withdrawing a recall again changes nothing.
pub fn withdraw(edit state: State, id: Str, now: Moment) -> Recall {
  // What stays recalled is just what another accepted recall covers.
  claim if succeeds {
    every label: Label {
      is_recalled(state, label) == any key: LineKey {
        key.0 != id and is_accepted(old state, key.0) and line_covers(old state, key, label)
      }
    }
  }

  var recall = error.found(state.recalls.get(id))
  if recall.status is not :withdrawn {
    recall.status = :withdrawn
    recall.withdrawn_at = now
    state.recalls.put(id, recall)
  }

  recall
}
