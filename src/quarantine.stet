// Puts recalls in force, and takes them out again.
import error
import ./state { Recall, State }

// Accepting a recall again changes nothing.
pub fn accept(edit state: State, id: Str, now: Moment) -> Recall {
  var recall = error.found(state.recalls.get(id))
  match recall.status {
    :withdrawn => fail error.conflict("that recall has been withdrawn", code: "withdrawn")
    :accepted => {}
    :draft => {
      recall.status = :accepted
      recall.accepted_at = now
      state.recalls.put(id, recall)
    }
  }

  recall
}

// Withdrawing a recall again changes nothing.
pub fn withdraw(edit state: State, id: Str, now: Moment) -> Recall {
  var recall = error.found(state.recalls.get(id))
  if recall.status is not :withdrawn {
    recall.status = :withdrawn
    recall.withdrawn_at = now
    state.recalls.put(id, recall)
  }

  recall
}
