// Counts where a receipt's units are now.
import ./matching { Verdict }
import ./state { Batch, State }

// Where some units are, whether they're loose or in boxes.
pub data Tally { on_hand: Int = 0, shipped: Int = 0, discarded: Int = 0 }

pub type Whereabouts = on_hand | shipped | discarded

spec fn Tally.count(self, place: Whereabouts) -> Int {
  match place {
    :on_hand => @on_hand
    :shipped => @shipped
    :discarded => @discarded
  }
}

spec fn units_in_batch(batch: Batch, receipt: Str, place: Whereabouts) -> Int {
  packages = match place {
    :on_hand => batch.on_hand
    :shipped => batch.shipped
    :discarded => batch.discarded
  }

  (batch.contents.get(receipt) else 0) * packages
}

// How many of a receipt's units are in packages that are on hand, say, in all of the batches.
pub spec fn units_at(state: State, receipt: Str, place: Whereabouts) -> Int {
  state.batches.sum(batch => units_in_batch(batch, receipt, place))
}

// State.rules proves that the stored data is always balanced.
pub proof fn the_three_counts_add_up(state: State, id: Str) {
  require state.is_balanced()
  claim units_at(state, id, :on_hand)
      + units_at(state, id, :shipped)
      + units_at(state, id, :discarded)
    == (state.receipts.row(id)?.quantity else 0)

  prove every place: Whereabouts {
    units_at(state, id, place) == units_in(state.batches.contents(), id, place)
  }

  prove state.units_of(id)
    == state.batches.contents().entry_list().sum(entry => entry.value.units_of(id))
}

// Returns a tally for each receipt in `verdicts`.
pub fn count_units(state: State, verdicts: Map<Text, Verdict>) -> Map<Text, Tally> {
  claim every id: Text, place: Whereabouts {
    if verdicts.has(id) {
      (result.get(id) else Tally {}).count(place) == units_at(state, id, place)
    }
  }

  var tallies = Map<Text, Tally>()
  spec var left = state.batches.contents()
  for row in state.batches.all() {
    invariant every key: Text { identical(left.get(key), _rest.rows_left().get(key)) }
    invariant every id: Text, place: Whereabouts {
      if verdicts.has(id) {
        (tallies.get(id) else Tally {}).count(place) + units_in(left, id, place)
          == units_at(state, id, place)
      }
    }

    (key, batch) = (row.key(), row.value())
    add_batch(edit tallies, batch, verdicts)
    proof one_batch_fewer(left, key, batch)
    spec left = left.without(key)
  }

  tallies
}

spec fn units_in(batches: SpecMap<Text, Batch>, receipt: Str, place: Whereabouts) -> Int {
  batches.entry_list().sum(entry => units_in_batch(entry.value, receipt, place))
}

proof fn one_batch_fewer(batches: SpecMap<Text, Batch>, key: Text, batch: Batch) {
  require identical(batches.get(key), some(batch))
  claim every id: Text, place: Whereabouts {
    units_in(batches.without(key), id, place)
      == units_in(batches, id, place) - units_in_batch(batch, id, place)
  }
}

fn add_batch(edit tallies: Map<Text, Tally>, batch: Batch, verdicts: Map<Text, Verdict>) {
  claim every id: Text, place: Whereabouts {
    if verdicts.has(id) {
      (tallies.get(id) else Tally {}).count(place)
        == ((old tallies).get(id) else Tally {}).count(place) + units_in_batch(batch, id, place)
    }
  }

  for id, units in batch.contents {
    invariant every each: Text, place: Whereabouts {
      if verdicts.has(each) {
        (tallies.get(each) else Tally {}).count(place)
          == ((old tallies).get(each) else Tally {}).count(place)
            + if _rest.has(each) { 0 } else { units_in_batch(batch, each, place) }
      }
    }

    if not verdicts.has(id) { continue }
    edit counts = tallies.get_or_insert(id, Tally {})
    counts.on_hand += units * batch.on_hand
    counts.shipped += units * batch.shipped
    counts.discarded += units * batch.discarded
  }
}
