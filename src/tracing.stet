// Finds the receipts that a recall covers, and counts where their units are now.
import ./matching { Label, Line, Verdict, worse }
import ./state { Batch, State }

spec fn any_covers(lines: [Line], label: Label) -> Bool {
  any line in lines { line.judge(label) is not :clear }
}

// Returns the verdict on each receipt that these lines don't clear.
pub fn match_receipts(state: State, lines: [Line]) -> Map<Text, Verdict> {
  claim every id: Text {
    result.has(id) == (state.receipts.row(id) is some(receipt) and any_covers(lines, receipt.label))
  }

  by_product = lines.group_by(line => line.product.key)
  var verdicts = Map<Text, Verdict>()
  for row in state.receipts.all() {
    invariant every id: Text {
      verdicts.has(id)
        == (_rest.rows_left().get(id) is none
          and state.receipts.row(id) is some(receipt)
          and any_covers(lines, receipt.label))
    }

    label = row.read(receipt => receipt.label)
    verdict = judge_by_all(by_product.get(label.product.key) else continue, label)
    if verdict is not :clear { verdicts[row.key()] = verdict }
  }

  verdicts
}

fn judge_by_all(lines: [Line], label: Label) -> Verdict {
  claim (result is :clear) == lines.all(line => line.judge(label) is :clear)
  claim (result is :affected) == lines.any(line => line.judge(label) is :affected)

  var verdict = Verdict.clear
  for line in lines { verdict = worse(verdict, line.judge(label)) }
  verdict
}

// Where some units are, whether they're loose or in boxes.
pub data Tally { on_hand: Int = 0, shipped: Int = 0, discarded: Int = 0 }

pub spec fn Tally.total(self) -> Int { @on_hand + @shipped + @discarded }

// Returns a tally for each receipt in `verdicts`.
pub fn count_units(state: State, verdicts: Map<Text, Verdict>) -> Map<Text, Tally> {
  // State.rules proves that the stored data is always balanced.
  claim if state.is_balanced() {
    every id, _ in verdicts {
      (result.get(id) else Tally {}).total() == (state.receipts.row(id)?.quantity else 0)
    }
  }

  var tallies = Map<Text, Tally>()
  spec var left = state.batches.contents()
  for row in state.batches.all() {
    invariant every key: Text { identical(left.get(key), _rest.rows_left().get(key)) }
    invariant every id, _ in verdicts {
      (tallies.get(id) else Tally {}).total() + units_in(left, id) == state.units_of(id)
    }

    (key, batch) = (row.key(), row.value())
    add_batch(edit tallies, batch, verdicts)
    proof one_batch_fewer(left, key, batch)
    spec left = left.without(key)
  }

  tallies
}

spec fn units_in(batches: SpecMap<Text, Batch>, receipt: Str) -> Int {
  batches.entry_list().sum(entry => entry.value.units_of(receipt))
}

proof fn one_batch_fewer(batches: SpecMap<Text, Batch>, key: Text, batch: Batch) {
  require identical(batches.get(key), some(batch))
  claim every id: Text {
    units_in(batches.without(key), id) == units_in(batches, id) - batch.units_of(id)
  }
}

fn add_batch(edit tallies: Map<Text, Tally>, batch: Batch, verdicts: Map<Text, Verdict>) {
  claim every id, _ in verdicts {
    (tallies.get(id) else Tally {}).total()
      == ((old tallies).get(id) else Tally {}).total() + batch.units_of(id)
  }

  for id, units in batch.contents {
    invariant every each, _ in verdicts {
      (tallies.get(each) else Tally {}).total()
        == ((old tallies).get(each) else Tally {}).total()
          + if _rest.has(each) { 0 } else { batch.units_of(each) }
    }

    if not verdicts.has(id) { continue }
    edit tally = tallies.get_or_insert(id, Tally {})
    tally.on_hand += units * batch.on_hand
    tally.shipped += units * batch.shipped
    tally.discarded += units * batch.discarded
  }
}
