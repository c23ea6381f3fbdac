// Finds the receipts and the stock that a recall covers.
import ./matching { Verdict, worse }
import ./recall_lines { label_verdict, RecallLines, records }
import ./state { Batch, State }

// The worst verdict that any line of this recall gives the receipt's label.
pub spec fn receipt_verdict(state: State, recall: Str, id: Str) -> Verdict {
  receipt = state.receipts.row(id) else return :clear
  label_verdict(state, recall, receipt.label)
}

// A box has the worst verdict of anything in it.
pub spec fn stock_verdict(state: State, recall: Str, id: Str) -> Verdict {
  batch = state.batches.row(id) else return :clear
  if holds_some(state, recall, batch, :affected) { return :affected }
  if holds_some(state, recall, batch, :possibly_affected) { return :possibly_affected }
  :clear
}

spec fn holds_some(state: State, recall: Str, batch: Batch, verdict: Verdict) -> Bool {
  any id, _ in batch.contents { receipt_verdict(state, recall, id) == verdict }
}

// Returns the verdict on each receipt that the recall doesn't clear.
pub fn match_receipts(state: State, recall: Str) -> Map<Text, Verdict> {
  claim every id: Text { records(result, id, receipt_verdict(state, recall, id)) }

  lines = RecallLines(state, recall)
  var verdicts = Map<Text, Verdict>()
  for row in state.receipts.all() {
    invariant every id: Text {
      if _rest.rows_left().has(id) {
        not verdicts.has(id)
      } else {
        records(verdicts, id, receipt_verdict(state, recall, id))
      }
    }

    verdict = row.read(receipt => lines.judge(receipt.label))
    proof recall_lines.the_worst_product_decides(lines, state, recall, row.value().label, verdict)
    if verdict is not :clear { verdicts[row.key()] = verdict }
  }

  verdicts
}

// Returns the verdict on each batch that isn't clear, given those on the receipts.
pub fn judge_batches(
  state: State,
  recall: Str,
  receipts: Map<Text, Verdict>,
) -> Map<Text, Verdict> {
  proved require every id: Text { records(receipts, id, receipt_verdict(state, recall, id)) }
  claim every id: Text { records(result, id, stock_verdict(state, recall, id)) }

  var verdicts = Map<Text, Verdict>()
  for row in state.batches.all() {
    invariant every id: Text {
      if _rest.rows_left().has(id) {
        not verdicts.has(id)
      } else {
        records(verdicts, id, stock_verdict(state, recall, id))
      }
    }

    verdict = row.read(batch => worst_inside(batch, receipts))
    if verdict is not :clear { verdicts[row.key()] = verdict }
  }

  verdicts
}

fn worst_inside(batch: Batch, receipts: Map<Text, Verdict>) -> Verdict {
  claim (result is :clear)
    == every id, _ in batch.contents { (receipts.get(id) else :clear) is :clear }
  claim (result is :affected) == any id, _ in batch.contents { receipts.get(id) == :affected }

  var verdict = Verdict.clear
  for id, _ in batch.contents { verdict = worse(verdict, receipts.get(id) else :clear) }
  verdict
}
