// How far a recall has got: which pantries still have its food, and what's left in the warehouse.
// Like a sweep, it's worked out afresh for each request.
part proofs/progress

import error
import json { Json }
import server/http { Request, Response, Staff }
import server/verbs { Verbs }
import ./in_force
import ./matching { Verdict }
import ./paging
import ./pantry_stock { none_is_negative, outstanding }
import ./recall_lines { records }
import ./state { Answers, Batch, database, Reported, State }
import ./tracing { receipt_verdict }

pub fn add_routes(edit router: http.Router<Text>) {
  router.with(paging.unpaged, group => group.read("GET /recalls/:id/progress", show))
}

fn show(_: Staff<Text>, request: Request, id: Str) -> Response {
  database.read(request, state => http.json_of(200, progress(state, id)))
}

// Every count is of units that the recall doesn't clear.
pub data Progress is Json {
  pantries: List<PantryProgress>,
  totals: Counts,
  on_hand: Int,
  complete: Bool,
}

pub data Counts { sent: Int, returned: Int, destroyed: Int, handed_out: Int, outstanding: Int }

pub data PantryProgress {
  pantry: Text,
  pantry_name: Text,
  sent: Int = 0,
  returned: Int = 0,
  destroyed: Int = 0,
  handed_out: Int = 0,
  outstanding: Int = 0,
}

pub fn progress(state: State, recall_id: Str) -> Progress {
  claim fails == (state.recalls.row(recall_id) is none)

  // Each pantry that was ever sent food that the recall doesn't clear is listed once.
  claim if succeeds {
    every id: Text {
      result.pantries.count(each => each.pantry == id)
        == if was_sent_some(state, recall_id, id) { 1 } else { 0 }
    }
  }

  claim if succeeds {
    result.complete
      == (in_force.is_accepted(state, recall_id)
        and result.totals.outstanding == 0
        and result.on_hand == 0)
  }

  // The harm: it isn't complete while a pantry or the warehouse has any of that food.
  claim if succeeds and result.complete and none_is_negative(state) {
    every pantry: Text, stock: Text, receipt: Text {
      if state.pantries.row(pantry) is not none
          and units_found(state, recall_id, stock, receipt) > 0 {
        outstanding(state, pantry, stock, receipt) == 0
      }
    }
  }

  claim if succeeds and result.complete {
    every stock: Text, receipt: Text {
      if units_found(state, recall_id, stock, receipt) > 0 {
        state.batches.row(stock)?.on_hand == 0
      }
    }
  }

  recall = error.found(state.recalls.get(recall_id))
  shares = find_shares(state, recall_id, tracing.match_receipts(state, recall_id))
  var pantries = find_pantries(state, recall_id, shares)
  pantries.sort_by(each => (-each.outstanding, each.pantry_name[..]))
  totals = Counts {
    sent: pantries.sum(each => each.sent),
    returned: pantries.sum(each => each.returned),
    destroyed: pantries.sum(each => each.destroyed),
    handed_out: pantries.sum(each => each.handed_out),
    outstanding: pantries.sum(each => each.outstanding),
  }

  prove if none_is_negative(state) and totals.outstanding == 0 {
    every each in pantries { each.outstanding == 0 }
  }

  on_hand = units_on_hand(shares)
  complete = recall.status is :accepted and totals.outstanding == 0 and on_hand == 0
  Progress { pantries, totals, on_hand, complete }
}

// ## What the recall doesn't clear

// The units in one package of a batch, by receipt and in all, and its packages on hand.
type Share { units: Map<Text, Size>, total: Int, on_hand: Size }
  claim @total == @units.values().sum()

// How many of a receipt's units are in one package of this stock, or 0 if the recall clears them.
spec fn units_found(state: State, recall: Str, stock: Str, receipt: Str) -> Int {
  batch = state.batches.row(stock) else return 0
  if receipt_verdict(state, recall, receipt) is :clear {
    0
  } else {
    batch.contents.get(receipt) else 0
  }
}

spec fn has_share_of(shares: Map<Text, Share>, state: State, recall: Str, stock: Str) -> Bool {
  shares.has(stock) == (tracing.stock_verdict(state, recall, stock) is not :clear)
    and if shares.get(stock) is some(share) {
      state.batches.row(stock)?.on_hand == share.on_hand and every receipt: Text {
        (share.units.get(receipt) else 0) == units_found(state, recall, stock, receipt)
      }
    }
}

// Leaves out the batches that are clear.
fn find_shares(state: State, recall: Str, verdicts: Map<Text, Verdict>) -> Map<Text, Share> {
  proved require every id: Text { records(verdicts, id, receipt_verdict(state, recall, id)) }

  claim every id: Text { has_share_of(result, state, recall, id) }

  var shares = Map<Text, Share>()
  for row in state.batches.all() {
    invariant every id: Text {
      if _rest.rows_left().has(id) {
        not shares.has(id)
      } else {
        has_share_of(shares, state, recall, id)
      }
    }

    share = row.read(batch => share_of(batch, verdicts))
    if not share.units.is_empty() { shares[row.key()] = share }
  }

  shares
}

fn share_of(batch: Batch, verdicts: Map<Text, Verdict>) -> Share {
  claim result.on_hand == batch.on_hand
  claim every id: Text {
    result.units.get(id) == if verdicts.has(id) { batch.contents.get(id) } else { none }
  }

  claim result.units.is_empty() == every id, _ in batch.contents { not verdicts.has(id) }

  var units = Map<Text, Size>()
  for id, count in batch.contents {
    if verdicts.has(id) { units[id] = count }
  }

  total = units.values().sum()
  Share { units, total, on_hand: batch.on_hand }
}

fn units_on_hand(shares: Map<Text, Share>) -> Int {
  claim if result == 0 {
    every _, share in shares {
      every _, units in share.units { units == 0 or share.on_hand == 0 }
    }
  }

  var on_hand = 0
  for _, share in shares { on_hand += share.total * share.on_hand }

  on_hand
}

// ## What each pantry did with it

spec fn was_sent_some(state: State, recall: Str, pantry: Str) -> Bool {
  state.pantries.row(pantry) is not none and any stock: Text {
    pantry_stock.sent(state, pantry, stock) > 0
      and tracing.stock_verdict(state, recall, stock) is not :clear
  }
}

spec fn PantryProgress.hides_nothing(self, state: State, recall: Str) -> Bool {
  @outstanding >= 0 and every stock: Text, receipt: Text {
    if @outstanding == 0 and units_found(state, recall, stock, receipt) > 0 {
      outstanding(state, @pantry, stock, receipt) == 0
    }
  }
}

fn find_pantries(state: State, recall: Str, shares: Map<Text, Share>) -> List<PantryProgress> {
  proved require every id: Text { has_share_of(shares, state, recall, id) }
  claim every id: Text {
    result.count(each => each.pantry == id) == if was_sent_some(state, recall, id) { 1 } else { 0 }
  }

  claim if none_is_negative(state) {
    every each in result { each.hides_nothing(state, recall) }
  }

  wanted = Set.of(shares.keys())
  var found = List<PantryProgress>()
  for row in state.pantries.all() {
    invariant every id: Text {
      found.count(each => each.pantry == id)
        == if was_sent_some(state, recall, id) and not _rest.rows_left().has(id) { 1 } else { 0 }
    }

    invariant if none_is_negative(state) {
      every each in found { each.hides_nothing(state, recall) }
    }

    id = row.key()
    sent = pantry_stock.sent_among(state, id, wanted)
    prove sent.is_empty() == not was_sent_some(state, recall, id)
    if not sent.is_empty() { found.push(count_up(state, recall, shares, id, sent)) }
  }

  found
}

fn count_up(
  state: State,
  recall: Str,
  shares: Map<Text, Share>,
  pantry: Str,
  sent: Map<Text, Int>,
) -> PantryProgress {
  proved require every id: Text { has_share_of(shares, state, recall, id) }
  proved require every id, _ in shares {
    (sent.get(id) else 0) == pantry_stock.sent(state, pantry, id)
  }

  claim result.pantry == pantry
  claim if none_is_negative(state) { result.hides_nothing(state, recall) }

  pantry_name = state.pantries.get(pantry)?.name else panic("it's a known pantry")
  var counts = PantryProgress { pantry, pantry_name }
  for stock, packages in sent {
    invariant counts.pantry == pantry
    invariant if none_is_negative(state) { counts.outstanding >= 0 }
    invariant if none_is_negative(state) and counts.outstanding == 0 {
      every each: Text, receipt: Text {
        if sent.has(each)
            and not _rest.has(each)
            and units_found(state, recall, each, receipt) > 0 {
          outstanding(state, pantry, each, receipt) == 0
        }
      }
    }

    (share, answers) = (shares[stock], pantry_stock.answers_for(state, pantry, stock))
    prove every receipt: Text {
      answers.exact_outstanding(packages, receipt) == outstanding(state, pantry, stock, receipt)
    }

    proof nothing_cancels_out(share.units, packages, answers)
    counts.add(share, packages, answers)
  }

  counts
}

spec fn units_outstanding(units: Map<Text, Size>, sent: Int, answers: Answers) -> Int {
  units.entry_list().sum(entry => entry.value * answers.exact_outstanding(sent, entry.key))
}

// A box may have 200 receipts and go to every pantry, so this visits only those that were reported.
fn PantryProgress.add(edit self, share: Share, sent: Int, answers: Answers) {
  claim @pantry == old @pantry
  claim @outstanding == old @outstanding + units_outstanding(share.units, sent, answers)

  @sent += share.total * sent
  @returned += share.total * answers.returned
  @outstanding += share.total * (sent - answers.returned)
  spec var done = Done()
  prove units_among(share.units.entry_list(), done) == 0
  for receipt, reported in answers.reported {
    invariant every id: Text {
      packages_of(done, id)
        == if _rest.has(id) {
          0
        } else {
          sent - answers.returned - answers.exact_outstanding(sent, id)
        }
    }

    invariant @outstanding
      == old @outstanding
        + share.total * (sent - answers.returned)
        - units_among(share.units.entry_list(), done)

    proof one_more_receipt(share.units, done, receipt, reported)
    spec done = done.with_entry(receipt, reported)
    units = share.units.get(receipt) else continue
    @destroyed += units * reported.destroyed
    @handed_out += units * reported.handed_out
    @outstanding -= units * (reported.destroyed + reported.handed_out)
  }

  proof all_receipts_done(share.units.entry_list(), done, sent, answers)
}
