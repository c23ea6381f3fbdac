// How far a recall has got: which pantries still have its food, and what's left in the warehouse.
// Like a sweep, it's worked out afresh for each request.
import error
import json { Json }
import server/http { Request, Response, Staff }
import server/verbs { Verbs }
import ./matching { Verdict }
import ./paging
import ./pantry_stock
import ./state { Answers, Batch, database, State }
import ./tracing

pub fn add_routes(edit router: http.Router<Text>) {
  router.with(paging.unpaged, group => group.read("GET /recalls/:id/progress", show))
}

fn show(_: Staff<Text>, request: Request, id: Str) -> Response {
  database.read(request, state => http.json_of(200, progress(state, id)))
}

// Every count is of units that the recall doesn't clear.
pub data Progress is Json {
  pantries: List<PantryProgress>,
  totals: Counts,
  on_hand: Int,
  complete: Bool,
}

pub data Counts { sent: Int, returned: Int, destroyed: Int, handed_out: Int, outstanding: Int }

pub data PantryProgress {
  pantry: Text,
  pantry_name: Text,
  sent: Int = 0,
  returned: Int = 0,
  destroyed: Int = 0,
  handed_out: Int = 0,
  outstanding: Int = 0,
}

pub fn progress(state: State, recall_id: Str) -> Progress {
  recall = error.found(state.recalls.get(recall_id))
  shares = find_shares(state, tracing.match_receipts(state, recall_id))
  var pantries = find_pantries(state, shares)
  pantries.sort_by(each => (-each.outstanding, each.pantry_name[..]))
  totals = Counts {
    sent: pantries.sum(each => each.sent),
    returned: pantries.sum(each => each.returned),
    destroyed: pantries.sum(each => each.destroyed),
    handed_out: pantries.sum(each => each.handed_out),
    outstanding: pantries.sum(each => each.outstanding),
  }

  on_hand = shares.map((_, share) => share.total * share.on_hand).sum()
  complete = recall.status is :accepted and totals.outstanding == 0 and on_hand == 0
  Progress { pantries, totals, on_hand, complete }
}

// ## What the recall doesn't clear

// The units in one package of a batch, by receipt and in all, and its packages on hand.
data Share { units: Map<Text, Size>, total: Int, on_hand: Size }

// Leaves out the batches that are clear.
fn find_shares(state: State, verdicts: Map<Text, Verdict>) -> Map<Text, Share> {
  var shares = Map<Text, Share>()
  for row in state.batches.all() {
    share = row.read(batch => share_of(batch, verdicts))
    if not share.units.is_empty() { shares[row.key()] = share }
  }

  shares
}

fn share_of(batch: Batch, verdicts: Map<Text, Verdict>) -> Share {
  var units = Map<Text, Size>()
  for id, count in batch.contents {
    if verdicts.has(id) { units[id] = count }
  }

  total = units.values().sum()
  Share { units, total, on_hand: batch.on_hand }
}

// ## What each pantry did with it

fn find_pantries(state: State, shares: Map<Text, Share>) -> List<PantryProgress> {
  wanted = Set.of(shares.keys())
  var found = List<PantryProgress>()
  for (id, pantry) in state.pantries.all().to_list() {
    sent = pantry_stock.sent_among(state, id, wanted)
    if sent.is_empty() { continue }
    var counts = PantryProgress { pantry: id, pantry_name: pantry.name }
    for stock, packages in sent {
      counts.add(shares[stock], packages, pantry_stock.answers_for(state, id, stock))
    }

    found.push(counts)
  }

  found
}

// A box may have 200 receipts and go to every pantry, so this visits only those that were reported.
fn PantryProgress.add(edit self, share: Share, sent: Int, answers: Answers) {
  @sent += share.total * sent
  @returned += share.total * answers.returned
  @outstanding += share.total * (sent - answers.returned)
  for receipt, reported in answers.reported {
    units = share.units.get(receipt) else continue
    @destroyed += units * reported.destroyed
    @handed_out += units * reported.handed_out
    @outstanding -= units * (reported.destroyed + reported.handed_out)
  }
}
