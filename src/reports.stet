// The routes by which a pantry says what it did with recalled food, or a coordinator says it for
// them.
import error
import json { Json }
import system
import server/http { Created, Reply, Request, Response, SignedIn, Staff }
import server/saved_state { Tx }
import server/verbs { Verbs }
import ./paging { Wanted }
import ./pantry_stock { keeps_answers_right, outstanding, packages_among, reported, returned }
import ./quarantine
import ./state { coordinator_role, database, Outcome, Report, ReportItem, State }
import ./warehouse { Saved }

pub fn add_routes(edit router: http.Router<Text>) {
  router.write("POST /reports", send_own)
  router.write("POST /pantries/:id/reports", send_for)
  router.write("POST /reports/:id/cancel", send_cancellation)
  router.read("GET /reports", list_own)
  router.read("GET /pantries/:id/reports", list_any)
}

fn check_is_pantry(state: State, caller: Str) {
  if not state.pantries.has(caller) { fail error.forbidden("only a pantry has reports") }
}

// ## Sending one

type Items = List<ReportItem> where 1 <= it.size <= 200, "must have 1 to 200 items"
data NewReport is Json { items: Items }

fn send_own(caller: SignedIn<Text>, request: Request, new: NewReport) -> Response {
  database.write(request, caller, (state, tx) => {
    pantry = copy tx.user_id
    check_is_pantry(state, pantry)
    send(edit state, edit tx, pantry, new.items)
  })
}

fn send_for(caller: Staff<Text>, request: Request, id: Str, new: NewReport) -> Response {
  database.write(request, caller, (state, tx) => send(edit state, edit tx, id, new.items))
}

fn send(edit state: State, edit tx: Tx, pantry: Str, items: [ReportItem]) -> Response {
  id = tx.new_id()
  by = tx.members.get(tx.user_id)?.name else panic("whoever is signed in has an account")
  save(edit state, id, Report { pantry, items, by, at: tx.now })
  Created(Saved { id }).respond()
}

// A refusal may have edited the State, and relies on the store to undo that.
pub fn save(edit state: State, id: Str, report: Report) {
  require not report.cancelled
  claim if succeeds { identical(state.reports.row(id), some(report)) }
  claim if succeeds { keeps_answers_right(state, old state) }

  // It changes no count of stock, and nothing of another pantry's.
  claim identical(state, State { ..old state, reports: state.reports, answers: state.answers })
  claim pantry_stock.changes_only_answers_of(state, old state, report.pantry)

  // It's refused with a 404 unless all of its food is listed, and otherwise only if it's too much.
  claim if are_listed(old state, report.pantry, report.items) {
    succeeds or fails error.Error { code: "too_many", .. }
  } else {
    fails error.Error { status: 404, .. }
  }

  claim succeeds
    == (are_listed(old state, report.pantry, report.items) and every item in report.items {
      asked_of(report.items, item.stock, item.receipt)
        <= outstanding(old state, report.pantry, item.stock, item.receipt)
    })

  Report { pantry, items, .. } = report
  sent = pantry_stock.sent_among(state, pantry, Set.of(items.map(item => item.stock)))
  refuse_unlisted(state, pantry, sent, items)
  for done, item in items {
    invariant has_counted(state, old state, pantry, items[..done], 1)
    invariant pantry_stock.changes_only_answers_of(state, old state, pantry)
    invariant every stock: Text, receipt: Text {
      if asked_of(items[..done], stock, receipt) != 0 {
        asked_of(items[..done], stock, receipt) <= outstanding(old state, pantry, stock, receipt)
      }
    }

    prove asked_of(items[..done], item.stock, item.receipt) + item.quantity
      <= asked_of(items, item.stock, item.receipt)
    var answers = pantry_stock.answers_for(state, pantry, item.stock)
    prove answers.exact_outstanding(sent[item.stock], item.receipt)
      == outstanding(state, pantry, item.stock, item.receipt)
    prove outstanding(state, pantry, item.stock, item.receipt)
      == outstanding(old state, pantry, item.stock, item.receipt)
        - asked_of(items[..done], item.stock, item.receipt)
    if item.quantity > answers.outstanding(sent[item.stock], item.receipt) {
      fail pantry_stock.too_many(item.stock)
    }

    answers.count(item, item.quantity)
    state.answers.put((pantry, item.stock), answers)
  }

  // Saying this apart from the other sums spares the proof a long search.
  state.reports.insert(id, report)
  prove if pantry_stock.reports_add_up(old state) { pantry_stock.reports_add_up(state) }
}

spec fn asked_of(items: [ReportItem], stock: Str, receipt: Str) -> Int {
  packages_among(items, stock, receipt, :destroyed)
    + packages_among(items, stock, receipt, :handed_out)
}

// Whether the totals differ by just these items, which were added if `sign` is 1, or taken off if
// it's -1.
spec fn has_counted(
  after: State,
  before: State,
  pantry: Str,
  items: [ReportItem],
  sign: Int,
) -> Bool {
  (every who: Text, stock: Text { returned(after, who, stock) == returned(before, who, stock) })
    and every who: Text, stock: Text, receipt: Text, outcome: Outcome {
      reported(after, who, stock, receipt, outcome)
        == reported(before, who, stock, receipt, outcome)
          + if who == pantry { sign * packages_among(items, stock, receipt, outcome) } else { 0 }
    }
}

// Whether the pantry was sent each item's food in that stock, and an accepted recall covers it.
spec fn are_listed(state: State, pantry: Str, items: [ReportItem]) -> Bool {
  every item in items {
    pantry_stock.sent(state, pantry, item.stock) > 0
      and state.batches.row(item.stock) is some(batch)
      and batch.contents.has(item.receipt)
      and quarantine.is_receipt_recalled(state, item.receipt)
  }
}

// The refusal doesn't say why, or it would tell a pantry about stock that it wasn't sent.
fn refuse_unlisted(state: State, pantry: Str, sent: Map<Text, Int>, items: [ReportItem]) {
  proved require every item in items {
    sent.has(item.stock) == (pantry_stock.sent(state, pantry, item.stock) > 0)
  }

  claim succeeds == are_listed(state, pantry, items)
  claim succeeds or fails error.Error { status: 404, .. }

  for item in items {
    if not (sent.has(item.stock) and state.batch(item.stock).contents.has(item.receipt)) {
      fail error.not_found()
    }
  }

  holds = quarantine.holds_on(state, Set.of(items.map(item => item.receipt)))
  if not items.all(item => holds.has(item.receipt)) { fail error.not_found() }
}

// ## Cancelling one

fn send_cancellation(caller: SignedIn<Text>, request: Request, id: Str) -> Response {
  database.write(request, caller, (state, tx) => {
    if tx.role < coordinator_role and state.reports.get(id)?.pantry != tx.user_id {
      fail error.not_found()
    }

    http.json_of(200, listed(id, cancel(edit state, id)))
  })
}

// Cancelling a report again changes nothing.
pub fn cancel(edit state: State, id: Str) -> Report {
  claim succeeds == ((old state).reports.row(id) is not none)
  claim if succeeds { state.reports.row(id)?.cancelled == true }
  claim if fails or (old state).reports.row(id)?.cancelled == true { identical(state, old state) }
  claim keeps_answers_right(state, old state)

  // It changes no other report, no count of stock, and nothing of another pantry's.
  claim state.reports.differs_only_at((old state).reports, id)
  claim identical(state, State { ..old state, reports: state.reports, answers: state.answers })
  claim pantry_stock.changes_only_answers_of(
    state,
    old state,
    (old state).reports.row(id)?.pantry else "",
  )

  var report = error.found(state.reports.get(id))
  if report.cancelled { return report }
  for done, item in report.items {
    invariant has_counted(state, old state, report.pantry, report.items[..done], -1)
    invariant pantry_stock.changes_only_answers_of(state, old state, report.pantry)

    var answers = pantry_stock.answers_for(state, report.pantry, item.stock)
    answers.count(item, -item.quantity)
    state.answers.put((report.pantry, item.stock), answers)
  }

  report.cancelled = true
  state.reports.put(id, report)
  report
}

// ## Listing them

data Listed is Json { id: Text, items: List<ReportItem>, at: Moment, by: Text, cancelled: Bool }
data ReportPage is Json { reports: List<Listed>, next: Text? }

fn listed(id: Str, report: Report) -> Listed {
  Report { items, at, by, cancelled, .. } = report
  Listed { id, items, at, by, cancelled }
}

fn list_own(caller: SignedIn<Text>, request: Request, wanted: Wanted) -> ReportPage {
  claim before page_of(_, pantry, _) { pantry == caller.id }

  database.read(request, state => {
    check_is_pantry(state, caller.id)
    page_of(state, caller.id, wanted)
  })
}

fn list_any(_: Staff<Text>, request: Request, id: Str, wanted: Wanted) -> ReportPage {
  database.read(request, state => {
    if not state.pantries.has(id) { fail error.not_found() }
    page_of(state, id, wanted)
  })
}

// Lists the newest first.
fn page_of(state: State, pantry: Str, wanted: Wanted) -> ReportPage {
  claim every each in result.reports {
    state.reports.row(each.id) is some(report)
      and report.pantry == pantry
      and (each.items, each.at, each.by, each.cancelled)
        == (report.items, report.at, report.by, report.cancelled)
  }

  // By default, a page of long reports would end well short of its `limit`.
  page = state.reports
    .all_with_key(it => it.pantry, pantry)
    .reversed()
    .page(wanted.from, wanted.limit, (id, report) => listed(id, report), max_bytes: system.no_limit)
  ReportPage { reports: page.items, next: page.next }
}
