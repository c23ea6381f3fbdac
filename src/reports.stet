// The routes by which a pantry says what it did with recalled food, or a coordinator says it for
// them.
import error
import json { Json }
import system
import server/http { Created, Reply, Request, Response, SignedIn, Staff }
import server/saved_state { Tx }
import server/verbs { Verbs }
import ./pantry_stock
import ./paging { Wanted }
import ./quarantine
import ./state { coordinator_role, database, Report, ReportItem, State }
import ./warehouse { Saved }

pub fn add_routes(edit router: http.Router<Text>) {
  router.write("POST /reports", send_own)
  router.write("POST /pantries/:id/reports", send_for)
  router.write("POST /reports/:id/cancel", send_cancellation)
  router.read("GET /reports", list_own)
  router.read("GET /pantries/:id/reports", list_any)
}

fn check_is_pantry(state: State, caller: Str) {
  if not state.pantries.has(caller) { fail error.forbidden("only a pantry has reports") }
}

// ## Sending one

type Items = List<ReportItem> where 1 <= it.size <= 200, "must have 1 to 200 items"
data NewReport is Json { items: Items }

fn send_own(caller: SignedIn<Text>, request: Request, new: NewReport) -> Response {
  database.write(request, caller, (state, tx) => {
    pantry = copy tx.user_id
    check_is_pantry(state, pantry)
    send(edit state, edit tx, pantry, new.items)
  })
}

fn send_for(caller: Staff<Text>, request: Request, id: Str, new: NewReport) -> Response {
  database.write(request, caller, (state, tx) => send(edit state, edit tx, id, new.items))
}

fn send(edit state: State, edit tx: Tx, pantry: Str, items: [ReportItem]) -> Response {
  id = tx.new_id()
  by = tx.members.get(tx.user_id)?.name else panic("whoever is signed in has an account")
  save(edit state, id, Report { pantry, items, by, at: tx.now })
  Created(Saved { id }).respond()
}

// A refusal may have edited the State, and relies on the store to undo that.
pub fn save(edit state: State, id: Str, report: Report) {
  claim if succeeds { identical(state.reports.row(id), some(report)) }

  Report { pantry, items, .. } = report
  sent = pantry_stock.sent_among(state, pantry, Set.of(items.map(item => item.stock)))
  refuse_unlisted(state, sent, items)
  for item in items {
    var answers = pantry_stock.answers_for(state, pantry, item.stock)
    if item.quantity > answers.outstanding(sent[item.stock], item.receipt) {
      fail pantry_stock.too_many(item.stock)
    }

    answers.count(item, item.quantity)
    state.answers.put((pantry, item.stock), answers)
  }

  state.reports.insert(id, report)
}

// The refusal doesn't say why, or it would tell a pantry about stock that it wasn't sent.
fn refuse_unlisted(state: State, sent: Map<Text, Int>, items: [ReportItem]) {
  for item in items {
    if not (sent.has(item.stock) and state.batch(item.stock).contents.has(item.receipt)) {
      fail error.not_found()
    }
  }

  holds = quarantine.holds_on(state, Set.of(items.map(item => item.receipt)))
  if not items.all(item => holds.has(item.receipt)) { fail error.not_found() }
}

// ## Cancelling one

fn send_cancellation(caller: SignedIn<Text>, request: Request, id: Str) -> Response {
  database.write(request, caller, (state, tx) => {
    if tx.role < coordinator_role and state.reports.get(id)?.pantry != tx.user_id {
      fail error.not_found()
    }

    http.json_of(200, listed(id, cancel(edit state, id)))
  })
}

// Cancelling a report again changes nothing.
pub fn cancel(edit state: State, id: Str) -> Report {
  claim succeeds == ((old state).reports.row(id) is not none)
  claim if succeeds { state.reports.row(id)?.cancelled == true }
  claim if (old state).reports.row(id)?.cancelled == true { identical(state, old state) }

  var report = error.found(state.reports.get(id))
  if report.cancelled { return report }
  for item in report.items {
    var answers = pantry_stock.answers_for(state, report.pantry, item.stock)
    answers.count(item, -item.quantity)
    state.answers.put((report.pantry, item.stock), answers)
  }

  report.cancelled = true
  state.reports.put(id, report)
  report
}

// ## Listing them

data Listed is Json { id: Text, items: List<ReportItem>, at: Moment, by: Text, cancelled: Bool }
data ReportPage is Json { reports: List<Listed>, next: Text? }

fn listed(id: Str, report: Report) -> Listed {
  Report { items, at, by, cancelled, .. } = report
  Listed { id, items, at, by, cancelled }
}

fn list_own(caller: SignedIn<Text>, request: Request, wanted: Wanted) -> ReportPage {
  claim before page_of(_, pantry, _) { pantry == caller.id }

  database.read(request, state => {
    check_is_pantry(state, caller.id)
    page_of(state, caller.id, wanted)
  })
}

fn list_any(_: Staff<Text>, request: Request, id: Str, wanted: Wanted) -> ReportPage {
  database.read(request, state => {
    if not state.pantries.has(id) { fail error.not_found() }
    page_of(state, id, wanted)
  })
}

// Lists the newest first.
fn page_of(state: State, pantry: Str, wanted: Wanted) -> ReportPage {
  claim every each in result.reports {
    state.reports.row(each.id) is some(report)
      and report.pantry == pantry
      and (each.items, each.at, each.by, each.cancelled)
        == (report.items, report.at, report.by, report.cancelled)
  }

  // By default, a page of long reports would end well short of its `limit`.
  page = state.reports
    .all_with_key(it => it.pantry, pantry)
    .reversed()
    .page(wanted.from, wanted.limit, (id, report) => listed(id, report), max_bytes: system.no_limit)
  ReportPage { reports: page.items, next: page.next }
}
