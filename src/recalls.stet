// The routes by which coordinators upload, accept and withdraw recalls.
import error
import json { Json }
import server/http { Created, Reply, Request, Response, Staff }
import server/verbs { Verbs }
import ./matching { Line, NewLine }
import ./paging { Wanted }
import ./quarantine
import ./recall_csv
import ./state { database, Name, Recall, State, Status }

pub fn add_routes(edit router: http.Router<Text>) {
  router.read("GET /recalls", list)
  router.read("GET /recalls/:id", show)
  router.write("POST /recalls/:id/accept", accept)
  router.write("POST /recalls/:id/withdraw", withdraw)
  router.with(http.Options { max_body: 4 << 20, cpu: 1s }, group => {
    // allow(mass-assignment): every field of a Line is the coordinator's to set
    group.write("POST /recalls", upload)
    group.write("POST /recalls/csv", upload_csv)
  })
}

pub data Summary is Json {
  id: Text,
  title: Text,
  status: Status,
  uploaded_at: Moment,
  accepted_at: Moment?,
  withdrawn_at: Moment?,
}

pub fn summarize(id: Str, recall: Recall) -> Summary {
  Recall { title, status, uploaded_at, accepted_at, withdrawn_at } = recall
  Summary { id, title, status, uploaded_at, accepted_at, withdrawn_at }
}

const max_lines = 10_000

type Lines = List<NewLine> where 1 <= it.size <= max_lines, "must have 1 to 10,000 lines"
data NewRecall is Json { title: Name, lines: Lines }

fn upload(caller: Staff<Text>, request: Request, new: NewRecall) -> Response {
  database.write(request, caller, (state, tx) => {
    id = tx.new_id()
    recall = Recall { title: new.title, uploaded_at: tx.now }
    save(edit state, id, recall, new.lines)
    Created(summarize(id, recall)).respond()
  })
}

fn save(edit state: State, id: Str, recall: Recall, lines: [NewLine]) {
  // A line that was dropped would clear its lots.
  claim every position, line in lines { identical(state.lines.row((id, position)), some(line)) }

  state.recalls.insert(id, recall)
  for position, line in lines { state.lines.insert((id, position), line) }
}

data Titled is http.Query { title: Name }

fn upload_csv(caller: Staff<Text>, request: Request, query: Titled, file: http.Body) -> Response {
  lines = Lines.of(recall_csv.read_lines(file.bytes, max_lines))
    else fail error.bad_request("the file must have 1 to 10,000 lines")
  upload(caller, request, NewRecall { title: query.title, lines })
}

data RecallPage is Json { recalls: List<Summary>, next: Text? }

// Lists the newest first.
fn list(_: Staff<Text>, request: Request, wanted: Wanted) -> RecallPage {
  database.read(request, state => {
    page = state.recalls.all()
      .reversed()
      .page(wanted.from, wanted.limit, (id, recall) => summarize(id, recall))
    RecallPage { recalls: page.items, next: page.next }
  })
}

data Details is Json { recall: Summary, lines: List<Line> }

fn show(_: Staff<Text>, request: Request, id: Str) -> Details {
  database.read(request, state => {
    recall = error.found(state.recalls.get(id))
    Details { recall: summarize(id, recall), lines: state.lines.all().under(id).values() }
  })
}

fn accept(caller: Staff<Text>, request: Request, id: Str) -> Response {
  database.write(request, caller, (state, tx) => {
    http.json_of(200, summarize(id, quarantine.accept(edit state, id, tx.now)))
  })
}

fn withdraw(caller: Staff<Text>, request: Request, id: Str) -> Response {
  database.write(request, caller, (state, tx) => {
    http.json_of(200, summarize(id, quarantine.withdraw(edit state, id, tx.now)))
  })
}
