// How the scenes call the server and read its replies.
import json
import server/scenarios { anonymous, as_user, Reply, TestClient }

// ## Accounts

pub fn log_in(name: Str) -> TestClient {
  as_user(name)
    .with_login(anonymous().post("/login", "name={name}&password={name}+password", :form))
}

// `kind` is "pantries" or "coordinators". Returns the new account's id.
pub fn add_account(by: TestClient, kind: Str, name: Str) -> Text {
  body = json.object().put("name", name).put("password", "{name} password").finish()
  by.post("/{kind}", body).text_at("id")
}

// ## Stock

pub const beans = `{"name":"Beans","product":"111","lot":"A150","quantity":100}`

pub const rice = `{"name":"Rice","product":"222","quantity":100}`

// Receives 10 cans of beans.
pub fn donate(by: TestClient, product: Str, lot: Str?, date: Str? = none) -> Reply {
  var body = json.object().put("name", "Beans").put("product", product)
  if lot is some(printed) { body = body.put("lot", printed) }
  if date is some(printed) { body = body.put("date", printed) }
  by.post("/receipts", body.put("quantity", 10).finish())
}

data Item is json.Json { stock: Text, quantity: Int }

fn items(pairs: [(Text, Int)]) -> List<Item> {
  pairs.map(((stock, quantity)) => Item { stock, quantity })
}

pub fn repack(by: TestClient, quantity: Int, each_box: [(Text, Int)]) -> Reply {
  body = json.object().put("name", "Family box").put("quantity", quantity)
  by.post("/repackings", body.put("each_box", items(each_box)).finish())
}

pub fn unpack(by: TestClient, stock: Str, quantity: Int) -> Reply {
  by.post("/unpackings", json.encode(Item { stock, quantity }))
}

pub fn ship(by: TestClient, pantry: Str, pairs: [(Text, Int)]) -> Reply {
  by.post("/shipments", json.object().put("pantry", pantry).put("items", items(pairs)).finish())
}

pub fn discard(by: TestClient, stock: Str, quantity: Int) -> Reply {
  body = json.object().put("stock", stock).put("quantity", quantity).put("reason", "Dented")
  by.post("/discards", body.finish())
}

pub fn on_hand(by: TestClient, stock: Str) -> Int { by.get("/stock/{stock}").int_at("on_hand") }

// The packages on hand and shipped.
pub fn whereabouts(by: TestClient, stock: Str) -> (Int, Int) {
  found = by.get("/stock/{stock}")
  (found.int_at("on_hand"), found.int_at("shipped"))
}

pub fn is_quarantined(by: TestClient, stock: Str) -> Bool {
  by.get("/stock/{stock}").json_at("quarantined") == "true"
}

// ## Recalls

pub const some_beans = `[{"product":"111","lot_from":"A100","lot_to":"A200"}]`

// `lines` is a JSON list. Returns the new recall's id.
pub fn upload(by: TestClient, lines: Str) -> Text {
  by.post("/recalls", "\{\"title\":\"Listeria\",\"lines\":{lines}}").text_at("id")
}

// Uploads a recall whose second line has these fields, first as JSON and then as CSV.
pub fn upload_both_ways(by: TestClient, fields: [(Str, Str)]) -> (Reply, Reply) {
  members = fields.map(((name, value)) => "\"{name}\":\"{value}\"").join(",")
  lines = "[\{\"product\":\"222\"},\{\"product\":\"111\",{members}}]"
  (names, values) = (fields.map(field => field.0).join(","), fields.map(field => field.1).join(","))
  file = "product,{names}\n222{",".repeat(fields.size)}\n111,{values}\n"
  (
    by.post("/recalls", "\{\"title\":\"Listeria\",\"lines\":{lines}}"),
    by.post("/recalls/csv?title=Listeria", file, :text),
  )
}

pub fn expect_line_refused(by: TestClient, fields: [(Str, Str)]) {
  (as_json, as_csv) = upload_both_ways(by, fields)
  expect as_json.status() == 400 and as_json.text_at("field") == "lines[1]"
  expect as_csv.status() == 400 and as_csv.contains("line 3")
}

// Uploads a recall of every lot of one product.
pub fn upload_all_of(by: TestClient, product: Str) -> Text {
  upload(by, "[\{\"product\":\"{product}\"}]")
}

pub fn accept(by: TestClient, recall: Str) -> Reply { by.post("/recalls/{recall}/accept", "") }

pub fn withdraw(by: TestClient, recall: Str) -> Reply { by.post("/recalls/{recall}/withdraw", "") }

// Returns the heading that the recall's sweep lists each of these under.
pub fn verdicts(by: TestClient, recall: Str, stock: [Text]) -> List<Text> {
  sweep = by.get("/recalls/{recall}/sweep")
  headings: [Text] = ["affected", "possibly_affected", "clear"]
  stock.flat_map(id => headings.filter(heading => sweep.json_at("stock.{heading}").contains(id)))
}

// ## Reports and returns

pub data Answer is json.Json { stock: Text, receipt: Text, outcome: Text, quantity: Int }

pub fn destroyed(stock: Str, receipt: Str, quantity: Int) -> Answer {
  Answer { stock, receipt, outcome: "destroyed", quantity }
}

pub fn handed_out(stock: Str, receipt: Str, quantity: Int) -> Answer {
  Answer { stock, receipt, outcome: "handed_out", quantity }
}

pub fn report(by: TestClient, answers: List<Answer>, path: Str = "/reports") -> Reply {
  by.post(path, json.object().put("items", answers).finish())
}

pub fn cancel_report(by: TestClient, id: Str) -> Reply { by.post("/reports/{id}/cancel", "") }

pub fn take_back(by: TestClient, pantry: Str, pairs: [(Text, Int)]) -> Reply {
  by.post("/returns", json.object().put("pantry", pantry).put("items", items(pairs)).finish())
}

pub fn cancel_return(by: TestClient, id: Str) -> Reply { by.post("/returns/{id}/cancel", "") }

pub fn correct_return(by: TestClient, id: Str, pantry: Str, pairs: [(Text, Int)]) -> Reply {
  body = json.object().put("pantry", pantry).put("items", items(pairs)).finish()
  by.post("/returns/{id}/correct", body)
}

// ## Pull lists and progress

// Each item's stock and quantity, with what's outstanding of each recalled food in it.
pub fn pulled(by: TestClient, path: Str = "/pull-list") -> List<(Text, Int, List<Int>)> {
  list = by.get(path)
  List.filled_by(list.int_at("items.size"), at => {
    foods = list.int_at("items.{at}.look_for.size")
    left = List.filled_by(foods, food => list.int_at("items.{at}.look_for.{food}.outstanding"))
    (list.text_at("items.{at}.stock"), list.int_at("items.{at}.quantity"), left)
  })
}

// The units sent, returned, destroyed, handed out and outstanding.
pub fn counts_at(progress: Reply, path: Str) -> List<Int> {
  names = ["sent", "returned", "destroyed", "handed_out", "outstanding"]
  names.map(name => progress.int_at("{path}.{name}"))
}

pub fn by_pantry(progress: Reply) -> List<(Text, List<Int>)> {
  List.filled_by(progress.int_at("pantries.size"), at => {
    (progress.text_at("pantries.{at}.pantry_name"), counts_at(progress, "pantries.{at}"))
  })
}

pub fn is_complete(progress: Reply) -> Bool { progress.json_at("complete") == "true" }

// ## Refusals

pub const too_many: (Int, Text) = (409, "too_many")

pub fn refusal_of(reply: Reply) -> (Int, Text) { (reply.status(), reply.text_at("error")) }
