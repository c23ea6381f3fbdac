// How the scripts start the built server and call it.
import exec
import json { Json }
import settings
import time { Date }
import web

pub const most_items = 200  // in a box, a shipment, a return or a report
pub const most_lines = 10_000

data Joined is Json { token: Text }
pub data Saved is Json { id: Text }
pub data Item is Json { stock: Text, quantity: Int }

pub data Answer is Json { stock: Text, receipt: Text, outcome: Text, quantity: Int }

pub data Line is Json {
  product: Text,
  lot_from: Text?,
  lot_to: Text?,
  date_from: Date? = none,
  date_to: Date? = none,
}

// Starts the server, and waits until it says that it's ready.
pub fn start() -> exec.Child {
  program = settings.program("PROGRAM") else panic("PROGRAM isn't set")
  options = exec.Start {
    output: :pipe,
    overrides: exec.any_environment(),
    settings: [
      exec.EnvVar { name: "ADMIN_NAME", value: "admin" },
      exec.EnvVar { name: "ADMIN_PASSWORD", value: "a long password" },
    ],
  }

  :started(server) = exec.start(program, options) else panic("the server didn't start")
  if Exec.stream(server, :output)?.next() is none { panic("the server didn't start") }
  server
}

pub fn stop(server: exec.Child) {
  if exec.stop(server, :term, 10s) is not :exited(0) { panic("the server didn't stop cleanly") }
}

pub fn kill_and_start(server: exec.Child) -> exec.Child {
  _ = exec.stop(server, :kill, 0s)
  start()
}

pub fn log_in(name: Str) -> web.Client {
  url = settings.url("URL") else panic("URL isn't set")
  var api = web.Client { site: web.site(url) }
  login = json.object().put("name", name).put("password", "a long password")
  api.auth = web.bearer_from_secret(api.post_json<Joined>("/login", login.finish()).token, url)
  api
}

pub fn one_of_each(stock: [Text]) -> List<Item> { stock.map(id => Item { stock: id, quantity: 1 }) }

pub fn add_pantry(api: web.Client, name: Str) -> Text {
  account = json.object().put("name", name).put("password", "a long password")
  api.post_json<Saved>("/pantries", account.finish()).id
}

pub fn receive(api: web.Client, product: Str, lot: Str?, date: Date? = none) -> Text {
  var receipt = json.object().put("name", "Tin").put("product", product)
  if lot is some(printed) { receipt = receipt.put("lot", printed) }
  if date is some(printed) { receipt = receipt.put("date", printed) }
  api.post_json<Saved>("/receipts", receipt.put("quantity", 1_000_000_000).finish()).id
}

pub fn repack(api: web.Client, stock: [Text], quantity: Int = 2) -> Text {
  box = json.object()
    .put("name", "Box")
    .put("quantity", quantity)
    .put("each_box", one_of_each(stock))
  api.post_json<Saved>("/repackings", box.finish()).id
}

pub fn ship(api: web.Client, pantry: Str, stock: [Text]) {
  shipment = json.object().put("pantry", pantry).put("items", one_of_each(stock))
  _ = api.post_json<Saved>("/shipments", shipment.finish())
}

pub fn take_back(api: web.Client, pantry: Str, stock: [Text]) -> Text {
  items = json.object().put("pantry", pantry).put("items", one_of_each(stock))
  api.post_json<Saved>("/returns", items.finish()).id
}

pub fn correct_return(api: web.Client, id: Str, pantry: Str, stock: [Text]) -> Text {
  items = json.object().put("pantry", pantry).put("items", one_of_each(stock))
  api.post_json<Saved>("/returns/{id}/correct", items.finish()).id
}

pub fn cancel_return(api: web.Client, id: Str) {
  _ = api.post_json<Saved>("/returns/{id}/cancel", "\{}")
}

// Reports one package of each stock as destroyed.
pub fn report(api: web.Client, stock: [Text], receipt: Str) -> Text {
  items = stock.map(id => Answer { stock: id, receipt, outcome: "destroyed", quantity: 1 })
  send_report(api, "/reports", items)
}

pub fn send_report(api: web.Client, path: Url, items: List<Answer>) -> Text {
  api.post_json<Saved>(path, json.object().put("items", items).finish()).id
}

pub fn upload(api: web.Client, lines: List<Line>) -> Text {
  recall = json.object().put("title", "Big").put("lines", lines)
  api.post_json<Saved>("/recalls", recall.finish()).id
}

pub fn accept(api: web.Client, recall: Str) -> Text {
  api.post_json<Saved>("/recalls/{recall}/accept", "\{}").id
}

pub fn withdraw(api: web.Client, recall: Str) {
  _ = api.post_json<Saved>("/recalls/{recall}/withdraw", "\{}")
}

pub fn get_long(api: web.Client, path: Url) -> List<u8> {
  api.request(path, web.Request { max_body: 1 << 30 }).body
}
