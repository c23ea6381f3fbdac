// Sends the built server the largest requests that it allows, kills it, and checks that the sweep
// and the pull list are still right.
import exec
import json { Json }
import settings
import web

const most_items = 200  // in a box or a shipment
const most_lines = 10_000

data Joined is Json { token: Text }
data Saved is Json { id: Text }
data Item is Json { stock: Text, quantity: Int }
data Line is Json { product: Text, lot_from: Text, lot_to: Text }

// Starts the server, and waits until it says that it's ready.
fn start() -> exec.Child {
  program = settings.program("PROGRAM") else panic("PROGRAM isn't set")
  options = exec.Start {
    output: :pipe,
    overrides: exec.any_environment(),
    settings: [
      exec.EnvVar { name: "ADMIN_NAME", value: "admin" },
      exec.EnvVar { name: "ADMIN_PASSWORD", value: "a long password" },
    ],
  }

  :started(server) = exec.start(program, options) else panic("the server didn't start")
  if Exec.stream(server, :output)?.next() is none { panic("the server didn't start") }
  server
}

fn log_in(name: Str) -> web.Client {
  url = settings.url("URL") else panic("URL isn't set")
  var api = web.Client { site: web.site(url) }
  login = json.object().put("name", name).put("password", "a long password")
  api.auth = web.bearer_from_secret(api.post_json<Joined>("/login", login.finish()).token, url)
  api
}

fn one_of_each(stock: [Text]) -> List<Item> { stock.map(id => Item { stock: id, quantity: 1 }) }

// Each of 200 products has 50 lines, and lot L50 is in one of them.
fn accept_recall(api: web.Client, prefix: Str) -> Text {
  lines = List.filled_by(most_lines, i => {
    lot = "{prefix}{1 + i / most_items}"
    Line { product: "P{i % most_items}", lot_from: lot, lot_to: lot }
  })

  id = api.post_json<Saved>(
    "/recalls",
    json.object().put("title", "Big").put("lines", lines).finish(),
  ).id
  api.post_json<Saved>("/recalls/{id}/accept", "\{}").id
}

// Makes 200 kinds of box, which each hold all of 200 receipts.
fn make_boxes(api: web.Client) -> List<Text> {
  var receipts = List<Text>(), boxes = List<Text>()
  for i in 0..most_items {
    receipt = json.object().put("name", "Tin").put("product", "P{i}").put("lot", "L50")
    receipts.push(
      api.post_json<Saved>("/receipts", receipt.put("quantity", 1_000_000_000).finish()).id
    )
  }

  for _ in 0..most_items {
    box = json.object().put("name", "Box").put("quantity", 2).put("each_box", one_of_each(receipts))
    boxes.push(api.post_json<Saved>("/repackings", box.finish()).id)
  }

  boxes
}

fn main() {
  var server = start()
  api = log_in("admin")
  pantry = api.post_json<Saved>("/pantries", `{"name":"north","password":"a long password"}`).id
  _ = accept_recall(api, "K")  // Everything below has to be checked against this, and is clear.
  shipment = json.object().put("pantry", pantry).put("items", one_of_each(make_boxes(api)))
  _ = api.post_json<Saved>("/shipments", shipment.finish())
  recall = accept_recall(api, "L")

  _ = exec.stop(server, :kill, 0s)
  server = start()
  units = json.parse(api.get("/recalls/{recall}/sweep").body).at("totals").at("affected")
  if units.at("shipped").int() != 40_000 or units.at("on_hand").int() != 199_999_960_000 {
    panic("the sweep is wrong")
  }

  list = json.parse(log_in("north").get("/pull-list").body)
  if list.at("items").items().count() != most_items { panic("the pull list is wrong") }
  if exec.stop(server, :term, 10s) is not :exited(0) { panic("the server didn't stop cleanly") }
}
