// Sends the built server the largest requests that it allows, kills it, and checks that the sweep
// and the pull list are still right. Then it builds up long histories, which mustn't stop either.
import exec
import json { Json }
import settings
import web

const most_items = 200  // in a box or a shipment
const most_lines = 10_000

data Joined is Json { token: Text }
data Saved is Json { id: Text }
data Item is Json { stock: Text, quantity: Int }
data Line is Json { product: Text, lot_from: Text, lot_to: Text }

// Starts the server, and waits until it says that it's ready.
fn start() -> exec.Child {
  program = settings.program("PROGRAM") else panic("PROGRAM isn't set")
  options = exec.Start {
    output: :pipe,
    overrides: exec.any_environment(),
    settings: [
      exec.EnvVar { name: "ADMIN_NAME", value: "admin" },
      exec.EnvVar { name: "ADMIN_PASSWORD", value: "a long password" },
    ],
  }

  :started(server) = exec.start(program, options) else panic("the server didn't start")
  if Exec.stream(server, :output)?.next() is none { panic("the server didn't start") }
  server
}

fn log_in(name: Str) -> web.Client {
  url = settings.url("URL") else panic("URL isn't set")
  var api = web.Client { site: web.site(url) }
  login = json.object().put("name", name).put("password", "a long password")
  api.auth = web.bearer_from_secret(api.post_json<Joined>("/login", login.finish()).token, url)
  api
}

fn one_of_each(stock: [Text]) -> List<Item> { stock.map(id => Item { stock: id, quantity: 1 }) }

// Each of 200 products has 50 lines, and lot L50 is in one of them.
fn accept_recall(api: web.Client, prefix: Str) -> Text {
  lines = List.filled_by(most_lines, i => {
    lot = "{prefix}{1 + i / most_items}"
    Line { product: "P{i % most_items}", lot_from: lot, lot_to: lot }
  })

  accept(api, upload(api, lines))
}

// Makes 200 kinds of box, which each hold all of 200 receipts.
fn make_boxes(api: web.Client) -> List<Text> {
  receipts = List.filled_by(most_items, i => receive(api, "P{i}", "L50"))
  List.filled_by(most_items, _ => repack(api, receipts))
}

fn add_pantry(api: web.Client, name: Str) -> Text {
  account = json.object().put("name", name).put("password", "a long password")
  api.post_json<Saved>("/pantries", account.finish()).id
}

fn receive(api: web.Client, product: Str, lot: Str) -> Text {
  receipt = json.object().put("name", "Tin").put("product", product).put("lot", lot)
  api.post_json<Saved>("/receipts", receipt.put("quantity", 1_000_000_000).finish()).id
}

fn repack(api: web.Client, stock: [Text]) -> Text {
  box = json.object().put("name", "Box").put("quantity", 2).put("each_box", one_of_each(stock))
  api.post_json<Saved>("/repackings", box.finish()).id
}

fn ship(api: web.Client, pantry: Str, stock: [Text]) {
  shipment = json.object().put("pantry", pantry).put("items", one_of_each(stock))
  _ = api.post_json<Saved>("/shipments", shipment.finish())
}

fn upload(api: web.Client, lines: List<Line>) -> Text {
  recall = json.object().put("title", "Big").put("lines", lines)
  api.post_json<Saved>("/recalls", recall.finish()).id
}

fn accept(api: web.Client, recall: Str) -> Text {
  api.post_json<Saved>("/recalls/{recall}/accept", "\{}").id
}

fn get_long(api: web.Client, path: Url) -> List<u8> {
  api.request(path, web.Request { max_body: 1 << 30 }).body
}

// Neither reply comes in pages, so a client can't ask for less.
fn recall_800_000_shipped_items(api: web.Client) {
  pantry = add_pantry(api, "south")
  tins = List.filled(most_items, receive(api, "SOUP", "L1"))
  for _ in 0..4_000 { ship(api, pantry, tins) }
  recall = accept(api, upload(api, [Line { product: "SOUP", lot_from: "L1", lot_to: "L1" }]))

  sweep = json.parse(get_long(api, "/recalls/{recall}/sweep"))
  if sweep.at("shipments").items().count() != 800_000 { panic("the long sweep is wrong") }
  own = get_long(log_in("south"), "/pull-list")
  if json.parse(own).at("items").item(0).at("quantity").int() != 800_000
      or get_long(api, "/pantries/{pantry}/pull-list") != own {
    panic("the long pull list is wrong")
  }
}

fn main() {
  var server = start()
  api = log_in("admin")
  pantry = add_pantry(api, "north")
  _ = accept_recall(api, "K")  // Everything below has to be checked against this, and is clear.
  ship(api, pantry, make_boxes(api))
  recall = accept_recall(api, "L")

  _ = exec.stop(server, :kill, 0s)
  server = start()
  units = json.parse(api.get("/recalls/{recall}/sweep").body).at("totals").at("affected")
  if units.at("shipped").int() != 40_000 or units.at("on_hand").int() != 199_999_960_000 {
    panic("the sweep is wrong")
  }

  list = json.parse(log_in("north").get("/pull-list").body)
  if list.at("items").items().count() != most_items { panic("the pull list is wrong") }

  recall_800_000_shipped_items(api)
  if exec.stop(server, :term, 10s) is not :exited(0) { panic("the server didn't stop cleanly") }
}
