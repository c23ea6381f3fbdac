// Sends the built server the largest requests that it allows, kills it, and checks that the sweep
// and the pull list are still right. Then it checks that very long ones can be read and answered.
import json
import web
import ./client {
  accept, add_pantry, cancel_return, correct_return, get_long, kill_and_start, Line, log_in,
  most_items, most_lines, receive, repack, report, Saved, ship, start, stop, take_back, upload,
}

// Each of 200 products has 50 lines, and lot L50 is in one of them.
fn accept_recall(api: web.Client, prefix: Str) -> Text {
  lines = List.filled_by(most_lines, i => {
    lot = "{prefix}{1 + i / most_items}"
    Line { product: "P{i % most_items}", lot_from: lot, lot_to: lot }
  })

  accept(api, upload(api, lines))
}

// Makes 200 kinds of box, which each hold all of 200 receipts.
fn pack_full_boxes(api: web.Client) -> (List<Text>, List<Text>) {
  receipts = List.filled_by(most_items, i => receive(api, "P{i}", "L50"))
  boxes = List.filled_by(most_items, _ => repack(api, receipts))
  (boxes, receipts)
}

fn outstanding(api: web.Client, recall: Str) -> Int {
  json.parse(api.get("/recalls/{recall}/progress").body).at("totals").at("outstanding").int()
}

// North was sent one of each box. It reports all that's in them, cancels that, and returns them.
// Then that return is corrected to half of them and back, and is cancelled.
fn answer_for_every_box(
  api: web.Client,
  pantry: Str,
  recall: Str,
  boxes: [Text],
  receipts: [Text],
) {
  north = log_in("north")
  reports = receipts.map(receipt => report(north, boxes, receipt))
  page = json.parse(get_long(north, "/reports?limit=200"))
  if page.at("reports").items().count() != reports.size { panic("the page of reports is short") }
  if json.parse(north.get("/pull-list").body).at("items").items().count() != 0 {
    panic("reported boxes are still listed")
  }

  for id in reports { _ = north.post_json<Saved>("/reports/{id}/cancel", "\{}") }
  if outstanding(api, recall) != 40_000 { panic("cancelled reports still count") }
  sent_back = take_back(api, pantry, boxes)
  if outstanding(api, recall) != 0 { panic("returned boxes are still outstanding") }
  corrected = correct_return(api, sent_back, pantry, boxes[..100])
  if outstanding(api, recall) != 20_000 { panic("a corrected return is miscounted") }
  cancel_return(api, correct_return(api, corrected, pantry, boxes))
  if outstanding(api, recall) != 40_000 { panic("a cancelled return still counts") }
}

// Neither reply comes in pages, so a client can't ask for less.
fn recall_800_000_shipped_items(api: web.Client) {
  pantry = add_pantry(api, "south")
  tins = List.filled(most_items, receive(api, "SOUP-1", "L1"))
  for _ in 0..4_000 { ship(api, pantry, tins) }
  recall = accept(api, upload(api, [Line { product: "SOUP-1", lot_from: "L1", lot_to: "L1" }]))

  sweep = json.parse(get_long(api, "/recalls/{recall}/sweep"))
  if sweep.at("shipments").items().count() != 800_000 { panic("the long sweep is wrong") }
  own = get_long(log_in("south"), "/pull-list")
  if json.parse(own).at("items").item(0).at("quantity").int() != 800_000
      or get_long(api, "/pantries/{pantry}/pull-list") != own {
    panic("the long pull list is wrong")
  }

  _ = report(log_in("south"), tins, tins[0])
  sent_back = take_back(api, pantry, tins)
  if outstanding(api, recall) != 799_600 { panic("the long recall's progress is wrong") }
  cancel_return(api, correct_return(api, sent_back, pantry, tins))
  if outstanding(api, recall) != 799_800 { panic("the long recall counts a cancelled return") }
}

fn main() {
  var server = start()
  api = log_in("admin")
  pantry = add_pantry(api, "north")
  _ = accept_recall(api, "K")  // Everything below has to be checked against this, and is clear.
  (boxes, receipts) = pack_full_boxes(api)
  ship(api, pantry, boxes)
  recall = accept_recall(api, "L")

  server = kill_and_start(server)
  units = json.parse(api.get("/recalls/{recall}/sweep").body).at("totals").at("affected")
  if units.at("shipped").int() != 40_000 or units.at("on_hand").int() != 199_999_960_000 {
    panic("the sweep is wrong")
  }

  list = json.parse(log_in("north").get("/pull-list").body)
  if list.at("items").items().count() != most_items { panic("the pull list is wrong") }

  answer_for_every_box(api, pantry, recall, boxes, receipts)
  recall_800_000_shipped_items(api)
  stop(server)
}
