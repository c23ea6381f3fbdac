// Checks that recalls with many lines for one product don't stop the built server's work.
import exec
import json
import time { Date }
import web
import ./client {
  accept, add_pantry, dated_lots, get_long, Line, log_in, most_items, most_lines, one_of_each,
  receive, repack, ship, start, upload, withdraw,
}

// A line for each of the lots 1 to 10,000, out of order.
fn each_lot(product: Str, prefix: Str) -> List<Line> {
  List.filled_by(most_lines, i => {
    lot = "{prefix}{1 + i * 7_919 % most_lines}"
    Line { product, lot_from: lot, lot_to: lot }
  })
}

// Calls every route that asks what's recalled.
fn expect_all_clear(api: web.Client, pantry: Str, recall: Str, stock: [Text]) {
  paths: [Url] = ["/stock", "/stock/{stock[0]}", "/recalls/{recall}/sweep"]
  for path in paths {
    if get_long(api, path).contains(`"quarantined":true`) { panic("clear stock is held") }
  }

  list = json.parse(get_long(api, "/pantries/{pantry}/pull-list"))
  if list.at("items").items().count() != 0 { panic("clear stock is pulled") }
  ship(api, pantry, stock)
  _ = repack(api, stock[..1], quantity: 1)
}

// A recall is never removed, so whatever these stopped would stay stopped.
fn recalls_not_in_force_stop_nothing(api: web.Client, pantry: Str) {
  tins = receive(api, "RICE-1", "L1")
  ship(api, pantry, [tins])
  for i in 0..60 {
    recall = upload(api, each_lot("RICE-1", "L"))
    if i % 2 == 0 { withdraw(api, recall) }
  }

  other = upload(api, [Line { product: "SALT", lot_from: "L1", lot_to: "L1" }])
  expect_all_clear(api, pantry, other, [tins])
}

// Judging each of these 4,000 receipts by each line is more than a change has time for.
fn make_boxes(api: web.Client, product: Str, lot: fn(Int) -> Text) -> List<Text> {
  receipts = List.filled_by(4_000, i => receive(api, product, lot(1 + i)))
  receipts.chunks(most_items).map(stock => repack(api, stock))
}

fn a_long_recall_stops_no_clear_stock(api: web.Client, pantry: Str) {
  boxes = make_boxes(api, "BEANS-1", number => "L{number}")
  expect_all_clear(api, pantry, accept(api, upload(api, each_lot("BEANS-1", "K"))), boxes)
}

// Half of these lots are in one line each. The rest are missing, so every line covers them.
fn a_long_recall_finds_all_its_stock(api: web.Client, pantry: Str) {
  boxes = make_boxes(api, "CORN-1", number => if number % 2 == 0 { "L{number}" } else { "" })
  ship(api, pantry, boxes)
  recall = accept(api, upload(api, each_lot("CORN-1", "L")))

  shipment = json.object().put("pantry", pantry).put("items", one_of_each(boxes)).finish()
  refusal = api.send("/shipments", web.Request { method: "POST", body: :json(shipment) })
  if not (refusal is :response(reply) and reply.status == 409) { panic("it isn't quarantined") }

  totals = json.parse(get_long(api, "/recalls/{recall}/sweep")).at("totals")
  for verdict in ["affected", "possibly_affected"] {
    if totals.at(verdict).at("shipped").int() != 2_000 { panic("the sweep is wrong") }
  }

  list = json.parse(get_long(api, "/pantries/{pantry}/pull-list"))
  if list.at("items").items().count() != boxes.size { panic("the pull list is wrong") }
}

// AAA, AAB and so on.
fn letters(number: Int) -> Text {
  [26 * 26, 26, 1].map(unit => "{Char('A' + u8(number / unit % 26))}").join("")
}

fn day(number: Int) -> Date {
  Date.of(2020, 1, 1)?.plus_days(number) else panic("that's a date")
}

// Each line has its own letters and its own even day. A third are single lots, a third run on to
// the next letters, and a third are open. The receipts' lots and odd days lie among them.
fn many_letters_stop_no_clear_stock(api: web.Client, pantry: Str) {
  lines = List.filled_by(most_lines, i => {
    (lot, date) = ("{letters(i)}5", day(2 * (i * 7_919 % most_lines)))
    line = Line { product: "PEAS-1", lot_from: lot, lot_to: lot, date_from: date, date_to: date }
    match i % 3 {
      0 => line
      1 => Line { ..line, lot_to: "{letters(i + 1)}1" }
      else => Line { ..line, lot_from: "{letters(most_lines + i / 3)}5", lot_to: none }
    }
  })

  receipts = List.filled_by(4_000, i => receive(api, "PEAS-1", "{letters(2 * i)}3", day(4 * i + 1)))
  boxes = receipts.chunks(most_items).map(stock => repack(api, stock))
  expect_all_clear(api, pantry, accept(api, upload(api, lines)), boxes)
}

// The lines' dates are on both sides of the labels', which have no lot.
fn dated_lots_stop_no_clear_stock(api: web.Client, pantry: Str) {
  receipts = List.filled_by(4_000, _ => receive(api, "111", none, Date.of(2027, 2, 10)))
  boxes = receipts.chunks(most_items).map(stock => repack(api, stock, quantity: 20))
  recalls = List.filled_by(3, _ => accept(api, upload(api, dated_lots("111"))))
  expect_all_clear(api, pantry, recalls[0], boxes)
}

// Each of these ten products is near the recalls', and so is judged by all of their lines.
fn near_codes_stop_no_clear_stock(api: web.Client, pantry: Str) {
  stock = List.filled_by(10, digit => receive(api, "4130300123{digit}", "K1"))
  recalls = List.filled_by(4, _ => accept(api, upload(api, each_lot("4130300123", "L"))))
  expect_all_clear(api, pantry, recalls[0], stock)
}

fn main() {
  server = start()
  api = log_in("admin")
  pantry = add_pantry(api, "north")
  recalls_not_in_force_stop_nothing(api, pantry)
  a_long_recall_stops_no_clear_stock(api, pantry)
  many_letters_stop_no_clear_stock(api, pantry)
  dated_lots_stop_no_clear_stock(api, pantry)
  near_codes_stop_no_clear_stock(api, pantry)
  a_long_recall_finds_all_its_stock(api, add_pantry(api, "south"))
  if exec.stop(server, :term, 10s) is not :exited(0) { panic("the server didn't stop cleanly") }
}
