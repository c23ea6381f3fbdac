// Checks that recalls with many lines for one product don't stop the built server's work.
import json
import time { Date }
import web
import ./client {
  accept, add_pantry, get_long, Line, log_in, most_lines, one_of_each, receive, ship, start, stop,
  upload,
}
import ./loads { dated_lots, day, each_lot, expect_all_clear, make_boxes }

fn a_long_recall_stops_no_clear_stock(api: web.Client, pantry: Str) {
  boxes = make_boxes(api, "BEANS-1", i => ("L{i + 1}", none))
  expect_all_clear(api, pantry, accept(api, upload(api, each_lot("BEANS-1", "K"))), boxes)
}

// Half of these lots are in one line each. The rest are missing, so every line covers them.
fn a_long_recall_finds_all_its_stock(api: web.Client, pantry: Str) {
  boxes = make_boxes(api, "CORN-1", i => (if i % 2 == 1 { "L{i + 1}" } else { "" }, none))
  ship(api, pantry, boxes)
  recall = accept(api, upload(api, each_lot("CORN-1", "L")))

  shipment = json.object().put("pantry", pantry).put("items", one_of_each(boxes)).finish()
  refusal = api.send("/shipments", web.Request { method: "POST", body: :json(shipment) })
  if not (refusal is :response(reply) and reply.status == 409) { panic("it isn't quarantined") }

  totals = json.parse(get_long(api, "/recalls/{recall}/sweep")).at("totals")
  for verdict in ["affected", "possibly_affected"] {
    if totals.at(verdict).at("shipped").int() != 2_000 { panic("the sweep is wrong") }
  }

  list = json.parse(get_long(api, "/pantries/{pantry}/pull-list"))
  if list.at("items").items().count() != boxes.size { panic("the pull list is wrong") }
}

// AAA, AAB and so on.
fn letters(number: Int) -> Text {
  [26 * 26, 26, 1].map(unit => "{Char('A' + u8(number / unit % 26))}").join("")
}

// Each line has its own letters and its own even day. A third are single lots, a third run on to
// the next letters, and a third are open. The receipts' lots and odd days lie among them.
fn many_letters_stop_no_clear_stock(api: web.Client, pantry: Str) {
  lines = List.filled_by(most_lines, i => {
    (lot, date) = ("{letters(i)}5", day(2 * (i * 7_919 % most_lines)))
    line = Line { product: "PEAS-1", lot_from: lot, lot_to: lot, date_from: date, date_to: date }
    match i % 3 {
      0 => line
      1 => Line { ..line, lot_to: "{letters(i + 1)}1" }
      else => Line { ..line, lot_from: "{letters(most_lines + i / 3)}5", lot_to: none }
    }
  })

  boxes = make_boxes(api, "PEAS-1", i => ("{letters(2 * i)}3", day(4 * i + 1)))
  expect_all_clear(api, pantry, accept(api, upload(api, lines)), boxes)
}

// The lines' dates are on both sides of the labels', which have no lot.
fn dated_lots_stop_no_clear_stock(api: web.Client, pantry: Str) {
  boxes = make_boxes(api, "111", _ => (none, Date.of(2027, 2, 10)))
  recalls = List.filled_by(3, _ => accept(api, upload(api, dated_lots("111"))))
  expect_all_clear(api, pantry, recalls[0], boxes)
}

// Each of these ten products is near the recalls', and so is judged by all of their lines.
fn near_codes_stop_no_clear_stock(api: web.Client, pantry: Str) {
  stock = List.filled_by(10, digit => receive(api, "4130300123{digit}", "K1"))
  recalls = List.filled_by(4, _ => accept(api, upload(api, each_lot("4130300123", "L"))))
  expect_all_clear(api, pantry, recalls[0], stock)
}

fn main() {
  server = start()
  api = log_in("admin")
  pantry = add_pantry(api, "north")
  a_long_recall_stops_no_clear_stock(api, pantry)
  many_letters_stop_no_clear_stock(api, pantry)
  dated_lots_stop_no_clear_stock(api, pantry)
  near_codes_stop_no_clear_stock(api, pantry)
  a_long_recall_finds_all_its_stock(api, add_pantry(api, "south"))
  stop(server)
}
