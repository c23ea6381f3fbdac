// The large inputs that several scripts send, and how they check and time the replies.
import json
import tasks
import time { Date }
import web
import ./client { get_long, Line, most_items, most_lines, receive, repack, ship }

pub fn day(number: Int) -> Date {
  Date.of(2020, 1, 1)?.plus_days(number) else panic("that's a date")
}

// Receives 4,000 donations, each with the lot and the date that `label` gives, and packs them in 20
// kinds of box. Judging each of them by each line of a long recall is more than a change has time
// for.
pub fn make_boxes(api: web.Client, product: Str, label: fn(Int) -> (Text?, Date?)) -> List<Text> {
  labels = List.filled_by(4_000, label)
  receipts = tasks.map(labels, 32, ((lot, date)) => receive(api, product, lot, date))
  receipts.chunks(most_items).map(stock => repack(api, stock, quantity: 100))
}

// A line for each of the lots 1 to 10,000, out of order.
pub fn each_lot(product: Str, prefix: Str) -> List<Line> {
  List.filled_by(most_lines, i => {
    lot = "{prefix}{1 + i * 7_919 % most_lines}"
    Line { product, lot_from: lot, lot_to: lot }
  })
}

// A line for each of the lots L1 to L10000. The odd ones are dated 2027-01-10, and the even ones
// 2027-03-10.
pub fn dated_lots(product: Str) -> List<Line> {
  List.filled_by(most_lines, i => {
    (lot, date) = ("L{i + 1}", Date.of(2027, if i % 2 == 0 { 1 } else { 3 }, 10))
    Line { product, lot_from: lot, lot_to: lot, date_from: date, date_to: date }
  })
}

// Calls every route that asks what's recalled.
pub fn expect_all_clear(api: web.Client, pantry: Str, recall: Str, stock: [Text]) {
  paths: [Url] = ["/stock", "/stock/{stock[0]}", "/recalls/{recall}/sweep"]
  for path in paths {
    if get_long(api, path).contains(`"quarantined":true`) { panic("clear stock is held") }
  }

  list = json.parse(get_long(api, "/pantries/{pantry}/pull-list"))
  if list.at("items").items().count() != 0 { panic("clear stock is pulled") }
  ship(api, pantry, stock)
  _ = repack(api, stock[..1], quantity: 1)
}

// The best of three, since other tests share the machine.
pub fn time_of<E>(call: fn() fails E) -> Duration {
  times = List.filled_by(3, _ => {
    began = Clock.monotonic()
    call()
    Clock.monotonic() - began
  })

  times.min() else panic("there are three")
}
