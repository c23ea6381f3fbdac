// Checks that a long recall hardly slows the built server's sweep of 100,000 receipts. Machines
// differ, so it's timed against a recall of one line that finds as much.
import json
import random
import tasks
import time { Date }
import web
import ./client { accept, get_long, Line, log_in, most_lines, receive, start, stop, upload }
import ./loads { dated_lots, time_of }

const receipt_count = 100_000

fn time_to_get(api: web.Client, path: Url) -> Duration {
  time_of(() => { _ = get_long(api, path) })
}

fn times_of(api: web.Client, recall: Str) -> (Duration, Duration) {
  (time_to_get(api, "/recalls/{recall}/sweep"), time_to_get(api, "/recalls/{recall}/progress"))
}

// `sizes` is how much stock is affected, possibly affected and clear.
fn expect_quick_sweep(api: web.Client, lines: List<Line>, sizes: [Int]) {
  short = times_of(api, accept(api, upload(api, [lines[0]])))
  recall = accept(api, upload(api, lines))
  stock = json.parse(get_long(api, "/recalls/{recall}/sweep")).at("stock")
  for at, verdict in ["affected", "possibly_affected", "clear"] {
    if stock.at(verdict).items().count() != sizes[at] { panic("the sweep is wrong") }
  }

  long = times_of(api, recall)
  if long.0 > short.0 * 3 + 1s or long.1 > short.1 * 3 + 1s {
    panic("a long recall's sweep or progress is slow")
  }
}

// No line's date is the labels', and they have no lot.
fn dated_lots_are_swept_quickly(api: web.Client) {
  _ = tasks.map_index(receipt_count, 32, _ => receive(api, "111", none, Date.of(2027, 2, 10)))
  expect_quick_sweep(api, dated_lots("111"), [0, 0, receipt_count])
}

// Lots such as 7K3F9QX2MB have hundreds of patterns.
fn mixed_lots_are_swept_quickly(api: web.Client) {
  var rng = random.new(7)
  alphabet = "ABCDEFGHIJKLMNOPQRSTUVWXYZ0123456789"
  lots = List.filled_by(receipt_count, _ => {
    List.filled_by(10, _ => "{Char(alphabet[rng.below(alphabet.size)])}").join("")
  })

  _ = tasks.map_index(receipt_count, 32, i => receive(api, "222", lots[i]))
  lines = lots[..most_lines].map(lot => Line { product: "222", lot_from: lot, lot_to: lot })

  // The receipts of product 111 are still there, and are clear.
  expect_quick_sweep(api, lines, [most_lines, receipt_count - most_lines, receipt_count])
}

fn main() {
  server = start()
  api = log_in("admin")
  dated_lots_are_swept_quickly(api)
  mixed_lots_are_swept_quickly(api)
  stop(server)
}
