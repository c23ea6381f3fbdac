// Checks that drafts and withdrawn recalls don't slow or stop the built server's work. They're
// never removed, so whatever they stopped would stay stopped.
import tasks
import web
import ./client {
  accept, add_pantry, Answer, get_long, kill_and_start, Line, log_in, most_items, receive, repack,
  send_report, ship, start, stop, upload, withdraw,
}
import ./loads { each_lot, expect_all_clear, time_of }

const product_count = 2_000

fn product(i: Int) -> Text { "{100_000 + i}" }

fn each_product(from: Str, to: Str) -> List<Line> {
  List.filled_by(product_count, i => Line { product: product(i), lot_from: from, lot_to: to })
}

// The `receipts` and their `boxes` are clear. North was sent the receipts that `recall` covers.
data Bank {
  pantry: Text,
  receipts: List<Text>,
  boxes: List<Text>,
  recalled: List<Text>,
  recall: Text,
}

// Whatever asks what's quarantined.
type Work = shipment | repacking | report | pull_list | page_of_stock

fn perform(api: web.Client, bank: Bank, work: Work) {
  match work {
    :shipment => ship(api, bank.pantry, bank.boxes)
    :repacking => _ = repack(api, bank.receipts[..most_items])
    :report => {
      items = bank.recalled.map(id => {
        Answer { stock: id, receipt: id, outcome: "destroyed", quantity: 1 }
      })

      _ = send_report(api, "/pantries/{bank.pantry}/reports", items)
    }
    :pull_list => _ = get_long(api, "/pantries/{bank.pantry}/pull-list")
    :page_of_stock => _ = get_long(api, "/stock?limit=200")
  }
}

fn times_of(api: web.Client, bank: Bank) -> List<Duration> {
  Work.all.map(work => time_of(() => perform(api, bank, work)))
}

fn expect_about_as_quick(api: web.Client, bank: Bank, before: [Duration]) {
  for at, after in times_of(api, bank) {
    if after > before[at] * 3 + 100ms {
      Log.line("a {Work.all[at].name} took {after}, and {before[at]} before")
      panic("recalls that aren't in force slow the server")
    }
  }
}

fn stock_up(api: web.Client) -> Bank {
  pantry = add_pantry(api, "north")
  receipts = tasks.map_index(product_count, 32, i => receive(api, product(i), "B500"))
  boxes = receipts.chunks(10).map(stock => repack(api, stock, quantity: 1_000))
  recalled = List.filled_by(most_items, i => receive(api, product(i), "R1"))
  for _ in 0..20 { ship(api, pantry, recalled) }
  recall = accept(api, upload(api, each_product("R1", "R1")))
  Bank { pantry, receipts, boxes, recalled, recall }
}

// These have all of their 10,000 lines on one product.
fn long_ones_stop_nothing(api: web.Client, pantry: Str) {
  tins = receive(api, "RICE-1", "L1")
  ship(api, pantry, [tins])
  for i in 0..60 {
    recall = upload(api, each_lot("RICE-1", "L"))
    if i % 2 == 0 { withdraw(api, recall) }
  }

  other = upload(api, [Line { product: "SALT", lot_from: "L1", lot_to: "L1" }])
  expect_all_clear(api, pantry, other, [tins])
}

fn main() {
  var server = start()
  api = log_in("admin")
  bank = stock_up(api)
  before = times_of(api, bank)

  lines = each_product("B100", "B200")
  for _ in 0..365 { withdraw(api, accept(api, upload(api, lines))) }
  expect_about_as_quick(api, bank, before)

  server = kill_and_start(server)
  expect_about_as_quick(api, bank, before)

  // With accepted recalls of other food among them, there's no run of drafts to skip.
  for _ in 0..365 {
    _ = upload(api, lines)
    _ = accept(api, upload(api, [Line { product: "SALT", lot_from: none, lot_to: none }]))
  }

  expect_about_as_quick(api, bank, before)

  withdraw(api, bank.recall)  // Now all of the stock is clear.
  long_ones_stop_nothing(api, bank.pantry)
  stop(server)
}
