// Checks that drafts and withdrawn recalls don't slow the built server's work. They're never
// removed, so whatever they stopped would stay stopped.
import exec
import tasks
import ./client {
  accept, add_pantry, Line, log_in, receive, repack, ship, start, time_of, upload, withdraw,
}

const product_count = 2_000

fn product(i: Int) -> Text { "{100_000 + i}" }

fn each_product(from: Str, to: Str) -> List<Line> {
  List.filled_by(product_count, i => Line { product: product(i), lot_from: from, lot_to: to })
}

fn expect_about_as_quick(before: Duration, after: Duration) {
  if after > before * 3 + 100ms { panic("recalls that aren't in force slow a change") }
}

fn main() {
  var server = start()
  api = log_in("admin")
  pantry = add_pantry(api, "north")
  receipts = tasks.map_index(product_count, 32, i => receive(api, product(i), "B500"))
  boxes = receipts.chunks(10).map(stock => repack(api, stock, quantity: 1_000))
  before = time_of(() => ship(api, pantry, boxes))

  lines = each_product("B100", "B200")
  for _ in 0..365 { withdraw(api, accept(api, upload(api, lines))) }
  expect_about_as_quick(before, time_of(() => ship(api, pantry, boxes)))

  _ = exec.stop(server, :kill, 0s)
  server = start()
  expect_about_as_quick(before, time_of(() => ship(api, pantry, boxes)))

  for _ in 0..365 { _ = upload(api, lines) }
  expect_about_as_quick(before, time_of(() => ship(api, pantry, boxes)))
  if exec.stop(server, :term, 10s) is not :exited(0) { panic("the server didn't stop cleanly") }
}
