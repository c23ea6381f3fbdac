// Checks that recalls with many lines for one product don't stop the built server's work.
import exec
import web
import ./client {
  accept, add_pantry, get_long, Line, log_in, most_items, most_lines, receive, repack, Saved, ship,
  start, upload,
}

// A line for each of the lots 1 to 10,000, out of order.
fn each_lot(product: Str, prefix: Str) -> List<Line> {
  List.filled_by(most_lines, i => {
    lot = "{prefix}{1 + i * 7_919 % most_lines}"
    Line { product, lot_from: lot, lot_to: lot }
  })
}

// A recall is never removed, so whatever these stopped would stay stopped.
fn recalls_not_in_force_stop_nothing(api: web.Client, pantry: Str) {
  tins = receive(api, "RICE", "L1")
  for i in 0..60 {
    recall = upload(api, each_lot("RICE", "L"))
    if i % 2 == 0 {
      _ = api.post_json<Saved>("/recalls/{recall}/withdraw", "\{}")
    }
  }

  ship(api, pantry, [tins])
}

fn main() {
  server = start()
  api = log_in("admin")
  pantry = add_pantry(api, "north")
  recalls_not_in_force_stop_nothing(api, pantry)
  if exec.stop(server, :term, 10s) is not :exited(0) { panic("the server didn't stop cleanly") }
}
