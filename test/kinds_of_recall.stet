// Checks that no kind of long recall stops the built server from shipping clear stock. It tries
// each way to give a line's lots with each way to give its dates, against each kind of label.
import exec
import tasks
import time { Date }
import web
import ./client {
  accept, add_pantry, Line, log_in, most_items, most_lines, receive, repack, ship, start, upload,
  withdraw,
}

type Lots =
  | left_out
  | single
  | overlapping
  | nested
  | onward
  | up_to
  | across_letters
  | backward
  | of_many_patterns
  | with_gaps

// Lines are dated on even days from 0 to 20,000, or before or after those. Labels have odd days.
type Dates = alternating | scattered | open_outward

type Printed = missing | among_the_lines | past_the_lines | other_letters | other_pattern

fn day(number: Int) -> Date {
  Date.of(2020, 1, 1)?.plus_days(number) else panic("that's a date")
}

// Each number has its own pattern of letters and digits.
fn patterned(number: Int) -> Text { (number + 1).to_radix(2, 14).replace("0", "K") }

fn line(i: Int, lots: Lots, dates: Dates) -> Line {
  ends: (Text?, Text?) = match lots {
    :left_out => (none, none)
    :single => ("L{i + 1}", "L{i + 1}")
    :overlapping => ("L{i + 1}", "L{i + most_lines}")
    :nested => ("L{i + 1}", "L{2 * most_lines - i}")
    :onward => ("L{i + 1}", none)
    :up_to => (none, "L{i + most_lines}")
    :across_letters => ("K{i + 1}", "M{i + 1}")
    :backward => ("M{i + 1}", "K{i + 1}")
    :of_many_patterns => (patterned(i), patterned(i))
    :with_gaps => ("L{i + 1}__", "L{i + 1}__")
  }

  scattered = day(2 * (i * 7_919 % most_lines))
  days: (Date?, Date?) = match dates {
    :alternating => (day(i % 2 * 20_000), day(i % 2 * 20_000))
    :scattered => (scattered, scattered)
    :open_outward => if i % 2 == 0 { (none, day(-i / 2)) } else { (day(20_000 + i / 2), none) }
  }

  Line { product: "111", lot_from: ends.0, lot_to: ends.1, date_from: days.0, date_to: days.1 }
}

fn lot(i: Int, printed: Printed) -> Text? {
  match printed {
    :missing => none
    :among_the_lines => "L{6_000 + i}"
    :past_the_lines => "L{90_000 + i}"
    :other_letters => "Z{i + 1}"
    :other_pattern => "{i + 1}X"
  }
}

// Judging each of these 4,000 receipts by each line is more than a change has time for.
fn make_boxes(api: web.Client, printed: Printed) -> List<Text> {
  receipts = tasks.map_index(4_000, 32, i => receive(api, "111", lot(i, printed), day(4 * i + 1)))
  receipts.chunks(most_items).map(stock => repack(api, stock, quantity: 100))
}

fn main() {
  server = start()
  api = log_in("admin")
  pantry = add_pantry(api, "north")
  shipments = Printed.all.map(printed => make_boxes(api, printed))
  for lots in Lots.all {
    for dates in Dates.all {
      recall = accept(api, upload(api, List.filled_by(most_lines, i => line(i, lots, dates))))
      for boxes in shipments {
        ship(api, pantry, boxes) catch e {
          Log.line("a recall whose lots are {lots.name} and dates {dates.name} stopped a shipment")
          fail e
        }
      }

      withdraw(api, recall)
    }
  }

  if exec.stop(server, :term, 10s) is not :exited(0) { panic("the server didn't stop cleanly") }
}
