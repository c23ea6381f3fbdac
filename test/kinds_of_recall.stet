// Checks that no kind of long recall stops the built server from shipping clear stock. It tries
// each way to give a line's lots with each way to give its dates, against each kind of label.
import time { Date }
import ./client {
  accept, add_pantry, Line, log_in, most_lines, ship, start, stop, upload, withdraw,
}
import ./loads { day, make_boxes }

type Lots =
  | left_out
  | single
  | overlapping
  | nested
  | onward
  | up_to
  | across_letters
  | backward
  | of_many_patterns
  | with_gaps

// Lines are dated on even days from 0 to 20,000, or before or after those. Labels have odd days.
type Dates = alternating | scattered | open_outward

type Printed = missing | among_the_lines | past_the_lines | other_letters | other_pattern

// Each number has its own pattern of letters and digits.
fn patterned(number: Int) -> Text { (number + 1).to_radix(2, 14).replace("0", "K") }

fn line(i: Int, lots: Lots, dates: Dates) -> Line {
  ends: (Text?, Text?) = match lots {
    :left_out => (none, none)
    :single => ("L{i + 1}", "L{i + 1}")
    :overlapping => ("L{i + 1}", "L{i + most_lines}")
    :nested => ("L{i + 1}", "L{2 * most_lines - i}")
    :onward => ("L{i + 1}", none)
    :up_to => (none, "L{i + most_lines}")
    :across_letters => ("K{i + 1}", "M{i + 1}")
    :backward => ("M{i + 1}", "K{i + 1}")
    :of_many_patterns => (patterned(i), patterned(i))
    :with_gaps => ("L{i + 1}__", "L{i + 1}__")
  }

  scattered = day(2 * (i * 7_919 % most_lines))
  days: (Date?, Date?) = match dates {
    :alternating => (day(i % 2 * 20_000), day(i % 2 * 20_000))
    :scattered => (scattered, scattered)
    :open_outward => if i % 2 == 0 { (none, day(-i / 2)) } else { (day(20_000 + i / 2), none) }
  }

  Line { product: "111", lot_from: ends.0, lot_to: ends.1, date_from: days.0, date_to: days.1 }
}

fn lot(i: Int, printed: Printed) -> Text? {
  match printed {
    :missing => none
    :among_the_lines => "L{6_000 + i}"
    :past_the_lines => "L{90_000 + i}"
    :other_letters => "Z{i + 1}"
    :other_pattern => "{i + 1}X"
  }
}

fn main() {
  server = start()
  api = log_in("admin")
  pantry = add_pantry(api, "north")
  shipments = Printed.all.map(printed => {
    make_boxes(api, "111", i => (lot(i, printed), day(4 * i + 1)))
  })

  for lots in Lots.all {
    for dates in Dates.all {
      recall = accept(api, upload(api, List.filled_by(most_lines, i => line(i, lots, dates))))
      for boxes in shipments {
        ship(api, pantry, boxes) catch e {
          Log.line("a recall whose lots are {lots.name} and dates {dates.name} stopped a shipment")
          fail e
        }
      }

      withdraw(api, recall)
    }
  }

  stop(server)
}
