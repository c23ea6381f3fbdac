import json

// Both are given as the fields of a JSON object.
fn verdict(line: Str, label: Str) -> Verdict {
  json.decode<Line>("\{\"product\":\"111\",{line}}")
    .judge(json.decode<Label>("\{\"product\":\"0111\",{label}}"))
}

const lots = `"lot_from":"A95","lot_to":"A200"`
const dates = `"date_from":"2027-01-31","date_to":"2027-03-01"`

test "a range includes its ends" {
  expect verdict(lots, each(`"lot":"A95"`, `"lot":"a-100"`, `"lot":"A0200"`)) == :affected
  expect verdict(lots, each(`"lot":"A94"`, `"lot":"A201"`, `"lot":"A1000"`, `"lot":"B100"`))
    == :clear
  expect verdict(dates, each(`"date":"2027-01-31"`, `"date":"2027-03-01"`)) == :affected
  expect verdict(dates, each(`"date":"2027-01-30"`, `"date":"9999-02-01"`)) == :clear
}

test "a lot that's missing, unreadable or of another pattern is possibly affected" {
  label = each(`"lot":null`, `"lot":""`, `"lot":"A3?0"`, `"lot":"300"`, `"lot":"A300X"`)
  expect verdict(lots, label) == :possibly_affected
}

test "a recall of every lot needs no lot code" {
  expect verdict(`"lot_from":null`, `"lot":null`) == :affected
  expect verdict(dates, `"date":"2027-02-01"`) == :affected
}

test "a range can be open at one end" {
  expect verdict(`"lot_from":"A95"`, `"lot":"Z1"`) == :affected
  expect verdict(`"lot_to":"A95"`, `"lot":"A96"`) == :clear
  expect verdict(`"lot_to":"A95"`, `"lot":"Z1"`) == :possibly_affected
  expect verdict(`"date_to":"2027-01-01"`, `"date":"1999-01-01"`) == :affected
}

test "with both ranges, either can clear a label, and it takes both to be sure" {
  both = "{lots},{dates}"
  expect verdict(both, `"lot":"A100","date":"2027-02-01"`) == :affected
  expect verdict(both, each(`"lot":"A100"`, `"date":"2027-02-01"`)) == :possibly_affected
  expect verdict(both, each(`"lot":"A300"`, `"date":"2028-02-01"`)) == :clear
}

test "another product is clear" {
  line = json.decode<Line>(`{"product":"111"}`)
  expect line.judge(json.decode<Label>(`{"product":"1110"}`)) == :clear
}

test "a range that could clear everything is refused" {
  range = each(
    `"lot_from":"A200","lot_to":"A95"`,
    `"lot_from":"A1","lot_to":"A1B"`,
    `"lot_from":"A1?"`,
    `"lot_to":""`,
    `"date_from":"2027-01-02","date_to":"2027-01-01"`,
  )

  expect verdict(range, `"lot":null`) fails json.Error { .. }
}

test "a word in place of a lot doesn't clear it, even among lots that are all letters" {
  letters = `"lot_from":"ABCD","lot_to":"ABCZ"`
  label = each(`"lot":"torn"`, `"lot":"Lost"`, `"lot":"xxxx"`, `"lot":"AAAA"`)
  expect verdict(letters, label) == :possibly_affected
  expect verdict(letters, `"lot":"ABCE"`) == :affected
}

test "a lot that's written with a gap doesn't clear a product, on a label or in a recall" {
  expect verdict(lots, each(`"lot":"A1__"`, `"lot":"A1..."`, `"lot":"A15-"`)) == :possibly_affected
  expect verdict(`"lot_from":"A1...","lot_to":"A1..."`, `"lot":"A150"`) == :possibly_affected
}

test "whatever part of a recalled lot is blanked out, and however, it's possibly affected" {
  whole = each("A150", "1500", "12-345B")
  from = each(0..whole.size)
  to = each(from + 1..=whole.size)
  blank = each("_", "-", ".", "/", ":", "__", "...", "- -", " _ ", "?")

  // One separator between two characters is how whole lots are written too.
  is_between = from > 0 and to < whole.size and whole[from - 1] != '-' and whole[to] != '-'
  if is_between and blank.trim().size == 1 and blank != "?" { return }

  partial = "{whole[..from]}{blank}{whole[to..]}"
  expect verdict(only_lot(whole), "\"lot\":\"{partial}\"") == :possibly_affected
  if LotCode.read(partial)?.lot is none {
    expect verdict(only_lot(partial), `"lot":null`) fails json.Error { .. }
  } else {
    expect verdict(only_lot(partial), "\"lot\":\"{whole}\"") == :possibly_affected
  }
}

fn lots_between(from: Str, to: Str) -> Text { "\"lot_from\":\"{from}\",\"lot_to\":\"{to}\"" }
fn only_lot(lot: Str) -> Text { lots_between(lot, lot) }

test "only a date clears a lot from a range whose ends have different letters" {
  line = `"lot_from":"15JAN27","lot_to":"20MAR27","date_from":"2027-01-01","date_to":"2027-03-31"`
  expect verdict(line, `"lot":"01FEB27","date":"2027-06-01"`) == :clear
  expect verdict(line, each(`"lot":"01FEB27","date":"2027-02-01"`, `"lot":"01FEB27"`))
    == :possibly_affected
}

test "an open range clears only lots that have the letters of its end" {
  (onward, up_to) = (`"lot_from":"JAN15"`, `"lot_to":"FEB10"`)
  expect verdict(onward, `"lot":"JAN14"`) == :clear
  expect verdict(onward, `"lot":"FEB01"`) == :possibly_affected
  expect verdict(onward, each(`"lot":"JAN16"`, `"lot":"MAR01"`)) == :affected
  expect verdict(up_to, `"lot":"FEB11"`) == :clear
  expect verdict(up_to, `"lot":"JAN05"`) == :possibly_affected
  expect verdict(up_to, `"lot":"FEB10"`) == :affected
}

test "a range whose ends have the same letters, in either case, clears other letters" {
  line = `"lot_from":"a100","lot_to":"A200"`
  expect verdict(line, `"lot":"A150"`) == :affected
  expect verdict(line, each(`"lot":"A1"`, `"lot":"A300"`, `"lot":"B150"`)) == :clear
}

test "any range of numbers may start at zero, and has just the lots up to its end" (
  last: (u8, u8),
  lot: (u8, u8),
) {
  if last == (0, 0) { return }
  (width, between) = (each(1, 3), each("", "-", " "))
  line = lots_between(numbers((0, 0), width, between), numbers(last, width, between))
  expected: Verdict = if lot == (0, 0) {
    :possibly_affected
  } else if lot <= last {
    :affected
  } else {
    :clear
  }

  expect verdict(line, "\"lot\":\"{numbers(lot, width, between)}\"") == expected
}

fn numbers(parts: (u8, u8), width: Int, between: Str) -> Text {
  "{Int(parts.0).zero_pad(width)}{between}{Int(parts.1).zero_pad(3)}"
}

test "no other missing lot starts a range, and zeros need an end of their own pattern" {
  (from, to) = each(
    ("", "099"),
    (" ", "099"),
    ("-", "099"),
    ("n/a", "099"),
    ("0?0", "099"),
    ("0__", "099"),
    ("0-0", "099"),
    ("000", "0-99"),
    ("000", "09?"),
    ("000", "99A"),
    ("0-0", "0-0"),
  )
  expect verdict(lots_between(from, to), `"lot":null`) fails json.Error { .. }
}

type DayOfYear = Int where 0 <= it < 12 * 28

fn dated_lot(day: DayOfYear) -> Text {
  month = "JANFEBMARAPRMAYJUNJULAUGSEPOCTNOVDEC"[day / 28 * 3..][..3]
  "{month}{(1 + day % 28).zero_pad(2)}"
}

test "any range of months and days is accepted, and clears no day in it" (days: [DayOfYear; 3]) {
  lots_in_order = days.sorted().map(day => dated_lot(day))
  line = lots_between(lots_in_order[0], lots_in_order[2])
  expect verdict(line, "\"lot\":\"{lots_in_order[1]}\"") != :clear
}

fn is_accepted(product: Str) -> Bool {
  json.try_decode<NewLine>("\{\"product\":\"{product}\"}") is not none
}

test "a barcode is accepted, and whatever a spreadsheet rounds it to is refused" (number: u64) {
  barcode = "{10_000_000 + number % 99_999_990_000_000}"
  (kept, e, space) = (each(2..=barcode.size), each("E", "e", "E+", "E0"), each("", " "))
  expect is_accepted(barcode)
  expect not is_accepted("{space}{barcode[..1]}.{barcode[1..kept]}{e}{barcode.size - 1}{space}")
}

test "a code that only resembles a rounded barcode is accepted" {
  expect is_accepted(
    each(
      "413E11",
      "41.3E11",
      "4E11",
      "4.E11",
      ".13E11",
      "4.13E",
      "4.13",
      "4.13F11",
      "A.13E11",
      "4.13E1A",
      "4.1.3E11",
      "4.1E3E11",
      "4.13E-11",
    )
  )
}
