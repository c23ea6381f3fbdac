import time { Date }
import ./codes { LotCode, ProductCode }

type Small = Int where 1 <= it <= 4
type Spelling = plain | other_pattern | with_gap

type Parts = (Small, Small)  // a lot's letter and its number

data Range { spelling: Spelling, lots: (Parts?, Parts?), days: (Small?, Small?) }

fn beans() -> ProductCode { ProductCode.read("111") else panic("that's a code") }
fn date(day: Small?) -> Date? { Date.of(2027, 1, try day) }

fn lot(parts: Parts?, spelling: Spelling) -> LotCode? {
  (letter, number) = try parts
  LotCode.read("{Char("KLMN"[letter - 1])}{number}{["", "X", "_"][Int(spelling)]}")
}

fn in_order<T: Ordered + Copy>(ends: (T?, T?)) -> (T?, T?) {
  if ends is (some(a), some(b)) and a > b { (ends.1, ends.0) } else { ends }
}

fn line(range: Range) -> Line {
  is_across_letters = range.lots.0?.0 != range.lots.1?.0
  lots = if is_across_letters { range.lots } else { in_order(range.lots) }
  days = in_order(range.days)
  Line {
    product: beans(),
    lot_from: lot(lots.0, range.spelling),
    lot_to: lot(lots.1, range.spelling),
    date_from: date(days.0),
    date_to: date(days.1),
  }
}

// The claims don't say that building or searching a LineSet never panics.
test "lines of any mix give the verdict that they give one by one" (
  ranges: List<Range>,
  parts: Parts?,
  spelling: Spelling,
  day: Small?,
) {
  lines = ranges.flat_map(range => List.filled(40, line(range)))
  label = Label { product: beans(), lot: lot(parts, spelling), date: date(day) }
  expect Int(LineSet("111", lines).judge(label))
    == (lines.map(each => Int(each.judge(label))).max() else 0)
}
