// Decides what one line of a recall means for one label.
import csv
import json { Json }
import time { Date }
import ./codes { Letters, Lot, LotCode, Pattern, ProductCode }
import ./days { Days }
import ./doubts { Doubt }
import ./lot_ranges { LotRange }

// What could be read on a donation's label.
pub data Label is Json { product: ProductCode, lot: LotCode? = none, date: Date? = none }

// A label with no date may be of any day.
pub fn Label.days(self) -> Days { Days.between(@date, @date) }

// One line of a recall. A range includes its ends, and is open at an end that's left out.
pub data Line is Json {
  product: ProductCode,
  lot_from: LotCode? = none,
  lot_to: LotCode? = none,
  date_from: Date? = none,
  date_to: Date? = none,
}
  where is_lot_range(lot_from, lot_to), "needs lots that are readable, of one pattern and in order",
    is_date_range(date_from, date_to), "needs its dates in order"

pub Line is csv.Csv

pub type NewLine = Line
  where is_in_this_century(it.date_from), "needs a date_from in the years 2000 to 2099",
    is_in_this_century(it.date_to), "needs a date_to in the years 2000 to 2099",
    not it.product.is_mangled(), "needs its whole product code, and not a number such as 4.13E11"

// A range that ran backward would clear everything. But one across letters clears no lot, and the
// alphabet doesn't say which way it runs.
fn is_lot_range(from: LotCode?, to: LotCode?) -> Bool {
  if from is some(code) and code.lot is none {
    // Notices say "000 to 099". No lot is before such a start, so it's judged as an open end is.
    return to?.lot is some(end) and code.pattern_if_zeros() == end.pattern
  }

  if to is some(code) and code.lot is none { return false }
  first = from?.lot else return true
  last = to?.lot else return true
  first.pattern == last.pattern and (first.place <= last.place or first.letters() != last.letters())
}

fn is_date_range(from: Date?, to: Date?) -> Bool {
  first = from else return true
  last = to else return true
  first <= last
}

// Any other year is a slip, such as 0027 for 2027. This is asked only of new dates, and isn't part
// of a Label or a Line, since saved ones may have any year.
pub fn is_in_this_century(date: Date?) -> Bool {
  claim result
    == if date is some(given) {
      Date { year: 2000, month: 1, day: 1 } <= given <= Date { year: 2099, month: 12, day: 31 }
    }

  printed = date else return true
  2000 <= printed.year <= 2099
}

pub type Verdict = clear | possibly_affected | affected

pub fn worse(a: Verdict, b: Verdict) -> Verdict {
  claim (result is :clear) == (a is :clear and b is :clear)
  claim (result is :affected) == (a is :affected or b is :affected)

  if Int(a) >= Int(b) { a } else { b }
}

pub fn worst(verdicts: [Verdict]) -> Verdict {
  claim is_worst_of(result, verdicts)

  var so_far = Verdict.clear
  for verdict in verdicts { so_far = worse(so_far, verdict) }
  so_far
}

pub spec fn is_worst_of(worst: Verdict, verdicts: [Verdict]) -> Bool {
  (worst is :clear) == (every verdict in verdicts { verdict is :clear })
    and (worst is :affected) == verdicts.has(:affected)
}

pub fn Line.judge(self, label: Label) -> Verdict {
  // Only something that was read on the label can clear it.
  claim (result is :clear)
    == (not are_alike(@product.key, label.product.key)
      or (label.lot?.lot is some(lot) and lot.pattern.has('9') and @rules_out_lot(lot))
      or (label.date is some(date) and @rules_out_date(date)))

  // Nothing is called affected on a guess.
  claim (result is :affected)
    == (label.product.key == @product.key
      and @includes_lot(label.lot?.lot)
      and @includes_date(label.date))

  given_product(@product.key, label, @judge_ranges(label))
}

// Whether a recall of one of these products can cover the other.
pub spec fn are_alike(a: Str, b: Str) -> Bool { a == b or codes.are_near(a, b) }

// What a recall of `product` means for a label, if its lots and dates give the verdict `by_ranges`.
pub fn given_product(product: Str, label: Label, by_ranges: Verdict) -> Verdict {
  if by_ranges is :clear or label.product.key == product { return by_ranges }
  if codes.is_near(product, label.product.key) { :possibly_affected } else { :clear }
}

// What the verdict would be if the label had this line's product.
pub fn Line.judge_ranges(self, label: Label) -> Verdict {
  by_order = verdict_for(@lot_fit(label.lot), @date_fit(label.date))
  worse(by_order, if @doubts(label) { :possibly_affected } else { :clear })
}

// A maker's letters needn't run in the order of the alphabet.
fn Line.doubts(self, label: Label) -> Bool {
  lot = label.lot?.lot else return false
  doubt = @letter_doubt() else return false
  doubt.applies(lot.letters(), label.days())
}

// The lots that this line can't clear by their order.
pub fn Line.letter_doubt(self) -> Doubt<Letters>? {
  if @lot_from?.lot is some(first) and @lot_to?.lot is some(last) {
    if first.letters() == last.letters() { return none }
    return Doubt { days: @days(), except: none }
  }

  end = @lot_from?.lot else @lot_to?.lot else return none
  Doubt { days: @days(), except: end.letters() }
}

spec fn Line.meets_a_gap(self, lot: Lot) -> Bool {
  lot.has_gap or @lot_from?.lot?.has_gap == true or @lot_to?.lot?.has_gap == true
}

spec fn Line.guesses_at_letters(self, lot: Lot) -> Bool {
  match (@lot_from?.lot, @lot_to?.lot) {
    (some(first), some(last)) => first.letters() != last.letters()
    (some(end), none) | (none, some(end)) => lot.letters() != end.letters()
    (none, none) => false
  }
}

spec fn Line.rules_out_lot(self, lot: Lot) -> Bool {
  if @meets_a_gap(lot) or @guesses_at_letters(lot) { return false }
  (@lot_from?.lot is some(first) and lot.pattern == first.pattern and lot.place < first.place)
    or (@lot_to?.lot is some(last) and lot.pattern == last.pattern and lot.place > last.place)
}

spec fn Line.rules_out_date(self, date: Date) -> Bool {
  (@date_from is some(first) and date < first) or (@date_to is some(last) and date > last)
}

spec fn Line.includes_lot(self, printed: Lot?) -> Bool {
  if @lot_from is none and @lot_to is none { return true }
  lot = printed else return false
  if @meets_a_gap(lot) { return false }
  (if @lot_from?.lot is some(first) { lot.pattern == first.pattern and lot.place >= first.place })
    and (if @lot_to?.lot is some(last) { lot.pattern == last.pattern and lot.place <= last.place })
}

spec fn Line.includes_date(self, printed: Date?) -> Bool {
  date = printed else return @date_from is none and @date_to is none
  not @rules_out_date(date)
}

// Whatever lot a label really had, losing the lot code or the date doesn't clear it.
pub proof fn a_torn_label_is_never_cleared(line: Line, whole: Label, torn: Label) {
  require torn.product == whole.product
  require torn.lot?.lot is none or torn.lot == whole.lot
  require torn.date is none or torn.date == whole.date
  claim if line.judge(whole) is not :clear { line.judge(torn) is not :clear }
}

// Nor does losing a check digit, from the label's code or from the recall's.
pub proof fn a_missing_check_digit_never_clears(line: Line, same: Label, near: Label) {
  require same.product.key == line.product.key
  require codes.are_near(near.product.key, line.product.key)
  require near.lot == same.lot and near.date == same.date
  claim line.judge(near) == if line.judge(same) is :clear { :clear } else { :possibly_affected }
}

// This starts from the lot that a coordinator typed. If it's blank, smudged or a placeholder, or
// has a gap or no digit, then only a date can clear the recalled product.
pub proof fn a_missing_lot_never_clears(line: Line, label: Label, typed: Str) {
  require are_alike(label.product.key, line.product.key)
  require label.lot == LotCode.read(typed)
  require codes.names_no_lot(typed) or codes.has_gap(typed) or not codes.has_digit(typed)
  claim (line.judge(label) is :clear) == (label.date is some(date) and line.rules_out_date(date))
}

// A maker's letters may be months, or anything else. So if a range's ends were typed with different
// letters, only a date can clear the recalled product.
pub proof fn a_range_across_letters_never_clears(line: Line, label: Label, from: Str, to: Str) {
  require are_alike(label.product.key, line.product.key)
  require line.lot_from == LotCode.read(from) and line.lot_from?.lot is not none
  require line.lot_to == LotCode.read(to) and line.lot_to is not none
  require codes.letters_in(from) != codes.letters_in(to)
  claim (line.judge(label) is :clear) == (label.date is some(date) and line.rules_out_date(date))
}

// If they sort backward, no lot is known to be inside the range or outside it.
pub proof fn a_backward_range_doubts_every_lot(line: Line, label: Label) {
  require are_alike(label.product.key, line.product.key)
  require line.lot_from?.lot is some(first)
    and line.lot_to?.lot is some(last)
    and first.place > last.place
  claim line.judge(label)
    == if label.date is some(date) and line.rules_out_date(date) {
      :clear
    } else {
      :possibly_affected
    }
}

// Only a date clears it if the range is open, and the label's letters aren't those of its one end.
pub proof fn an_open_range_never_clears_other_letters(
  line: Line,
  label: Label,
  end: Str,
  typed: Str,
) {
  require are_alike(label.product.key, line.product.key)
  require line.lot_from is none or line.lot_to is none
  require (line.lot_from else line.lot_to) == LotCode.read(end)
  require label.lot == LotCode.read(typed)
  require codes.letters_in(typed) != codes.letters_in(end)
  claim (line.judge(label) is :clear) == (label.date is some(date) and line.rules_out_date(date))
}

// No line that can be uploaded is so tangled that it clears the lots and dates that it names.
pub proof fn a_line_covers_its_own_ends(line: Line, label: Label) {
  require label.product == line.product
  require label.lot == line.lot_from or label.lot == line.lot_to
  require label.date == line.date_from or label.date == line.date_to
  claim line.judge(label) is not :clear
}

type Fit = inside | unknown | outside

table verdict_for(lot: Fit, date: Fit) -> Verdict {
  :outside | _        => :clear
  _        | :outside => :clear
  :inside  | :inside  => :affected
  _        | _        => :possibly_affected
}

fn Line.lot_fit(self, code: LotCode?) -> Fit {
  end = @lot_from?.lot else @lot_to?.lot else return :inside
  lot = code?.lot else return :unknown
  has_gap = lot.has_gap or end.has_gap or (@lot_to?.lot is some(last) and last.has_gap)
  if has_gap or lot.pattern != end.pattern { return :unknown }
  is_outside = (@lot_from?.lot is some(first) and lot.place < first.place)
    or (@lot_to?.lot is some(last) and lot.place > last.place)
  if not is_outside { return :inside }

  // Letters alone may be a word such as "torn", and no list of placeholders has them all.
  if lot.pattern.has('9') { :outside } else { :unknown }
}

fn Line.date_fit(self, printed: Date?) -> Fit {
  if @date_from is none and @date_to is none { return :inside }
  date = printed else return :unknown
  if @date_from is some(first) and date < first { return :outside }
  if @date_to is some(last) and date > last { return :outside }
  :inside
}

// ## The parts that a LineSet looks up

pub fn Line.days(self) -> Days { Days.between(@date_from, @date_to) }

pub fn Line.days_of_every_lot(self) -> Days? {
  if @lot_from?.lot is none and @lot_to?.lot is none { @days() } else { none }
}

// The pattern of the lots that this line can be compared with.
pub fn Line.pattern(self) -> Str? {
  if @lot_from?.lot?.has_gap == true or @lot_to?.lot?.has_gap == true { return none }
  if @lot_from?.lot is some(first) { return first.pattern }
  if @lot_to?.lot is some(last) { last.pattern } else { none }
}

// This is empty if the lot can't be compared with any line's.
pub fn Label.pattern(self) -> Str {
  if @lot?.lot is some(lot) and not lot.has_gap { lot.pattern } else { "" }
}

pub fn Line.range(self) -> LotRange {
  LotRange { from: place_of(@lot_from), to: place_of(@lot_to), days: @days() }
}

fn place_of(code: LotCode?) -> Str? {
  if code?.lot is some(lot) { lot.place } else { none }
}

// A line clears only lots of its own pattern, and only if that has a number.
pub fn Line.pattern_doubt(self) -> Doubt<Pattern> {
  if @pattern() is some(pattern) and pattern.has('9') {
    return Doubt { days: @days(), except: pattern }
  }

  Doubt { days: @days(), except: none }
}

// Whether this line surely has the label's lot, and meets these days.
pub spec fn Line.has_lot(self, label: Label, dated: Days) -> Bool {
  (@days_of_every_lot() is some(own) and own.meet(dated))
    or (label.lot?.lot is some(lot)
      and not lot.has_gap
      and @pattern() == lot.pattern
      and @range().has(lot.place, dated))
}

pub spec fn Line.leaves_in_doubt(self, label: Label) -> Bool {
  @pattern_doubt().applies(label.pattern(), label.days())
    or (label.lot?.lot is some(lot)
      and @letter_doubt() is some(doubt)
      and doubt.applies(lot.letters(), label.days()))
}

// A label is affected if the line has its lot on all of the days that it may be dated, which is
// what `inside_out` asks. It's clear if the line has its lot on none of them, and has no doubt.
pub spec fn Line.is_judged_by_its_parts(self, label: Label) -> Bool {
  has_its_lot = @has_lot(label, label.days())
  (@judge_ranges(label) is :affected) == @has_lot(label, label.days().inside_out())
    and (@judge_ranges(label) is :clear) == not (has_its_lot or @leaves_in_doubt(label))
    and if @judge_ranges(label) is :affected { has_its_lot }
}

pub proof fn the_parts_give_the_verdict(line: Line, label: Label) {
  claim line.is_judged_by_its_parts(label)
}
