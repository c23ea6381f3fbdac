// Product codes and lot codes. A label and a recall notice seldom spell a code the same way, so
// each keeps the form that it's compared by. Only the text as it was written is sent or saved.

const max_code_size = 64
const separators = ascii_set(" \t-_./:")

fn is_plain(text: Str) -> Bool {
  text.bytes.all(byte => byte.is_letter() or byte.is_digit() or separators.has(byte))
}

// The letters, in upper case, and the digits.
fn without_separators(text: Str) -> Text {
  require is_plain(text)
  claim result.bytes == spelling(text)

  var kept = ""
  for byte in text.bytes {
    if not separators.has(byte) { kept.push(byte.upper_ascii()) }
  }

  kept
}

fn without_leading_zeros(text: Str) -> Str { text[text.skip(0, "0")..] }

// `key` ignores leading zeros, so a UPC is the same product as its EAN-13 and its GTIN-14.
pub type ProductCode { written: Text, pub readonly key: Text }

pub ProductCode is Equal

pub ProductCode is Shown {
  fn text(self) -> Text { @written }
}

pub ProductCode is FromText {
  misfit = "must be a product code of up to 64 letters, digits and separators"

  fn read(text: Str) -> ProductCode? {
    claim (result is none) == (text.size > 64 or is_smudged(text) or is_blank_or_zeros(text))
    claim if result is some(code) { code.has_digit() == has_digit(text) }

    // Two codes are one product just if they differ only in case, separators and leading zeros.
    claim if result is some(code) {
      code.key.bytes == spelling(text)[spelling(text).find_where(byte => byte != '0') else 0..]
    }

    if text.size > max_code_size or not is_plain(text) { return none }
    squeezed = without_separators(text)
    key = without_leading_zeros(squeezed)
    if key.is_empty() { none } else { ProductCode { written: text, key } }
  }
}

// A long key of digits may end in a check digit, which is often left off. This is what would be
// left.
pub fn shortened(key: Str) -> Str? {
  claim every short: Text { (result == short) == adds_a_digit(key, short) }

  if key.size < 8 or not key.bytes.all(byte => byte.is_digit()) { return none }
  key[..key.size - 1]
}

pub fn is_near(a: Str, b: Str) -> Bool {
  claim result == are_near(a, b)

  shortened(a) == b or shortened(b) == a
}

// NOTES.md's rule for when two products' keys are near.
pub spec fn are_near(a: [u8], b: [u8]) -> Bool { adds_a_digit(a, b) or adds_a_digit(b, a) }

spec fn adds_a_digit(long: [u8], short: [u8]) -> Bool {
  short.size >= 7
    and long.size == short.size + 1
    and long[..short.size] == short
    and every byte in long { byte.is_digit() }
}

// A lot code as a series of letters and numbers. "AB-0150x" has the pattern "AA9A". Two lots can be
// compared only if they have the same pattern, and then they're in the order of their `place`.
// One with a gap, such as "A1__", is only part of a lot, and can't be compared at all.
pub data Lot { pattern: Text, place: Text, has_gap: Bool }

pub type Pattern = Text
pub type Letters = List<u8>

pub fn Lot.letters(self) -> Letters { @place.bytes.filter(byte => byte.is_letter()) }

// `lot` is none if what was written doesn't name a lot, as "", "A1?0" and "unknown" don't.
pub type LotCode { written: Text, pub readonly lot: Lot? }

pub LotCode is Equal

pub LotCode is Shown {
  fn text(self) -> Text { @written }
}

pub LotCode is FromText {
  misfit = "must be a lot code of up to 64 bytes"

  fn read(text: Str) -> LotCode? {
    claim (result is none) == (text.size > 64)
    claim if result is some(code) { (code.lot is none) == names_no_lot(text) }
    claim if result?.lot is some(lot) { lot.pattern.has('9') == has_digit(text) }
    claim if result?.lot is some(lot) { lot.has_gap == has_gap(text) }
    claim if result?.lot is some(lot) { lot.letters() == letters_in(text) }

    if text.size > max_code_size { return none }
    LotCode { written: text, lot: read_lot(text) }
  }
}

// A whole code of zeros, such as "00-000", names no lot. But it has a pattern, and comes before
// every lot of that pattern.
pub fn LotCode.pattern_if_zeros(self) -> Text? {
  is_zeros = @written.bytes.all(byte => byte == '0' or separators.has(byte))
  if not is_zeros or has_gap(@written) { return none }
  read_lot(@written.replace("0", "1"))?.pattern
}

// What people type when a form asks for a code that isn't there.
const placeholders: [Str] = [
  "NA", "NIL", "NONE", "NOLOT", "NULL", "MISSING", "TBD", "UNK", "UNKNOWN",
]

pub fn ProductCode.is_placeholder(self) -> Bool { placeholders.has(@key) }

// A code with no digit may be a word such as "torn", and no list of placeholders has them all.
pub fn ProductCode.has_digit(self) -> Bool { @written.bytes.any(byte => byte.is_digit()) }

// Such as 4.13E11, which is what a spreadsheet makes of a barcode. Most of its digits are lost.
pub fn ProductCode.is_mangled(self) -> Bool {
  (first, rest) = @written.trim().cut('.')
  number = (rest else return false).upper_ascii()
  (fraction, exponent) = number.cut('E')
  first.size == 1 and is_number(first) and is_number(fraction) and is_number(exponent else "")
}

fn is_number(text: Str) -> Bool {
  not text.is_empty() and text.bytes.all(byte => byte.is_digit())
}

// NOTES.md's rule for when a lot counts as missing.
pub spec fn names_no_lot(text: [u8]) -> Bool {
  is_smudged(text)
    or is_blank_or_zeros(text)
    or any word in placeholders { word.bytes == spelling(text) }
}

// This has its own list of separators, so that a slip in the code's doesn't go unnoticed.
spec fn is_smudged(text: [u8]) -> Bool {
  any byte in text {
    byte is not ('0'..='9' | 'A'..='Z' | 'a'..='z' | ' ' | '\t' | '-' | '_' | '.' | '/' | ':')
  }
}

spec fn spelling(text: [u8]) -> [u8] {
  text.filter(byte => byte.is_letter() or byte.is_digit()).map(byte => byte.upper_ascii())
}

spec fn is_blank_or_zeros(text: [u8]) -> Bool {
  every byte in spelling(text) { byte == '0' }
}

pub spec fn has_digit(text: [u8]) -> Bool {
  any byte in text { byte.is_digit() }
}

pub spec fn letters_in(text: [u8]) -> [u8] {
  text.map(byte => byte.upper_ascii()).filter(byte => byte.is_letter())
}

const marks = ascii_set("-_./:")

// A mark at either end, or next to another, separates nothing. It stands for what couldn't be read.
pub fn has_gap(text: Str) -> Bool { text.split_in(marks).any(piece => piece.is_blank()) }

const digits = ascii_set("0123456789")

fn read_lot(text: Str) -> Lot? {
  claim (result is none) == names_no_lot(text)
  claim if result is some(lot) { lot.pattern.has('9') == has_digit(text) }
  claim if result is some(lot) { lot.has_gap == has_gap(text) }
  claim if result is some(lot) { lot.letters() == letters_in(text) }

  if not is_plain(text) { return none }
  squeezed = without_separators(text)
  if without_leading_zeros(squeezed).is_empty() or placeholders.has(squeezed) { return none }

  code = text.upper_ascii()
  var pattern = "", place = "", at = 0
  while at < code.size {
    invariant place.bytes.filter(byte => byte.is_letter())
      == code.bytes[..at].filter(byte => byte.is_letter())

    if code[at].is_digit() {
      end = code.skip(at, digits)
      number = without_leading_zeros(code[at..end])
      proof filter_none(code.bytes[at..end], byte => byte.is_letter())
      proof filter_none(number.bytes, byte => byte.is_letter())
      proof filter_none(number.size.zero_pad(2).bytes, byte => byte.is_letter())
      proof filter_join(code.bytes[..at], code.bytes[at..end], byte => byte.is_letter())
      pattern.push('9')
      place.add("{number.size.zero_pad(2)}{number}")  // The length comes first, so 9 is before 10.
      at = end
    } else {
      if code[at].is_letter() {
        pattern.push('A')
        place.add(code[at..at + 1])
      }

      at += 1
    }
  }

  Lot { pattern, place, has_gap: has_gap(text) }
}
