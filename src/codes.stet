// Product codes and lot codes. A label and a recall notice seldom spell a code the same way, so
// each keeps the form that it's compared by. Only the text as it was written is sent or saved.

const max_code_size = 64
const separators = ascii_set(" \t-_./:")

fn is_plain(text: Str) -> Bool {
  text.bytes.all(byte => byte.is_letter() or byte.is_digit() or separators.has(byte))
}

// The letters, in upper case, and the digits.
fn without_separators(text: Str) -> Text { text.split_in(separators).list().join("").upper_ascii() }

fn without_leading_zeros(text: Str) -> Str { text[text.skip(0, "0")..] }

// `key` ignores leading zeros, so a UPC is the same product as its EAN-13 and its GTIN-14.
pub type ProductCode { written: Text, pub readonly key: Text }

pub ProductCode is Equal

pub ProductCode is Shown {
  fn text(self) -> Text { @written }
}

pub ProductCode is FromText {
  misfit = "must be a product code of up to 64 letters, digits and separators"

  fn read(text: Str) -> ProductCode? {
    if text.size > max_code_size or not is_plain(text) { return none }
    squeezed = without_separators(text)
    key = without_leading_zeros(squeezed)
    if key.is_empty() { none } else { ProductCode { written: text, key } }
  }
}

// A lot code as a series of letters and numbers. "AB-0150x" has the pattern "AA9A". Two lots can be
// compared only if they have the same pattern, and then they're in the order of their `place`.
pub data Lot { pattern: Text, place: Text }

// `lot` is none if what was written doesn't name a lot, as "", "A1?0" and "unknown" don't.
pub type LotCode { written: Text, pub readonly lot: Lot? }

pub LotCode is Equal

pub LotCode is Shown {
  fn text(self) -> Text { @written }
}

pub LotCode is FromText {
  misfit = "must be a lot code of up to 64 bytes"

  fn read(text: Str) -> LotCode? {
    if text.size > max_code_size { return none }
    LotCode { written: text, lot: read_lot(text) }
  }
}

// What people type when a form asks for a lot code that isn't there.
const placeholders: [Str] = [
  "NA", "NIL", "NONE", "NOLOT", "NULL", "MISSING", "TBD", "UNK", "UNKNOWN",
]

const digits = ascii_set("0123456789")

fn read_lot(text: Str) -> Lot? {
  if not is_plain(text) { return none }
  squeezed = without_separators(text)
  if without_leading_zeros(squeezed).is_empty() or placeholders.has(squeezed) { return none }

  code = text.upper_ascii()
  var pattern = "", place = "", at = 0
  while at < code.size {
    if code[at].is_digit() {
      end = code.skip(at, digits)
      number = without_leading_zeros(code[at..end])
      pattern.push('9')
      place.add("{number.size.zero_pad(2)}{number}")  // The length comes first, so 9 is before 10.
      at = end
    } else {
      if code[at].is_letter() {
        pattern.push('A')
        place.add(code[at..at + 1])
      }

      at += 1
    }
  }

  Lot { pattern, place }
}
