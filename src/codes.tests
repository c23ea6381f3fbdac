fn product_key(text: Str) -> Text? { ProductCode.read(text)?.key }
fn lot(text: Str) -> Lot { read_lot(text) else panic("that's not a lot") }

test "a product is the same however its code is spelled" {
  spelling = each("041303001236", "0 41303-00123 6", "00041303001236", "41303001236")
  expect product_key(spelling) == "41303001236"
  expect product_key("rice_5lb") == product_key("RICE 5LB")
}

test "a product code that could match nothing is refused" {
  // The last is what a spreadsheet makes of a UPC.
  expect product_key(each("", " - ", "000", "41303?", "４１", "1".repeat(65), "4.1303E+10")) is none
}

test "a lot is the same however it's spelled" {
  expect lot(each("ab150", "AB-0150", " A B 150 ")) == lot("AB150")
}

test "a separator ends a number" {
  expect lot("1-10").pattern == "99" and lot("110").pattern == "9"
  expect lot("1-9").place < lot("1-10").place < lot("2-1").place
}

test "blanks, smudges and placeholders aren't lots" {
  expect read_lot(each("", "  ", "-", "A1?0", "A1*", "n/a", "Unknown", "no lot", "000", "É1"))
    is none
}

test "lots of one pattern are in the order of their parts" (
  a: (u32, Bool, u8),
  b: (u32, Bool, u8),
) {
  (first, second) = (lot(spell(a)), lot(spell(b)))
  expect first.pattern == second.pattern
  expect (first.place < second.place) == (a < b)
  expect (first.place == second.place) == (a == b)
}

fn spell(parts: (u32, Bool, u8)) -> Text { "L{parts.0}{if parts.1 { "b" } else { "A" }}{parts.2}" }

test "a code is kept as it was written" (text: Text) {
  if ProductCode.read(text) is some(code) { expect "{code}" == text }
  if LotCode.read(text) is some(code) { expect "{code}" == text }
}

// Saved codes were read this way before `without_separators` became a loop.
test "dropping the separators is the same as splitting at them and joining the parts" (text: Text) {
  for code in [text, text.bytes.map(byte => "{Char("aZ09 \t-_./:"[byte % 11])}").join("")] {
    if not is_plain(code) { continue }
    expect without_separators(code) == code.split_in(separators).join("").upper_ascii()
  }
}

test "a number of any length is in order, however many zeros come before it" {
  (size, zeros) = (each(1..=60), "0".repeat(each(0, 2)))
  (nines, next) = (lot("{zeros}{"9".repeat(size)}Z"), lot("1{"0".repeat(size)}A"))
  expect nines.pattern == next.pattern and nines.place < next.place
}
