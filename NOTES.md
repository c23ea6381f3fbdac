# Notes

## Open questions
- **Is a label that looks whole to be believed?** Taken as yes. So a torn A150 that's typed as `A1`,
  `A_50` or `X150` is cleared, as are a made-up lot such as 9999 and a date such as 0001-01-01 or
  0027-02-01. A word such as "torn" is taken as a product code. The alternatives are to hold lots
  that are shorter than the range's ends, and to refuse unlikely years and codes with no digit.
- **Who removes an admin?** Nobody. Starting with a new `ADMIN_NAME` adds one, but the old account
  still works. The alternative is a way to end it, for when its password is stolen.
- **Which date does a recall's date range mean?** Taken as the date printed on the label (best
  by, use by), and not the day that the donation arrived.
- **Does a date clear a product whose lot is missing?** Taken as yes: a product whose date is
  outside the range isn't "otherwise matching". So does a lot outside the range, with no date.
- **May a lot with no digit clear a product?** Taken as no, since it can't be told from a word such
  as "torn" or "xxxx". The price is that if a maker's lots are all letters, a recall of one of them
  leaves the others possibly affected, unless their dates clear them.
- **Is possibly affected stock quarantined and pulled too?** Taken as yes, as the safer choice.
- **May a donation have no product code?** Taken as no, since every recall would then cover it.
  Food without a barcode takes a code of the food bank's own, which a recall has to use too.
- **May the boxes of one repacking differ?** Taken as no. When a packing line moves on to another
  lot, that's a new repacking, so it's always known how many units are in which boxes.
- **May a label be corrected, or possibly affected stock released after an inspection?** Taken as
  no. Held stock stays held until it's discarded or its recalls are withdrawn.

## What must always hold
1. A missing or unreadable lot code or date never clears an otherwise matching product.
2. Every unit received is counted once, as on hand, shipped or discarded, however it's repacked.
3. Nothing that an accepted recall covers is shipped or packed into a box.
4. Withdrawing one recall never frees stock that another still covers.
5. A pantry's pull list has everything it was sent that an accepted recall covers.
6. A pantry sees only its own pull list, and only coordinators change the food bank's records.
7. What was received, shipped, discarded or recalled is never lost or rewritten.
8. Alphabetical order never clears a lot from a range that's open, or whose ends have different
   letters.
9. No new donation or recall has a date outside the years 2000 to 2099.
10. Every new donation has a product code with a digit.

## Other rules
- Product codes ignore case, separators (space, tab and `-_./:`) and leading zeros. A code with any
  other character is refused, and so is a donation whose code is a placeholder such as "n/a".
  A check digit is part of the code, and a short UPC-E isn't expanded, so a recall has to give the
  code in the form that it was received in.
- A new donation's product code needs a digit, and a leading zero counts. Food without a barcode
  takes a code of the food bank's own, such as APPLES-1, which a recall has to use too. A saved
  donation with no digit can still be packed and shipped, and a recall may name such a code.
- Lots ignore case, and are compared from the left, letter by letter and number by number, so A9 is
  before A10 and A-010 is A10. Lots that aren't in that order, such as MMDDYY, need a line each.
- A range whose ends have different letters, ignoring case, clears no lot. One that's open at an
  end clears only lots with the letters of its given end. Any other lot that sorts outside such a
  range is possibly affected, unless its date clears it. One that sorts inside is in the range.
- A range whose ends have the same letters clears what sorts outside it: A100 to A200 clears B150.
- A lot whose pattern of letters and numbers isn't the range's, such as 150 or A150X against A100
  to A200, can't be compared, and so is possibly affected.
- A lot counts as missing if it's blank, all zeros, a placeholder such as "n/a" or "unknown", or has
  any other character, so a smudge can be entered as `A1?0`.
- A lot has a gap if one of `-_./:` is at either end or next to another, as in `A1__` or `A1...`.
  It can't be compared, whether it's on a label or in a recall, so the food is possibly affected.
- A range that's left out at one end is open there. A recall is refused whole if a range runs
  backward, or its lots are unreadable or of two patterns.
- A range may start at all zeros, with no gap, if it ends at a readable lot of the same pattern, as
  in 000 to 099. Any other end of all zeros is refused. On a label, all zeros counts as missing.
- A donation or a recall with a date before 2000-01-01 or after 2099-12-31 gets a 400 that names the
  field or the line, and nothing is saved. A date that's already saved is judged as it stands.
- A box has the worst verdict of anything in it.
- An accepted recall also quarantines donations that arrive later.
- Quarantined stock can be discarded or unpacked. Unpacking frees the clear food in a box.
- A sweep and a pull list show things as they are now. A pull list keeps an item until its recalls
  are withdrawn, and what a pantry pulls still counts as shipped.
- Accepting or withdrawing a recall a second time changes nothing. A draft can be withdrawn.
- A quantity is 1 to 1,000,000,000, a name or a title up to 200 bytes, and a code or an account's
  name up to 64. A recall has up to 10,000 lines, a shipment or a box up to 200 items, and a box up
  to 200 receipts.
