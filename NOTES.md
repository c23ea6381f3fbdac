# Notes

## Open questions
- Should short barcodes be near too? Leading zeros don't count toward the 7 digits, so 01234565
  isn't near 0123456, and that missing check digit still clears the food. Rule 13 holds only for
  codes that are near, as the ticket defines it.

## What must always hold
1. A missing or unreadable lot code or date never clears an otherwise matching product.
2. Every unit received is counted once, as on hand, shipped or discarded, however it's repacked
   or returned, and however a return is corrected.
3. Nothing that an accepted recall covers is shipped or packed into a box, even after a return.
4. Withdrawing one recall never frees stock that another still covers.
5. Food that an accepted recall covers stays on a pantry's pull list until every package of it is
   reported or returned. Once a return is cancelled, its recalled food is on that list until it's
   reported or returned again.
6. A pantry changes only its own reports, and learns nothing about another pantry. Only coordinators
   change the other records, so only they cancel or correct a return.
7. What was received, shipped, returned, reported, discarded or recalled is never lost or rewritten.
   A report or a return can only be cancelled, as correcting a return does, and no return is undone
   twice.
8. Alphabetical order never clears a lot from a range that's open, or whose ends have different
   letters.
9. No new donation or recall has a date outside the years 2000 to 2099.
10. Every new donation has a product code with a digit.
11. What's outstanding is never negative. For each pantry, stock and receipt, that's the packages
    sent, less those in returns and reports that aren't cancelled.
12. Recalls that aren't in force never stop a shipment. Nor do they noticeably slow one, a repacking
    or a report.
13. A missing check digit never clears an otherwise matching product, if the two codes are near.

## Other rules
- Product codes ignore case, separators (space, tab and `-_./:`) and leading zeros. A code with any
  other character is refused, and so is a donation whose code is a placeholder such as "n/a".
- Two codes are near if they're all digits, one is the other with any one digit added at the end,
  and the shorter has at least 7 digits. Separators and leading zeros don't count. Food whose code
  is near a line's is possibly affected, unless that line's lots or dates clear it. Codes that
  differ in any other way don't match, and a short UPC-E isn't expanded. `never_received` goes by
  exact codes.
- A donation must have a product code. A new one's needs a digit, and a leading zero counts. Food
  without a barcode takes a code of the food bank's own, such as APPLES-1, which a recall has to use
  too. A saved donation with no digit can still be packed and shipped, and a recall may name such a
  code.
- A label that looks whole is believed, so A1 is clear of A100 to A200.
- Lots ignore case, and are compared from the left, letter by letter and number by number, so A9 is
  before A10 and A-010 is A10. Lots that aren't in that order, such as MMDDYY, need a line each.
- A range whose ends have different letters, ignoring case, clears no lot. One that's open at an
  end clears only lots with the letters of its given end. Any other lot that sorts outside such a
  range is possibly affected, unless its date clears it. One that sorts inside is in the range.
- A range whose ends have the same letters clears what sorts outside it: A100 to A200 clears B150.
- A lot whose pattern of letters and numbers isn't the range's, such as 150 or A150X against A100
  to A200, can't be compared, and so is possibly affected.
- A lot counts as missing if it's blank, all zeros, a placeholder such as "n/a" or "unknown", or has
  any other character, so a smudge can be entered as `A1?0`.
- A lot has a gap if one of `-_./:` is at either end or next to another, as in `A1__` or `A1...`.
  It can't be compared, whether it's on a label or in a recall, so the food is possibly affected.
- A lot with no digit never clears a product, since it can't be told from a word such as "torn".
- A recall's dates mean the date on the label, and not the day that the donation arrived.
- A date outside the range clears a missing lot, and a lot outside the range clears a missing date,
  unless a rule above keeps that lot from clearing.
- A range that's left out at one end is open there. A recall is refused whole if a range runs
  backward, or its lots are unreadable or of two patterns.
- A range whose ends have different letters is never refused for its order. If it sorts backward, as
  JAN15 to FEB20 does, every lot is possibly affected, even its ends, unless its date clears it.
- A new recall's product gets a 400 that names the line if it's a digit, a point, digits, E or e,
  and digits, as in 4.13E11, even with spaces around it. One that's already saved is judged as it
  stands.
- A range may start at all zeros, with no gap, if it ends at a readable lot of the same pattern, as
  in 000 to 099. Any other end of all zeros is refused. On a label, all zeros counts as missing.
- A donation or a recall with a date before 2000-01-01 or after 2099-12-31 gets a 400 that names the
  field or the line, and nothing is saved. A date that's already saved is judged as it stands.
- The boxes of one repacking are alike, so moving on to another lot takes a new repacking.
- A box has the worst verdict of anything in it.
- Possibly affected stock is quarantined and pulled, as affected stock is.
- A label can't be corrected, and held stock can't be released. It stays held until it's discarded
  or its recalls are withdrawn.
- An accepted recall also quarantines donations that arrive later.
- Quarantined stock can be discarded or unpacked. Unpacking frees the clear food in a box.
- A sweep, a pull list and a recall's progress show things as they are now.
- A report answers for one receipt's food in a stock, under every recall of it, now or later. It
  says nothing of the rest of a box, and changes no count of stock.
- A report gets the same 404 for food that the pantry wasn't sent in that stock, food that no
  accepted recall covers, and an unknown id. That comes before any 409, whichever item it's in.
- A report keeps its items as they were sent, and the name of the account that sent it, even once
  that account is removed.
- A report can be cancelled at any time, also after its recalls are withdrawn, and stays cancelled.
- A coordinator gets 403 from `POST` and `GET /reports`, as from `GET /pull-list`.
- Only whole packages come back, so a return's limit is the smallest `outstanding` of any food in
  that stock, recalled or not. A return of unknown stock, or from an unknown pantry, gets 404.
- Cancelling a return is no new shipment, so quarantine doesn't stop it. Packages of one stock are
  alike, so it takes any that are on hand, and not just those that came back. With too few on hand,
  it gets 409 `not_enough`.
- A correction's 404s come before any 409, whichever item they're in. The new return is like any
  other, so it can be cancelled or corrected, and nothing links it to the old one.
- A pantry gets 403 from cancelling or correcting a return whatever the id is, even an unknown one.
- A listed item's `look_for` and `verdict` cover all of its recalled food, even what's finished.
- Progress counts possibly affected food as it does affected food. Its ties go by the bytes of the
  pantries' names.
- Accepting or withdrawing a recall a second time changes nothing. A draft can be withdrawn.
- No admin can be removed. Starting with a new `ADMIN_NAME` adds one, and the old one still works.
- A quantity is 1 to 1,000,000,000, a name or a title up to 200 bytes, and a code or an account's
  name up to 64. A recall has up to 10,000 lines, a shipment, a return, a report or a box up to 200
  items, and a box up to 200 receipts.
