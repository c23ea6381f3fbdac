# Notes

## What must always hold
1. A missing or unreadable lot code or date never clears an otherwise matching product. Nor does a
   missing check digit, if the two codes are near.
2. Alphabetical order never clears a lot from a range that's open, or whose ends have different
   letters.
3. Every unit received is counted once, as on hand, shipped or discarded, however it's repacked
   or returned, and however a return is corrected.
4. Nothing that an accepted recall covers is shipped or packed into a box, even after a return.
5. Withdrawing one recall never frees stock that another still covers.
6. Food that an accepted recall covers is on a pantry's pull list until every package of it is in a
   report or a return that isn't cancelled.
7. What's outstanding is never negative. For each pantry, stock and receipt, that's the packages
   sent, less those in returns and reports that aren't cancelled.
8. A pantry changes only its own reports, and learns nothing about another pantry. Only coordinators
   change the other records, so only they cancel or correct a return.
9. What was received, shipped, returned, reported, discarded or recalled is never lost or rewritten.
   A report or a return can only be cancelled, as correcting a return does, and no return is undone
   twice.
10. Every new donation has a product code with a digit, and no new donation or recall has a date
    outside the years 2000 to 2099.
11. Recalls that aren't in force never stop a shipment. Nor do they noticeably slow one, a repacking
    or a report.

## Other rules

**Product codes**
- They ignore case, separators (space, tab and `-_./:`) and leading zeros. A code with any other
  character is refused, and so is a donation whose code is a placeholder such as "n/a". A leading
  zero counts as the digit that a donation's code needs.
- Two codes are near if they're all digits, one is the other with any one digit added at the end,
  and the shorter has at least 7 digits. Separators and leading zeros don't count. Food whose code
  is near a line's is possibly affected, unless that line's lots or dates clear it.
- A recall's product is refused as rounded if it's a digit, a point, digits, E or e, and digits, as
  in 4.13E11, even with spaces around it.

**Lots and dates**
- Lots ignore case, and are compared letter by letter and number by number, so A9 is before A10 and
  A-010 is A10.
- A lot counts as missing if it's blank, all zeros, a placeholder such as "n/a" or "unknown", or has
  a character that isn't a letter, a digit or a separator.
- A lot can't be compared with a range, and so is possibly affected, if it's missing, if its pattern
  of letters and numbers is another (150 or A150X against A100 to A200), or if it or the range has a
  gap. A gap is one of `-_./:` at either end or next to another, as in `A1__` or `A1...`.
- Any other lot that sorts inside a range is in it. One that sorts outside is clear if it has a
  digit, and either the range's ends have the same letters (A100 to A200 clears B150) or the range
  is open and the lot has the letters of its one end. Otherwise it's possibly affected.
- A recall's dates mean the date on the label, and not the day that the donation arrived. A date or
  a lot that clears the food does so whatever the other is, and even if it's missing.
- A recall is refused whole if a range runs backward, or its lots are missing as above or of two
  patterns. But a range whose ends have different letters is never refused for its order, and one
  may start at all zeros, with no gap, if it ends at a lot of the same pattern, as in 000 to 099.
- A bad code, lot or date gets a 400 that names the field or the line, and nothing is saved.

**Stock and recalls**
- The boxes of one repacking are alike, so moving on to another lot takes a new repacking. A box has
  the worst verdict of anything in it.
- Possibly affected food is quarantined, pulled and counted in progress, as affected food is.
- An accepted recall also quarantines donations that arrive later. A sweep, a pull list and a
  recall's progress show things as they are now.
- Accepting or withdrawing a recall a second time changes nothing. A draft can be withdrawn.
- A listed item's `look_for` and `verdict` cover all of its recalled food, even what's finished.
- Ties in a recall's progress go by the bytes of the pantries' names.

**Reports and returns**
- A report answers for one receipt's food in a stock, under every recall of it, now or later. It
  says nothing of the rest of a box.
- A report gets the same 404 for food that the pantry wasn't sent in that stock, food that no
  accepted recall covers, and an unknown id. A report's or a correction's 404s come before any 409,
  whichever item they're in.
- A report keeps its items as they were sent, and the name of the account that sent it, even once
  that account is removed. It can be cancelled at any time, also after its recalls are withdrawn.
- Only whole packages come back, so a return's limit is the smallest `outstanding` of any food in
  that stock, recalled or not. A return of unknown stock, or from an unknown pantry, gets 404.
- Packages of one stock are alike, so cancelling a return takes any that are on hand, and not just
  those that came back.
- The return that a correction records is like any other, so it can be cancelled or corrected, and
  nothing links it to the old one.

**Accounts and sizes**
- A coordinator gets 403 from `POST` and `GET /reports` and from `GET /pull-list`. A pantry gets 403
  from cancelling or correcting a return whatever the id is, even an unknown one.
- Starting with a new `ADMIN_NAME` adds an admin, and the old one still works.
- A quantity is 1 to 1,000,000,000, a name or a title up to 200 bytes, and a code or an account's
  name up to 64. A recall has up to 10,000 lines, a shipment, a return, a report or a box up to 200
  items, and a box up to 200 receipts.
