# Reviews

## 2027-01-07, of 5cd4322

I found one bug, which is about speed, and no wrong verdict, wrong count or lost record.

### Bug: one long recall with dates can stop a clear shipment, and time out its own sweep

It's minor: it takes thousands of receipts of one product, and the reply says that it failed.

**Input**
1. Receive 4,000 donations of product 111, each with `quantity` 100, `date` 2027-02-10 and no lot.
2. Make 20 repackings of 20 boxes. Each takes its own 200 receipts, with 1 of each per box.
3. Upload and accept one recall with 10,000 lines for product 111. Line i has `lot_from` and
   `lot_to` both `L<i>`. Its `date_from` and `date_to` are both 2027-01-10 if i is odd, and both
   2027-03-10 if it's even. Its sweep rightly has all of the stock as clear.
4. Ship 1 box of each of the 20 repackings, in one shipment.

**Right answer:** 201. The stock is clear and on hand, and every size is within NOTES.md's limits.
README.md says that a shipment has time for about 200,000 lines of accepted recalls on its products,
and this is 10,000. With the labels dated 2027-04-10, the same shipment gets 201 in 0.05 s.

**What it did:** 422 `over_cpu` after 1 s, three times. Shipping 15 failed too, and 10 got 201.

The same labels and lines gave these too, on 4 cores:
- With 12 such recalls, or 120,000 lines, shipping or repacking even one such box got 422.
- With 100,000 such receipts and one recall, the sweep got 504 after 30 s. Progress took 19 s, and
  the pull list of a pantry with all 500 kinds of box took 15 s. README.md gives 0.7 to 1.6 s for a
  sweep of that many receipts.

### For the owner to decide

README.md or NOTES.md names each of these gaps. I tried them, and each could hurt someone.

1. **A return with the wrong count may be impossible to cancel.** This is the open question in
   NOTES.md, and the ticket says that cancelling gets 200. From the ticket's start, record 4 boxes
   back from south when only 3 came, and discard the 9 that are really on the shelf. Cancelling
   gets 409 `not_enough`, and the right return gets 409 `too_many`. South has a recalled box and an
   empty pull list, and the warehouse counts a box that it doesn't have. Once all that's counted on
   hand is discarded and the other pantries are done, progress says `complete`. Should a discard be
   cancellable too, or a return in part?
2. **`never_received` misses a product that was received under two forms of its code.** Receive one
   donation as 041303001236, and one as 04130300123, without its check digit. A recall of the first
   lists the second as clear, and `never_received`, which README.md says to check, is empty. Should
   a sweep point out codes that differ only by a last digit?
3. **A recalled lot or date that's written another way is cleared, and ships.** A recall of 2027-001
   to 2027-099 clears the lot 27-050. So do the cases that README.md warns of: A1 against A100 to
   A200, 060127 against 011527 to 022028, and 2072 typed for 2027. The notes record these rules as
   settled, but they don't mention a shortened year.
4. **A recall is `complete` when all of its food was `handed_out`** to families. The last ticket says
   that this stands.

### What I tried, on the built server

- 12,000 random steps of every kind of change, against a model of my own, with restarts. Which
  requests were refused, pull lists, progress and each swept receipt's counts all agreed.
- About 40 odd CSV files and 60 spellings of lots, odd JSON, ids, names and page cursors, and
  quantities of 1,000,000,000.
- 18 routes as a stranger, a pantry, a coordinator and the admin. Idempotency keys that were
  repeated, reused, or sent again after a restart. Cancellations that raced each other and discards.
- A kill during returns and cancellations, a second server on the same folder, a linked folder, a
  journal cut short, the three older data folders, and README.md's example.
- The largest uploads, boxes, reports and pages, and 1,000 accepted recalls of one product.

## 2027-01-07, a second review, of 3af9634

The code is the same as above, so I looked where that review didn't. I found two more bugs about
speed, and no wrong verdict, wrong count or lost record. Both are minor: they take large inputs, and
the reply says that it failed. The times are from 4 cores.

### Bug: withdrawn recalls and drafts can stop a clear shipment, for good

This is a food bank that replaces its recall list each day, and whose boxes hold many of the listed
products, in other lots.

**Input**
1. Receive 2,000 donations, one each of the products 100000 to 101999, with the lot B500 and
   `quantity` 1,000,000.
2. Make 200 repackings of 1,000 boxes. Each takes its own 10 receipts, with 1 of each per box.
3. Upload a recall with a line for each of those products, with the lots B100 to B200. Accept it,
   and withdraw it. Do that 200 times.
4. Ship 1 box of each of the 200 repackings, in one shipment.

**Right answer:** 201, as it gave in 0.01 s before step 3. No recall is in force, and none ever
covered this stock. README.md counts only "lines of accepted recalls" against a shipment's time, and
says that it gets 422 only "until some are withdrawn".

**What it did:** 422 `over_cpu` after 1 s, three times. With 150 such recalls it got 201 in 0.9 s.
With 365, 100 items failed too, and 50 got 201. A restart didn't help, and a recall can't be removed,
so the only way out is smaller and smaller shipments.
- 365 such drafts, none of them ever accepted, also gave 422.
- If they're left accepted, the 422s start at 60 recalls. That's 120,000 lines, where README.md says
  about 200,000.

### Bug: a long recall of lots that mix letters and digits can time out its own sweep

It looks like the first review's bug, but needs no dates, so a fix for that one should try this too.

**Input**
1. Receive 100,000 donations of product 111, with no date. Each lot is 10 random capital letters and
   digits, such as 7K3F9QX2MB.
2. Upload and accept a recall with 10,000 lines for product 111. Each gives one such lot as both ends.
3. Fetch its sweep.

**Right answer:** 200, in about the 1.6 s that README.md gives for that many receipts. With the lots
L1 to L10000 in the recall instead, it took 1.3 s.

**What it did:** 504 after 30 s, twice. Progress took 23 s. With 4,000 receipts the sweep took 1.9 s.

### For the owner to decide

These follow from README.md and NOTES.md, and the first review didn't list them. I tried each.

1. **A shipment that's saved under the wrong pantry can't be put right once it's recalled.** Send 10
   beans to north, but record them as south's, and then accept their recall. A return from south
   takes them off south's list, but the shipment to north gets 409 `quarantined`. North has recalled
   food and an empty pull list. A report for north gets 404, and a return from it 409 `too_many`.
   It's the mistake that the last ticket mended for returns. Should a shipment be correctable too?
2. **Whoever learns an admin's password can keep that account.** README.md says to change the
   password, but they can change it first. A new admin from `ADMIN_NAME` then can't list, remove or
   reset the old one, which can still withdraw recalls. Should a new admin be able to?
3. **A date clears the very lot that a recall names.** A recall of lot A150, dated 2027-03-01, clears
   a label with lot A150 and the date 2027-01-03, which has its day and month swapped. Should a label
   that's inside the lots but outside the dates be possibly affected?
4. **A placeholder with a digit is believed as a lot.** ABC100 to ABC200 clears `UNK-001`, `TBD1` and
   `LOT 150`, and 100 to 200 clears `9999`. SPEC.md says that a missing lot never clears a product,
   and README.md doesn't warn against making up a number for one.

### What I tried, on the built server

- Accounts: odd names and passwords, one name added 8 times at once, a coordinator removed or a
  password reset in the middle of a request, a removed name used again, and `ADMIN_NAME` set to a
  pantry's name. Idempotency keys on accounts, passwords and CSV uploads.
- 8,000 random labels against CSV recalls of up to 450 lines, with lots of up to 25 digits, open
  ranges and dates. Every verdict agreed with my own model of NOTES.md.
- 300 pantries fetching their lists at once, among sweeps and writes, with 300,000 shipped items.
  All were answered within 6 s. Sweeps and progress added up while returns were made and cancelled.
- Pages of stock after 30,000 emptied receipts.
- 10 kills during 10,000-line uploads, which lost nothing acknowledged and saved nothing in part. A
  limit on file size, which gave 507. A flipped bit in the journal, which it refused to open.
