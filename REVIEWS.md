# Reviews

## 2027-01-07, of 5cd4322

I found one bug, which is about speed, and no wrong verdict, wrong count or lost record.

### Bug: one long recall with dates can stop a clear shipment, and time out its own sweep

It's minor: it takes thousands of receipts of one product, and the reply says that it failed.

**Input**
1. Receive 4,000 donations of product 111, each with `quantity` 100, `date` 2027-02-10 and no lot.
2. Make 20 repackings of 20 boxes. Each takes its own 200 receipts, with 1 of each per box.
3. Upload and accept one recall with 10,000 lines for product 111. Line i has `lot_from` and
   `lot_to` both `L<i>`. Its `date_from` and `date_to` are both 2027-01-10 if i is odd, and both
   2027-03-10 if it's even. Its sweep rightly has all of the stock as clear.
4. Ship 1 box of each of the 20 repackings, in one shipment.

**Right answer:** 201. The stock is clear and on hand, and every size is within NOTES.md's limits.
README.md says that a shipment has time for about 200,000 lines of accepted recalls on its products,
and this is 10,000. With the labels dated 2027-04-10, the same shipment gets 201 in 0.05 s.

**What it did:** 422 `over_cpu` after 1 s, three times. Shipping 15 failed too, and 10 got 201.

The same labels and lines gave these too, on 4 cores:
- With 12 such recalls, or 120,000 lines, shipping or repacking even one such box got 422.
- With 100,000 such receipts and one recall, the sweep got 504 after 30 s. Progress took 19 s, and
  the pull list of a pantry with all 500 kinds of box took 15 s. README.md gives 0.7 to 1.6 s for a
  sweep of that many receipts.

### For the owner to decide

README.md or NOTES.md names each of these gaps. I tried them, and each could hurt someone.

1. **A return with the wrong count may be impossible to cancel.** This is the open question in
   NOTES.md, and the ticket says that cancelling gets 200. From the ticket's start, record 4 boxes
   back from south when only 3 came, and discard the 9 that are really on the shelf. Cancelling
   gets 409 `not_enough`, and the right return gets 409 `too_many`. South has a recalled box and an
   empty pull list, and the warehouse counts a box that it doesn't have. Once all that's counted on
   hand is discarded and the other pantries are done, progress says `complete`. Should a discard be
   cancellable too, or a return in part?
2. **`never_received` misses a product that was received under two forms of its code.** Receive one
   donation as 041303001236, and one as 04130300123, without its check digit. A recall of the first
   lists the second as clear, and `never_received`, which README.md says to check, is empty. Should
   a sweep point out codes that differ only by a last digit?
3. **A recalled lot or date that's written another way is cleared, and ships.** A recall of 2027-001
   to 2027-099 clears the lot 27-050. So do the cases that README.md warns of: A1 against A100 to
   A200, 060127 against 011527 to 022028, and 2072 typed for 2027. The notes record these rules as
   settled, but they don't mention a shortened year.
4. **A recall is `complete` when all of its food was `handed_out`** to families. The last ticket says
   that this stands.

### What I tried, on the built server

- 12,000 random steps of every kind of change, against a model of my own, with restarts. Which
  requests were refused, pull lists, progress and each swept receipt's counts all agreed.
- About 40 odd CSV files and 60 spellings of lots, odd JSON, ids, names and page cursors, and
  quantities of 1,000,000,000.
- 18 routes as a stranger, a pantry, a coordinator and the admin. Idempotency keys that were
  repeated, reused, or sent again after a restart. Cancellations that raced each other and discards.
- A kill during returns and cancellations, a second server on the same folder, a linked folder, a
  journal cut short, the three older data folders, and README.md's example.
- The largest uploads, boxes, reports and pages, and 1,000 accepted recalls of one product.
