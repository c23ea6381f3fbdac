# Notes

## Open questions
- **Which date does a recall's date range mean?** Taken as the date printed on the label (best
  by, use by), and not the day that the donation arrived.
- **Does a date clear a product whose lot is missing?** Taken as yes: a product whose date is
  outside the range isn't "otherwise matching". So does a lot outside the range, with no date.
- **Is possibly affected stock quarantined and pulled too?** Taken as yes, as the safer choice.
- **May a donation have no product code?** Taken as no, since every recall would then cover it.
  Food without a barcode takes a code of the food bank's own, which a recall has to use too.
- **May the boxes of one repacking differ?** Taken as no. When a packing line moves on to another
  lot, that's a new repacking, so it's always known how many units are in which boxes.

## What must always hold
1. A missing or unreadable lot code or date never clears an otherwise matching product.
2. Every unit received is counted once, as on hand, shipped or discarded, however it's repacked.
3. Nothing that an accepted recall covers is shipped or packed into a box.
4. Withdrawing one recall never frees stock that another still covers.
5. A pantry's pull list has everything it was sent that an accepted recall covers.
6. A pantry sees only its own pull list, and only coordinators change the food bank's records.
7. What was received, shipped, discarded or recalled is never lost or rewritten.
