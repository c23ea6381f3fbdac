# Food Recall Sweep

An HTTP service that matches recall lists against a food bank's stock, and follows affected lots
through repacked boxes to the pantries that received them. Coordinators record what arrives, is
repacked, shipped and discarded. They upload a recall, read its sweep, and accept it. That
quarantines the warehouse's stock, and puts what was already shipped on each pantry's pull list.
Pantries report what they did with it, or send it back, and the recall's progress shows what's left.

## Running it

    stet build
    ADMIN_NAME=ann ADMIN_PASSWORD='a long password' tmp/main

It listens on `HOST` (127.0.0.1) and `PORT` (8080), and keeps its data in the folder `DATA` (data).
The first start makes the admin's account. Then, in another shell:

```sh
url=127.0.0.1:8080
field() { python3 -c "import json, sys; print(json.load(sys.stdin)['$1'])"; }
log_in() { curl -s $url/login --json '{"name": "'$1'", "password": "a long password"}' | field token; }
call() { path=$1; shift; curl -s $url$path -H "Authorization: Bearer $token" "$@"; }

token=$(log_in ann)
north=$(call /pantries --json '{"name": "north", "password": "a long password"}' | field id)
beans=$(call /receipts --json '{"name": "Beans", "product": "041303001236", "lot": "A150", "quantity": 100}' | field id)
boxes=$(call /repackings --json '{"name": "Family box", "quantity": 10, "each_box": [{"stock": "'$beans'", "quantity": 3}]}' | field id)
call /shipments --json '{"pantry": "'$north'", "items": [{"stock": "'$boxes'", "quantity": 4}]}'

recall=$(call /recalls --json '{"title": "Listeria", "lines": [{"product": "0 41303 00123 6", "lot_from": "A100", "lot_to": "A200"}]}' | field id)
call /recalls/$recall/sweep    # 100 affected cans: 88 on hand and 12 shipped
call /recalls/$recall/accept -X POST

token=$(log_in north)
call /pull-list                # 4 family boxes, with 3 cans in each
call /reports --json '{"items": [{"stock": "'$boxes'", "receipt": "'$beans'", "outcome": "destroyed", "quantity": 3}]}'

token=$(log_in ann)
call /returns --json '{"pantry": "'$north'", "items": [{"stock": "'$boxes'", "quantity": 1}]}'
call /recalls/$recall/progress # 9 cans destroyed, 3 returned, none outstanding and 91 on hand
```

## Routes

Everything is for coordinators unless it says otherwise. A field with a `?` may be left out. *Stock*
is a receipt's loose units or a repacking's boxes, and has that receipt's or repacking's id.

| Route | Body, or what it does |
|-|-|
| `POST /login` (anyone) | `name`, `password`. Returns a bearer `token` |
| `POST /logout`, `PUT /password` (any account) | The second takes `old_password`, `password` |
| `POST`, `GET /coordinators`, `DELETE /coordinators/:id` (admin) | `name`, `password` |
| `POST`, `GET /pantries` | `name`, `password` |
| `PUT /pantries/:id/password` | `password` |
| `POST /receipts` | `name`, `donor?`, `product`, `lot?`, `date?` (on the label, as 2027-01-31), `quantity` |
| `POST /repackings` | `name`, `quantity` of boxes, `each_box`: a list of `stock`, `quantity` |
| `POST /unpackings` | `stock`, `quantity`. Empties boxes back to loose units |
| `POST /shipments` | `pantry`, `items`: a list of `stock`, `quantity` |
| `POST /returns` | The same. Puts whole packages from that pantry back on hand |
| `POST /returns/:id/cancel` | Makes a return count for nothing. Returns its `id`, and `cancelled` true |
| `POST /returns/:id/correct` | The body of `POST /returns`. Cancels that return and records this one |
| `POST /discards` | `stock`, `quantity`, `reason` |
| `GET /stock`, `GET /stock/:id` | What's on hand, what's in it, and which recalls hold it |
| `POST /recalls` | `title`, `lines`: a list of `product`, `lot_from?`, `lot_to?`, `date_from?`, `date_to?` |
| `POST /recalls/csv?title=…` | The same lines, as a CSV file with those headings |
| `GET /recalls`, `GET /recalls/:id` | The recalls, and one with its lines |
| `GET /recalls/:id/sweep`, `GET /recalls/:id/progress` | See below |
| `POST /recalls/:id/accept`, `POST /recalls/:id/withdraw` | Puts a recall in force, or ends it for good |
| `GET /pull-list` (a pantry), `GET /pantries/:id/pull-list` | What to take off the shelves. `?all=true` adds the finished items |
| `POST /reports` (a pantry), `POST /pantries/:id/reports` | `items`: a list of `stock`, `receipt`, `outcome` (`destroyed` or `handed_out`), `quantity` of packages |
| `GET /reports` (a pantry), `GET /pantries/:id/reports` | That pantry's reports, newest first |
| `POST /reports/:id/cancel` (its pantry too) | Makes a report count for nothing, and returns it |
| `GET /healthz` (anyone) | Whether the server is up |

A sweep sorts the `stock` on hand into `affected`, `possibly_affected` and `clear`. It lists the
`receipts`, `repackings`, `shipments` and `returns` that aren't clear, and its `totals` count their
recalled units as received, on hand, shipped and discarded. Check `never_received` for mistyped
codes. Each of its `returns` says whether it's `cancelled`.

A pull list's item has the `quantity` of packages that were sent, and how many were `returned`. Each
recalled food in its `look_for` has the packages that were reported `destroyed` or `handed_out`, and
those still `outstanding`. The item is finished once none is. A report changes no count of stock.

Progress gives the same counts in units, for each of the `pantries` that was sent food that the
recall doesn't clear, with the most outstanding first. It has their `totals`, and the units
`on_hand`. It's `complete` while the recall is accepted and nothing is outstanding or on hand.

A range includes its ends, so give one lot as both. A line with no range recalls the whole product.
Dates have to be in the years 2000 to 2099, and a donation's product code needs a digit, as in
APPLES-1. Food is possibly affected if its barcode is a line's with the last digit added or left
off, unless that line's lots or dates clear it. A product such as 4.13E11 is refused in a recall,
since a spreadsheet has rounded it: format that column as text. NOTES.md says how codes are
compared.

The lists of stock, recalls and reports come in pages: pass a reply's `next` as `?from=`, and up to
200 as `limit`. Send an `idempotency-key` header with a write, and a retry won't be recorded twice.
A refusal has an `error` code, such as `quarantined`, `not_enough` or `too_many`, and its `field`
says what it's about.

## Correcting a return

If a return has the wrong pantry or the wrong count, send the right one to `POST
/returns/:id/correct`. The id is the one that `POST /returns` gave, which a sweep lists as `return`.
In one step it cancels that return and records the new one, and gets 201 with the new `id`. So it
works even after what really came back was discarded. It changes nothing, and gets 409, for the
first of these that applies:

- `cancelled`: that return is already cancelled or corrected.
- `too_many`: the new return is more than would be outstanding without the old one.
- `not_enough`: some stock would end with less than nothing on hand.

If nothing came back at all, use `POST /returns/:id/cancel`. All of its packages go from on hand
back to shipped, even if they're quarantined, and are outstanding at that pantry again. It gets 409
`not_enough` if they aren't on hand. It stays cancelled, and cancelling it again changes nothing.

## Limits that a coordinator has to know

These can leave recalled food listed as clear:

- **Numbers in a lot are compared from the left.** So a range of lots that are dates, such as
  MMDDYY, misses some: 011527 to 022028 clears 060127, and 15JAN27 to 20JAN28 clears 01FEB27. Give
  each such lot a line of its own, or give a date range and leave the lots out.
- **A label that looks whole is believed.** A torn A150 that's typed as `A1` is clear of A100 to
  A200. Type a `?` for what you can't read, as in `A1?`. Leave out a date that you can't read in
  full, and check the year, since 2072 for 2027 is believed too.
- **A made-up lot, a shortened year in a lot, and a swapped day and month are believed too.** ABC100
  to ABC200 clears UNK-001, and 100 to 200 clears 9999, so leave out a lot that isn't there.
  2027-001 to 2027-099 clears 27-050. A recall dated 2027-03-01 clears a label that's typed as
  2027-01-03, even if it has the very lot.
- **Codes that differ in other ways than a last digit don't match.** Nor does that digit count if
  the codes have letters, or the shorter has under 7 digits after its leading zeros, so a recall of
  01234565 clears 0123456. A short UPC-E isn't expanded. Give a recall the form of the code that was
  received, even if it's the food bank's own, and check the sweep's `never_received`, which goes by
  exact codes.
- **Saved records are judged as they stand,** even with a product such as "torn" or 4.13E11, or a
  year such as 0027. Look for those in `GET /stock` and `GET /recalls/:id`. Such a donation can
  still be packed and shipped. To hold it, recall the code that it was saved under, with no dates.
  Replace such a recall with a corrected one.

These can hold food that's safe:

- **A range across letters, such as JAN15 to MAR20, clears no lot,** and an open range clears none
  with other letters. Give a line for each set of letters, such as JAN15 to JAN31 and FEB01 to
  FEB28, or add the recall's dates. If it sorts backward, as JAN15 to FEB20 does, every lot is only
  possibly affected.
- **Two products whose codes differ by an added last digit are held together,** such as 1234567 and
  12345678. Put a letter in a code of the food bank's own.
- **A lot that's missing, has no digit or is of another pattern is never cleared by a lot range.**
  Enter the dates from both the label and the notice, since a date can clear it.
- **A label can't be corrected, and held stock can't be released.** Check a label before you save
  it. To narrow a recall, accept a narrower one and then withdraw the first. What's still held can
  be discarded, and a held box can be unpacked to free the clear food in it.

A recalled shipment can't be moved to another pantry. If it was saved under the wrong one, the
pantry that has the food doesn't see it on its pull list, so tell them yourself.

A return takes recalled food off the pantry's list, so correct a mistaken one. A report is taken at
its word, and `complete` counts food that was `handed_out` as answered for, though families may
still have it.

No admin can be removed, so if an admin's password gets out, change it with `PUT /password`.

## What's proved

These limits apply to all that follows:

- The proofs are about the records as they were entered. A mistaken return or report still takes
  food off a pull list, and can make a recall `complete`.
- Where a rule says when a request is refused, it means a valid request from someone who may send
  it. Any request can also fail by a panic, or for lack of time or memory. That can happen to a
  shipment of clear stock, at the sizes given under Speed and memory.
- Getting a request's fields or a CSV file's lines to the proved code is only tested, and so is
  writing its reply as JSON. The store's library is taken at its word.
- Food is *recalled* if an accepted recall finds it affected or possibly affected. The order of lots
  decides what's inside a range, and is only tested. So each rule on recalled food relies on that.
- Quarantine goes by a table of the accepted recalls' products. It's proved that a start restores
  every accepted recall to it before any request is served, and that every change keeps it right.

**Labels**
- Only a lot or a date that's outside a recall's range clears a product that the recall names. So
  losing either from a label never clears it.
- Nor does a missing check digit, on the label or in the recall, if the codes are near as NOTES.md
  defines it. Such food is possibly affected just when it wouldn't be clear with the recall's code.
  The rules on lots below hold for it too.
- A lot never clears it if it's missing, has a gap (as in `A1__`), or has no digit. A lot counts as
  missing just when it's blank, all zeros, a listed placeholder such as "n/a", or has a character
  that isn't a letter, a digit or a separator.
- A range whose ends have different letters clears no lot. One that's open at an end clears only
  lots with the letters of its other end. One that sorts backward finds every lot possibly affected.
  A date can still clear the food.
- Two product codes are the same just when they differ only in case, separators and leading zeros.
- These are only tested: how a lot is split into letters and numbers, which lots have a gap, which
  words are placeholders, and which ranges may start at all zeros or run backward.

**Stored data, after any route**
- Every unit received is counted once, as on hand, shipped or discarded. The shipped and discarded
  counts match the shipments, the discards and the returns that aren't cancelled, and each shipment
  went to a known pantry.
- Nothing that an accepted recall covers is put in a new shipment or packed, whether or not it was
  returned.
- What's outstanding is never negative. The counts that it's worked out from match that pantry's
  shipments, and those of its returns and reports that aren't cancelled.
- A new receipt's product code has a digit, and isn't one of the listed placeholders. No new receipt
  or recall line has a date outside the years 2000 to 2099. That the others are accepted, and what a
  refusal says, are only tested.
- No new recall line has a barcode that a spreadsheet mangled. Which codes those are is only tested.
- No receipt, repacking, shipment, discard or recall line is edited or removed. A recall keeps its
  title, and once withdrawn it stays so. A report or a return can only be cancelled, and stays so.

**Changes**
- A box's record has every unit of the stock that went into it. A shipment records each item in
  full under its pantry, and an upload saves every line that was read.
- A shipment to a known pantry is refused only if too little is on hand, or it's quarantined. The
  same goes for a repacking, which can also be refused as `too_mixed`. That this takes more than 200
  receipts is only tested.
- A discard, or an unpacking of boxes, is refused only if too little is on hand.
- A shipment takes just its own items off the shelves, and an unpacking empties just the boxes that
  were asked for.
- A return of known stock from a known pantry is refused just when it's more than is outstanding of
  some food in that stock. It records each item in full, and puts just those on hand.
- Cancelling a return is refused just when there's no such return, or too little is on hand. It
  cancels all of that return's items and no others, and takes just their packages off the shelves.
  It changes no shipment or report, and cancelling again changes nothing. A refusal's status, and
  that it saves nothing, are only tested.
- A correction is refused just when its return is unknown or cancelled, its pantry or stock is
  unknown, it's more than would be outstanding without that return, or some stock would end below
  nothing. It cancels all of that return and no other, records each new item in full, and changes
  what's on hand by just the difference. Which refusal comes first, and that one saves nothing, are
  only tested.
- Right after a return is cancelled, each recalled stock in it is on that pantry's pull list, with
  at least that item's packages outstanding.
- A report gets a 404 just when it names food that the pantry wasn't sent in that stock, or that no
  accepted recall covers. Otherwise it's refused just when it's more than is outstanding. That all
  of those 404s look alike is only tested.
- Neither a report nor its cancelling changes a count of stock, or another pantry's counts.
  Cancelling again changes nothing.
- Accepting a recall frees nothing, and changes no other recall.
- Withdrawing a recall leaves quarantined exactly what the other accepted recalls cover.

**A sweep**
- It lists each receipt, repacking, shipped item and returned item that the recall doesn't clear,
  once and with the right verdict, and no others. A returned item says whether it's cancelled.
- All stock on hand is listed once, under the worst verdict of anything in it. So nothing that the
  recall covers is listed as clear. `quarantined`, here and in `GET /stock`, is true of just the
  stock that an accepted recall covers.
- Each unit is counted where it is: on hand, shipped or discarded. Those add up to what was
  received, and each verdict's totals are the sums over its receipts.
- `never_received` has just the recall's product codes that no receipt has.
- The recall's summary, and the names and donors of the listed receipts and repackings, are only
  tested.

**A pull list**
- It has one item for each kind of stock that the pantry was sent in which some recalled food is
  outstanding, and no others. With `all`, it has one for each that's recalled.
- An item has all of its shipments, and how many packages were sent and returned. For each recalled
  food inside, it gives the receipt, label, units, verdict and accepted recalls, and the packages
  that are destroyed, handed out and outstanding. The recalls' titles and the pantry's name are only
  tested.
- `GET /pull-list` asks for the caller's own list. Neither that list nor its refusal depends on
  another pantry, its shipments, returns or reports, or any count of stock. That leaves out how long
  the reply takes.

**A pantry's reports**
- `GET /reports` lists only the caller's own, as they were saved. Their order, that the pages have
  them all, and whose name is in `by` are only tested.

**Progress**
- It lists each pantry that was ever sent food that the recall doesn't clear, once, and no others.
- It's never `complete` unless the recall is accepted, and none of that food is on hand or
  outstanding at any pantry.
- Its numbers and its order are only tested, and so is that a finished recall does reach `complete`.

## What's checked or tested

That a pantry changes only its own reports, and only a coordinator the other records, such as a
return, is checked on every change, as the server runs.

These are tested: who may call each route, that no route tells a pantry about another's shipment,
return or report, requests that race, and that acknowledged writes survive crashes and power loss.
So is agreement with a plain model that follows every unit (src/model.tests), and that data folders
from older builds still open (the folders in test/). The scripts there try the built server with its
largest requests, very long replies, many kinds of long recall, and hundreds of recalls that aren't
in force. That those recalls never stop a shipment is only tested.

## Speed and memory

These were measured on 4 cores. The data is held in memory and journaled to disk. With 100,000
receipts, 20,000 repackings and 300,000 shipped items it took up to 125 MB, and a sweep took 0.7 s
at most. One that covered all of them took up to 1.6 s and 380 MB. With 100,000 receipts of one
product, the sweep of a 10,000-line recall took 0.2 s for dated lots, and 0.5 s for lots such as
7K3F9QX2MB. Progress took less time than the sweep in every trial.

A sweep or a pull list may use 1 GiB, which is tested with 800,000 shipped items. A report or a
return reads all of its pantry's shipments, which took 70 ms with that many. Cancelling a return of
200 items took about 5 ms, among 360,000 returned items, and a correction takes about as long as a
return.

A shipment, a repacking or a report has about a second, and then gets 422 `over_cpu`. Drafts and
withdrawn recalls take none of that time. No single recall was slow, whatever its lots and dates,
but many accepted ones can be, until some are withdrawn:

- **Many lines on its products, or on codes near them.** The 422s began at about 180,000 lines, so
  count on 100,000. Lines are slowest if each has its own product, or if their lots overlap and
  their dates differ.
- **Many recalls of one product, with many receipts of it.** Each receipt is judged by each recall.
  Under 1,000 recalls, a shipment of 5,000 receipts took 0.5 s, and one of 10,000 got 422. They slow
  a sweep too, by about 1 s for each 20,000 receipts. One long recall is much quicker.

Each product of each accepted recall takes about 200 bytes more memory, and 5 µs at each start.
