# Food Recall Sweep

This is an HTTP service for a food bank. When food is recalled, it finds the affected lots in the
warehouse, and follows them through repacked boxes to the pantries that received them.

Coordinators record what arrives, and what's repacked, shipped and discarded. They upload a recall,
read its *sweep*, and accept it. That quarantines the warehouse's stock, and puts what was already
shipped on each pantry's *pull list*. Pantries report what they did with that food, or send it back,
and the recall's *progress* shows what's left.

## Running it

Build the server and start it:

    stet build
    ADMIN_NAME=ann ADMIN_PASSWORD='a long password' tmp/main

It listens on `HOST` (127.0.0.1) and `PORT` (8080), and keeps its data in the folder `DATA` (data).
The first start makes the admin's account. Then this takes a recall from start to finish, in another
shell that has curl 7.82 or later and Python:

```sh
url=127.0.0.1:8080
field() { python3 -c "import json, sys; print(json.load(sys.stdin)['$1'])"; }
log_in() { curl -s $url/login --json '{"name": "'$1'", "password": "a long password"}' | field token; }
call() { path=$1; shift; curl -s $url$path -H "Authorization: Bearer $token" "$@"; }

token=$(log_in ann)
north=$(call /pantries --json '{"name": "north", "password": "a long password"}' | field id)
beans=$(call /receipts --json '{"name": "Beans", "product": "041303001236", "lot": "A150", "quantity": 100}' | field id)
boxes=$(call /repackings --json '{"name": "Family box", "quantity": 10, "each_box": [{"stock": "'$beans'", "quantity": 3}]}' | field id)
call /shipments --json '{"pantry": "'$north'", "items": [{"stock": "'$boxes'", "quantity": 4}]}'

recall=$(call /recalls --json '{"title": "Listeria", "lines": [{"product": "0 41303 00123 6", "lot_from": "A100", "lot_to": "A200"}]}' | field id)
call /recalls/$recall/sweep    # 100 affected cans: 88 on hand and 12 shipped
call /recalls/$recall/accept -X POST

token=$(log_in north)
call /pull-list                # 4 family boxes, with 3 cans in each
call /reports --json '{"items": [{"stock": "'$boxes'", "receipt": "'$beans'", "outcome": "destroyed", "quantity": 3}]}'

token=$(log_in ann)
call /returns --json '{"pantry": "'$north'", "items": [{"stock": "'$boxes'", "quantity": 1}]}'
call /recalls/$recall/progress # 9 cans destroyed, 3 returned, none outstanding and 91 on hand
```

## Routes

Everything is for coordinators unless it says otherwise. A field with a `?` may be left out. *Stock*
is a receipt's loose units or a repacking's boxes, and has that receipt's or repacking's id.

| Route | Body, or what it does |
|-|-|
| `POST /login` (anyone) | `name`, `password`. Returns a bearer `token` |
| `POST /logout`, `PUT /password` (any account) | The second takes `old_password`, `password` |
| `POST`, `GET /coordinators`, `DELETE /coordinators/:id` (admin) | `name`, `password` |
| `POST`, `GET /pantries` | `name`, `password` |
| `PUT /pantries/:id/password` | `password` |
| `POST /receipts` | `name`, `donor?`, `product`, `lot?`, `date?` (on the label, as 2027-01-31), `quantity` |
| `POST /repackings` | `name`, `quantity` of boxes, `each_box`: a list of `stock`, `quantity` |
| `POST /unpackings` | `stock`, `quantity`. Empties boxes back to loose units |
| `POST /shipments` | `pantry`, `items`: a list of `stock`, `quantity` |
| `POST /returns` | The same. Puts whole packages from that pantry back on hand |
| `POST /returns/:id/cancel` | Makes a return count for nothing. Returns its `id`, and `cancelled` true |
| `POST /returns/:id/correct` | The body of `POST /returns`. Cancels that return and records this one |
| `POST /discards` | `stock`, `quantity`, `reason` |
| `GET /stock`, `GET /stock/:id` | What's on hand, what's in it, and which recalls hold it |
| `POST /recalls` | `title`, `lines`: a list of `product`, `lot_from?`, `lot_to?`, `date_from?`, `date_to?` |
| `POST /recalls/csv?title=…` | The same lines, as a CSV file with those headings |
| `GET /recalls`, `GET /recalls/:id` | The recalls, and one with its lines |
| `GET /recalls/:id/sweep`, `GET /recalls/:id/progress` | See below |
| `POST /recalls/:id/accept`, `POST /recalls/:id/withdraw` | Puts a recall in force, or ends it for good |
| `GET /pull-list` (a pantry), `GET /pantries/:id/pull-list` | What to take off the shelves. `?all=true` adds the finished items |
| `POST /reports` (a pantry), `POST /pantries/:id/reports` | `items`: a list of `stock`, `receipt`, `outcome` (`destroyed` or `handed_out`), `quantity` of packages |
| `GET /reports` (a pantry), `GET /pantries/:id/reports` | That pantry's reports, newest first |
| `POST /reports/:id/cancel` (its pantry too) | Makes a report count for nothing, and returns it |
| `GET /healthz` (anyone) | Whether the server is up |

A sweep sorts the `stock` on hand into `affected`, `possibly_affected` and `clear`. It also lists
the `receipts`, `repackings`, `shipments` and `returns` that aren't clear, and adds up their units
in `totals`. Its `never_received` has the recall's codes that match no receipt, which may be typos.

A pull list has an item for each kind of stock to pull, with the `quantity` of packages that were
sent and how many were `returned`. Its `look_for` gives each recalled food inside, with the packages
that are `destroyed`, `handed_out` and still `outstanding`. A report changes no count of stock.
Progress gives those counts in units for each pantry, with the most outstanding first. It's
`complete` while the recall is accepted and none of its food is outstanding or on hand.

A range includes its ends, so give a single lot as both. It's open at an end that's left out, and a
line with no range recalls the whole product. Dates have to be in the years 2000 to 2099. A
donation's product code needs a digit, so give food without a barcode a code such as APPLES-1. A
recall of 4.13E11 is refused, since a spreadsheet has rounded it, so format that column as text.
NOTES.md says how codes and lots are compared.

To put a mistaken return right, send the right one to `POST /returns/:id/correct`, which gives it a
new `id`. That works even after what really came back was discarded. It changes nothing, and gets
409, for the first of these that applies: the return is already `cancelled`, the new one is
`too_many` for what would be outstanding, or some stock would have `not_enough` on hand. If nothing
came back at all, cancel the return. Its packages are outstanding again, even if they're
quarantined, but it gets 409 `not_enough` unless they're on hand. A sweep still lists it, as
`cancelled`. Cancelling a return or a report a second time changes nothing.

The lists of stock, recalls and reports come in pages: pass a reply's `next` as `?from=`, and up to
200 as `limit`. Send an `idempotency-key` header with a write, and a retry won't be recorded twice.
A refusal has an `error` code, such as `quarantined`, and its `field` says what it's about.

## Limits that a coordinator has to know

These can leave recalled food listed as clear:

- **Numbers in a lot are compared from the left.** So a range of lots that are dates, such as
  MMDDYY, misses some: 011527 to 022028 clears 060127, and 15JAN27 to 20JAN28 clears 01FEB27. Give
  each such lot a line of its own, or give a date range and leave the lots out.
- **A label that looks whole is believed.** A torn A150 that's typed as `A1` is clear of A100 to
  A200. Type a `?` for what you can't read, as in `A1?`. Leave out a date that you can't read in
  full, and check the year, since 2072 for 2027 is believed too.
- **A made-up lot, a shortened year in a lot, and a swapped day and month are believed too.** ABC100
  to ABC200 clears UNK-001, and 100 to 200 clears 9999, so leave out a lot that isn't there.
  2027-001 to 2027-099 clears 27-050. A recall dated 2027-03-01 clears a label that's typed as
  2027-01-03, even if it has the very lot.
- **Different codes match only if one is the other with a last digit added,** which makes the food
  possibly affected. Even that doesn't count if the codes have letters, or the shorter has under 7
  digits after its leading zeros, so a recall of 01234565 clears 0123456. A short UPC-E isn't
  expanded. Give a recall the form of the code that was received, even if it's the food bank's own,
  and check the sweep's `never_received`, which goes by exact codes.
- **Saved records are judged as they stand,** even with a product such as "torn" or 4.13E11, or a
  year such as 0027. Look for those in `GET /stock` and `GET /recalls/:id`. Such a donation can
  still be packed and shipped. To hold it, recall the code that it was saved under, with no dates.
  Replace such a recall with a corrected one.

These can hold food that's safe:

- **A range across letters, such as JAN15 to MAR20, clears no lot.** Give a line for each month, or
  add the recall's dates. If it sorts backward, as JAN15 to FEB20 does, every lot is only possibly
  affected.
- **Two products such as 1234567 and 12345678 are held together.** Put a letter in a code of the
  food bank's own.
- **A lot that's missing or of another pattern is never cleared by a lot range.** Enter the dates
  from both the label and the notice, since a date can clear it.
- **A label can't be corrected, and held stock can't be released.** To narrow a recall, accept a
  narrower one and then withdraw the first. What's still held can be discarded, and a held box can
  be unpacked to free the clear food in it.

A recalled shipment that was saved under the wrong pantry can't be moved, so tell the right one
yourself. A return or a report is taken at its word, and `complete` counts food that was
`handed_out`, though families may still have it. No admin can be removed, so if an admin's password
gets out, change it with `PUT /password`.

## What's proved

The three promises of SPEC.md are proved:

1. **A missing lot code never clears an otherwise matching product.** Only a lot or a date that was
   read, and is outside the recall's range, can clear it. That holds for a lot that's blank, smudged
   or a listed placeholder. It also holds for a code that lacks its check digit, within the limit
   given above.
2. **Every affected unit received is counted once, as on hand, shipped or discarded.** Every route
   keeps that true of the stored data, and a sweep's counts and totals are those of that data.
3. **Withdrawing one recall never frees stock that another still covers.** What stays quarantined
   is exactly what the other accepted recalls cover.

These are proved too:

- **Quarantine.** Nothing that an accepted recall covers is shipped or packed. A start puts every
  accepted recall back in force before it serves a request. A valid shipment to a known pantry is
  refused only if its stock is quarantined or too little is on hand.
- **Ranges.** A range across letters clears no lot, and an open one clears none with other letters.
- **Sweeps.** All stock on hand is listed once, under the worst verdict of anything in it. So is
  each receipt, repacking, shipped item and returned item that the recall doesn't clear.
- **Pull lists.** A pantry's list has just the recalled stock that it still has to answer for, with
  the right counts. Its contents don't depend on any other pantry.
- **Returns and reports.** What's outstanding is never negative. A return is cancelled or corrected
  whole, and at most once. Cancelling one puts its recalled food back on the pull list.
- **Progress.** A recall is never `complete` while any of its food is on hand or outstanding.
- **History.** No receipt, repacking, shipment, discard or recall line is edited or removed, and a
  report or a return can only be cancelled.

The proofs are about the records as they were entered, and take the store's library at its word. Any
request can still fail by a panic, or for lack of time or memory. `stet prove --list-claims` lists
every claim.

## What's only tested

- The proofs rely on how a lot is split into letters and numbers and put in order, which lots have a
  gap, and which words are placeholders. Those are only tested.
- So are reading a request or a CSV file, writing a reply, which ranges and codes an upload refuses,
  and the order and wording of refusals.
- So are the numbers and order in a recall's progress, the pages of lists, and the names and titles
  in replies.
- So are who may call each route, that no other route tells a pantry about another, requests that
  race, and that acknowledged writes survive crashes and power loss.
- So are that a start finishes, that data from older builds still opens, and that drafts and
  withdrawn recalls never stop a shipment.

That a pantry changes only its own reports, and only a coordinator the other records, is checked on
every change as the server runs.

`stet prove` runs the proofs, and `stet test --scripts` runs all of the tests. Those in src/scenes/
call the whole server, with a file for each subject. src/model.tests compares it with a plain model
that follows every unit, and the scripts in test/ give the built server its largest requests.

## Speed and memory

The data is held in memory and journaled to disk. On 4 cores, with 100,000 receipts, 20,000
repackings and 300,000 shipped items, it took 125 MB. A sweep that covered all of them took up to
1.6 s and 380 MB. A sweep or a pull list may use 1 GiB, which is tested with 800,000 shipped items.
Each product of each accepted recall takes about 200 bytes more, and 5 µs at each start.

A shipment, a repacking or a report has about a second, and then gets 422 `over_cpu`, even if its
stock is clear. No single recall was that slow, but many accepted ones can be, until some are
withdrawn. The 422s began at about 180,000 lines on a shipment's products, so count on 100,000. They
also came with 10,000 receipts of one product under 1,000 recalls of it, and that many recalls slow
a sweep by about 1 s for each 20,000 receipts.
