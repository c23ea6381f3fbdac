# Food Recall Sweep

An HTTP service that matches recall lists against a food bank's stock, and follows affected lots
through repacked boxes to the pantries that received them. Coordinators record what arrives, is
repacked, shipped and discarded. They upload a recall, read its sweep, and accept it. That
quarantines the warehouse's stock, and puts what was already shipped on each pantry's pull list.

## Running it

    stet build
    ADMIN_NAME=ann ADMIN_PASSWORD='a long password' tmp/main

It listens on `HOST` (127.0.0.1) and `PORT` (8080), and keeps its data in the folder `DATA` (data).
The first start makes the admin's account. Then, in another shell:

```sh
url=127.0.0.1:8080
field() { python3 -c "import json, sys; print(json.load(sys.stdin)['$1'])"; }
log_in() { curl -s $url/login --json '{"name": "'$1'", "password": "a long password"}' | field token; }
call() { path=$1; shift; curl -s $url$path -H "Authorization: Bearer $token" "$@"; }

token=$(log_in ann)
north=$(call /pantries --json '{"name": "north", "password": "a long password"}' | field id)
beans=$(call /receipts --json '{"name": "Beans", "product": "041303001236", "lot": "A150", "quantity": 100}' | field id)
boxes=$(call /repackings --json '{"name": "Family box", "quantity": 10, "each_box": [{"stock": "'$beans'", "quantity": 3}]}' | field id)
call /shipments --json '{"pantry": "'$north'", "items": [{"stock": "'$boxes'", "quantity": 4}]}'

recall=$(call /recalls --json '{"title": "Listeria", "lines": [{"product": "0 41303 00123 6", "lot_from": "A100", "lot_to": "A200"}]}' | field id)
call /recalls/$recall/sweep    # 100 affected cans: 88 on hand and 12 shipped
call /recalls/$recall/accept -X POST

token=$(log_in north)
call /pull-list                # 4 family boxes, with 3 cans in each
```

## Routes

Everything is for coordinators unless it says otherwise. A field with a `?` may be left out. *Stock*
is a receipt's loose units or a repacking's boxes, and has that receipt's or repacking's id.

| Route | Body, or what it does |
|-|-|
| `POST /login` (anyone) | `name`, `password`. Returns a bearer `token` |
| `POST /logout`, `PUT /password` (any account) | The second takes `old_password`, `password` |
| `POST`, `GET /coordinators`, `DELETE /coordinators/:id` (admin) | `name`, `password` |
| `POST`, `GET /pantries` | `name`, `password` |
| `PUT /pantries/:id/password` | `password` |
| `POST /receipts` | `name`, `donor?`, `product`, `lot?`, `date?` (on the label, as 2027-01-31), `quantity` |
| `POST /repackings` | `name`, `quantity` of boxes, `each_box`: a list of `stock`, `quantity` |
| `POST /unpackings` | `stock`, `quantity`. Empties boxes back to loose units |
| `POST /shipments` | `pantry`, `items`: a list of `stock`, `quantity` |
| `POST /discards` | `stock`, `quantity`, `reason` |
| `GET /stock`, `GET /stock/:id` | What's on hand, what's in it, and which recalls hold it |
| `POST /recalls` | `title`, `lines`: a list of `product`, `lot_from?`, `lot_to?`, `date_from?`, `date_to?` |
| `POST /recalls/csv?title=…` | The same lines, as a CSV file with those headings |
| `GET /recalls`, `GET /recalls/:id` | The recalls, and one with its lines |
| `GET /recalls/:id/sweep` | See below |
| `POST /recalls/:id/accept`, `POST /recalls/:id/withdraw` | Puts a recall in force, or ends it for good |
| `GET /pull-list` (a pantry), `GET /pantries/:id/pull-list` | What to take off the shelves |
| `GET /healthz` (anyone) | Whether the server is up |

A sweep sorts the `stock` on hand into `affected`, `possibly_affected` and `clear`. It lists the
`receipts`, `repackings` and `shipments` that aren't clear, and its `totals` count their recalled
units as received, on hand, shipped and discarded. Check `never_received` for mistyped codes.

A range includes its ends, so give one lot as both. A line with no range recalls the whole product.
NOTES.md says how codes are compared.

`GET /stock` and `GET /recalls` come in pages: pass a reply's `next` as `?from=`, and up to 200 as
`limit`. Send an `idempotency-key` header with a write, and a retry won't be recorded twice. A
refusal has an `error` code, such as `quarantined` or `not_enough`, and its `field` says what it's about.

## What's proved

These take the store's library at its word.

- **Only a lot or a date that was read, and is outside the recall's range, clears a matching
  product.** Losing either from a label never clears it. Reading a code from its text, and the
  order that this gives to lots, are only tested.
- **Every unit received is counted once, as on hand, shipped or discarded,** after any route. The
  shipped and discarded counts match the shipments and discards on record.
- **A sweep finds every receipt that the recall's lines cover,** and each one's three counts add up
  to what was received. Which count a unit goes in, the totals, and the sorting and listing of
  stock, repackings and shipments are only tested.
- **No route ships or packs stock that an accepted recall covers,** and no other stock is refused
  as quarantined.
- **Withdrawing a recall leaves quarantined exactly what the other accepted recalls cover.**
- **A pull list is made from exactly that pantry's shipments of recalled stock.** Grouping and
  describing them, and passing the signed-in pantry's own id, are only tested.
- **No route edits or removes a receipt, repacking, shipment, discard or recall line,** and a
  withdrawn recall stays withdrawn.

That only a coordinator changes these records is checked on every change. Who may read what, and
that acknowledged writes survive crashes, are tested. So is agreement with a plain model that
follows every unit (src/sweep.tests), and test/run.stet sends the built server its largest requests.

The data is held in memory and journaled to disk. With 100,000 receipts, 20,000 repackings and
300,000 shipped items it took 125 MB, and a sweep took 0.4 s. One that covered nearly all of them
took 1.2 s and 460 MB.
