// Receiving, repacking, shipping and discarding stock.
import json { Json }
import tasks
import server/scenarios { anonymous, kill, Reply, start, TestClient }
import ../main { with_server }
import ./api {
  accept, add_account, beans, discard, is_quarantined, log_in, on_hand, repack, rice, ship,
  some_beans, unpack, upload,
}

with scenarios

test "a receipt is saved once for each idempotency key, and survives a crash" {
  with_server(() => {
    admin = log_in("admin")
    expect anonymous().post("/receipts", beans).status() == 401
    for _ in 0..2 {
      expect admin.with_header("idempotency-key", "k").post("/receipts", beans).status() == 201
    }

    kill()
    start([])
    expect admin.get("/stock").int_at("stock.size") == 1
  })
}

data Donation is Json { name: Text, product: Text, lot: Text, quantity: Int }

test "a donation may be at every limit, and is refused one past any of them" {
  with_server(() => {
    admin = log_in("admin")
    largest = Donation {
      name: "é".repeat(100),
      product: "1".repeat(64),
      lot: "A{"1".repeat(63)}",
      quantity: 1_000_000_000,
    }

    saved = admin.post("/receipts", json.encode(largest))
    expect saved.status() == 201
    too_large = [
      ("name", Donation { ..largest, name: "{largest.name}e" }),
      ("product", Donation { ..largest, product: "{largest.product}1" }),
      ("lot", Donation { ..largest, lot: "{largest.lot}1" }),
      ("quantity", Donation { ..largest, quantity: largest.quantity + 1 }),
    ]

    for (field, donation) in too_large {
      reply = admin.post("/receipts", json.encode(donation))
      expect reply.status() == 400 and reply.text_at("field") == field
    }

    stock = admin.get("/stock")
    expect stock.int_at("stock.size") == 1 and stock.text_at("stock.0.id") == saved.text_at("id")
  })
}

test "only what's on hand can be discarded" {
  with_server(() => {
    admin = log_in("admin")
    id = admin.post("/receipts", beans).text_at("id")
    expect discard(admin, id, 30).status() == 201
    expect discard(admin, id, 71).text_at("error") == "not_enough"
    expect discard(admin, id, 71).text_at("field") == "stock.{id}"
    expect discard(admin, id, 0).status() == 400
    expect discard(admin, "nothing", 1).status() == 404

    stock = admin.get("/stock/{id}")
    expect (stock.int_at("on_hand"), stock.int_at("discarded")) == (70, 30)
    expect stock.text_at("contents.0.label.lot") == "A150"

    expect discard(admin, id, 70).status() == 201
    expect admin.get("/stock").int_at("stock.size") == 0
  })
}

test "boxes are repacked into other boxes, and unpacked to loose units" {
  with_server(() => {
    admin = log_in("admin")
    cans = admin.post("/receipts", beans).text_at("id")
    bags = admin.post("/receipts", rice).text_at("id")
    boxes = repack(admin, 10, [(cans, 3), (bags, 1)]).text_at("id")
    crates = repack(admin, 4, [(boxes, 2), (cans, 1)]).text_at("id")
    expect [cans, bags, boxes, crates].map(id => on_hand(admin, id)) == [66, 90, 2, 4]

    crate = admin.get("/stock/{crates}")
    expect (crate.text_at("contents.0.receipt"), crate.int_at("contents.0.units")) == (cans, 7)
    expect crate.text_at("made_from.0.stock") == boxes

    expect unpack(admin, crates, 3).status() == 204
    expect [cans, bags, boxes, crates].map(id => on_hand(admin, id)) == [87, 96, 2, 1]
    expect unpack(admin, crates, 2).text_at("error") == "not_enough"
    expect unpack(admin, cans, 1).text_at("error") == "not_a_box"
  })
}

test "a repacking that runs short takes nothing" {
  with_server(() => {
    admin = log_in("admin")
    cans = admin.post("/receipts", beans).text_at("id")
    expect repack(admin, 10, [(cans, 6), (cans, 5)]).text_at("error") == "not_enough"
    expect repack(admin, 1_000_000_000, [(cans, 1_000_000_000)]).text_at("error") == "not_enough"
    expect repack(admin, 10, []).status() == 400
    expect on_hand(admin, cans) == 100
  })
}

test "a shipment leaves whole or not at all" {
  with_server(() => {
    admin = log_in("admin")
    north = add_account(admin, "pantries", "north")
    cans = admin.post("/receipts", beans).text_at("id")
    bags = admin.post("/receipts", rice).text_at("id")
    expect ship(admin, north, [(cans, 40), (bags, 5)]).status() == 201
    expect ship(admin, north, [(bags, 5), (cans, 61)]).text_at("field") == "stock.{cans}"
    expect ship(admin, north, [(cans, 60), (cans, 1)]).text_at("error") == "not_enough"
    expect ship(admin, "nobody", [(cans, 1)]).status() == 404
    expect (on_hand(admin, cans), on_hand(admin, bags)) == (60, 95)
    expect admin.get("/stock/{cans}").int_at("shipped") == 40
  })
}

test "the pages of stock have all that's on hand, once each" {
  with_server(() => {
    admin = log_in("admin")
    var ids = List.filled_by(4, _ => admin.post("/receipts", beans).text_at("id"))
    expect discard(admin, ids.remove(1), 100).status() == 201
    first = admin.get("/stock?limit=2")
    second = admin.get("/stock?limit=2&from={first.text_at("next")}")
    expect [first.text_at("stock.0.id"), first.text_at("stock.1.id"), second.text_at("stock.0.id")]
      == ids
    expect second.int_at("stock.size") == 1
  })
}

// ## Races and faults

// With `only: []` there are no faults, and just the order of the server's tasks changes.
test "when three requests want the same units, only one gets them" {
  with_server(() => {
    admin = log_in("admin")
    north = add_account(admin, "pantries", "north")
    cans = admin.post("/receipts", beans).text_at("id")
    statuses = simulate(only: [], () => tasks.map_index(3, i => match i {
      0 => ship(admin, north, [(cans, 60)]).status()
      1 => repack(admin, 20, [(cans, 3)]).status()
      else => discard(admin, cans, 60).status()
    }))

    expect statuses.sorted() == [201, 409, 409]
    expect on_hand(admin, cans) == 40
  })
}

fn ship_once(by: TestClient, number: Int, pantry: Str, stock: Str) -> Reply {
  ship(by.with_header("idempotency-key", "key-{number}"), pantry, [(stock, 4), (stock, 6)])
}

// This runs many times, each with a different crash, power loss, full disk or failed sync.
test "whatever fails, what was acknowledged is kept, and a retry ships nothing twice" {
  with_server(() => {
    admin = log_in("admin")
    north = add_account(admin, "pantries", "north")
    cans = admin.post("/receipts", beans).text_at("id")
    bags = admin.post("/receipts", rice).text_at("id")
    expect ship(admin, north, [(cans, 7)]).status() == 201
    recall = upload(admin, some_beans)
    replies = simulate(() => tasks.map_index(3, i => {
      if i == 0 { accept(admin, recall) } else { ship_once(admin, i, north, bags) }
    }))

    // A call that was cut off has no status, so this matches on how it ended.
    if replies[0].end is :status(200) { expect is_quarantined(admin, cans) }
    expect on_hand(admin, bags) <= 100 - 10 * replies.count(reply => reply.end is :status(201))

    expect accept(admin, recall).status() == 200
    for i in 1..3 { expect ship_once(admin, i, north, bags).status() == 201 }
    expect on_hand(admin, bags) == 80
    expect admin.get("/pantries/{north}/pull-list").int_at("items.0.quantity") == 7
  })
}
