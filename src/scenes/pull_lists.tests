// What's on a pantry's pull list, and what takes it off.
import server/scenarios
import ../main { with_server }
import ./api {
  accept, add_account, beans, by_pantry, counts_at, destroyed, handed_out, is_complete, log_in,
  pulled, refusal_of, repack, report, rice, ship, some_beans, take_back, too_many, upload, withdraw,
}
import ./bank { Bank, with_recalled_beans }

with scenarios

test "a pantry's pull list has its own recalled food, while a recall covers it" {
  with_server(() => {
    admin = log_in("admin")
    north_id = add_account(admin, "pantries", "north")
    south_id = add_account(admin, "pantries", "south")
    (north, south) = (log_in("north"), log_in("south"))
    cans = admin.post("/receipts", beans).text_at("id")
    bags = admin.post("/receipts", rice).text_at("id")
    boxes = repack(admin, 10, [(cans, 3), (bags, 1)]).text_at("id")
    for quantity in [2, 5] {
      expect ship(admin, north_id, [(boxes, quantity), (bags, 1)]).status() == 201
    }

    expect ship(admin, south_id, [(bags, 1)]).status() == 201

    by_lot = upload(admin, some_beans)
    by_date = upload(admin, `[{"product":"111","date_to":"2027-06-30"}]`)
    expect north.get("/pull-list").int_at("items.size") == 0
    for recall in [by_lot, by_date] { expect accept(admin, recall).status() == 200 }

    list = north.get("/pull-list")
    expect list.int_at("items.size") == 1 and list.text_at("items.0.stock") == boxes
    expect list.int_at("items.0.quantity") == 7 and list.int_at("items.0.shipments.size") == 2
    expect list.text_at("items.0.verdict") == "affected"
    expect list.int_at("items.0.look_for.size") == 1
      and list.int_at("items.0.look_for.0.units") == 3
    expect list.int_at("items.0.look_for.0.recalls.size") == 2
    expect list.text_at("items.0.look_for.0.recalls.0.title") == "Listeria"
    expect admin.get("/pantries/{north_id}/pull-list").body == list.body

    expect south.get("/pull-list").body == `{"pantry":"south","items":[]}`
    expect south.get("/pantries/{north_id}/pull-list").status() == 403
    expect admin.get("/pull-list").status() == 403

    expect withdraw(admin, by_lot).status() == 200
    expect north.get("/pull-list").text_at("items.0.verdict") == "possibly_affected"
    expect withdraw(admin, by_date).status() == 200
    expect north.get("/pull-list").int_at("items.size") == 0
  })
}

test "a report lowers what's outstanding, and changes no count of stock" {
  with_recalled_beans(bank => {
    Bank { north, cans, boxes, .. } = bank
    sweep = bank.sweep().body
    expect report(north, [destroyed(boxes, cans, 6), handed_out(boxes, cans, 3)]).status() == 201
    expect pulled(north) == [(boxes, 10, [1]), (cans, 5, [5])]
    list = north.get("/pull-list")
    expect list.text_at("items.0.look_for.0.receipt") == cans
    expect list.int_at("items.0.look_for.0.destroyed") == 6
    expect list.int_at("items.0.look_for.0.handed_out") == 3

    progress = bank.progress()
    expect by_pantry(progress) == [("south", [12, 0, 0, 0, 12]), ("north", [35, 0, 18, 9, 8])]
    expect progress.text_at("pantries.0.pantry") == bank.south_id
    expect counts_at(progress, "totals") == [47, 0, 18, 9, 20]
    expect progress.int_at("on_hand") == 53 and not is_complete(progress)
    expect bank.sweep().body == sweep
  })
}

test "a finished box is listed again when other food in it is recalled" {
  with_recalled_beans(bank => {
    Bank { admin, north, north_id, cans, boxes, .. } = bank
    bank.report_all_of_north()
    for (by, path) in [(north, "/pull-list"), (admin, "/pantries/{north_id}/pull-list")] {
      expect pulled(by, path).is_empty() and pulled(by, "{path}?all=false").is_empty()
      expect pulled(by, "{path}?all=true") == [(boxes, 10, [0]), (cans, 5, [0])]
    }

    of_rice = bank.recall_all("222")
    expect pulled(north) == [(boxes, 10, [0, 10])]
    expect by_pantry(bank.progress(of_rice))
      == [("north", [20, 0, 0, 0, 20]), ("south", [8, 0, 0, 0, 8])]
    expect by_pantry(bank.progress())[1] == ("north", [35, 0, 30, 5, 0])
  })
}

test "a report answers for later recalls, but not for later shipments" {
  with_recalled_beans(bank => {
    Bank { admin, north, north_id, boxes, .. } = bank
    bank.report_all_of_north()
    second = bank.recall_all("111")
    expect withdraw(admin, bank.recall).status() == 200
    expect pulled(north).is_empty()
    expect by_pantry(bank.progress(second))[1] == ("north", [35, 0, 30, 5, 0])

    expect withdraw(admin, second).status() == 200
    expect ship(admin, north_id, [(boxes, 2)]).status() == 201
    _ = bank.recall_all("111")
    expect pulled(north) == [(boxes, 12, [2])]
  })
}

test "a return finishes the boxes that weren't reported" {
  with_recalled_beans(bank => {
    Bank { admin, north, north_id, south_id, cans, boxes, .. } = bank
    expect report(north, [destroyed(boxes, cans, 6)]).status() == 201
    expect refusal_of(take_back(admin, north_id, [(boxes, 5)])) == too_many
    expect refusal_of(take_back(admin, south_id, [(cans, 1)])) == too_many
    once = admin.with_header("idempotency-key", "k")
    for _ in 0..2 {
      expect take_back(once, north_id, [(boxes, 4)]).status() == 201
    }

    stock = admin.get("/stock/{boxes}")
    expect (stock.int_at("on_hand"), stock.int_at("shipped")) == (10, 10)
    expect ship(admin, north_id, [(boxes, 1)]).text_at("error") == "quarantined"
    expect bank.swept() == [65, 35, 0]
    expect (bank.sweep().int_at("shipments.size"), bank.sweep().int_at("returns.size")) == (3, 1)
    expect pulled(north) == [(cans, 5, [5])]
    expect north.get("/pull-list?all=true").int_at("items.0.returned") == 4
  })
}
