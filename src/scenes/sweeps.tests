// A recall's sweep and its progress.
import json
import server/scenarios { power_loss, start }
import ../main { with_server }
import ./api {
  add_account, beans, by_pantry, counts_at, discard, handed_out, is_complete, log_in, repack,
  report, rice, ship, some_beans, take_back, upload, withdraw,
}
import ./bank { Bank, with_recalled_beans }

with scenarios

test "a sweep follows a recalled lot through two repackings to a pantry" {
  with_server(() => {
    admin = log_in("admin")
    north = add_account(admin, "pantries", "north")
    cans = admin.post("/receipts", beans).text_at("id")
    donated = `{"name":"Black beans","donor":"Corner shop","product":"111","quantity":5}`
    torn = admin.post("/receipts", donated).text_at("id")
    bags = admin.post("/receipts", rice).text_at("id")
    boxes = repack(admin, 10, [(cans, 3), (bags, 1)]).text_at("id")
    crates = repack(admin, 4, [(boxes, 2), (cans, 1), (torn, 1), (bags, 1)]).text_at("id")
    shipment = ship(admin, north, [(crates, 3), (bags, 9)]).text_at("id")
    expect discard(admin, boxes, 2).status() == 201

    recall =
      upload(admin, `[{"product":"111","lot_from":"A100","lot_to":"A200"},{"product":"9-9"}]`)
    sweep = admin.get("/recalls/{recall}/sweep")
    expect sweep.json_at("totals.affected")
      == `{"received":100,"on_hand":73,"shipped":21,"discarded":6}`
    expect sweep.json_at("totals.possibly_affected")
      == `{"received":5,"on_hand":2,"shipped":3,"discarded":0}`
    expect sweep.int_at("stock.affected.size") == 2
    expect sweep.text_at("stock.affected.1.id") == crates
    expect sweep.text_at("stock.possibly_affected.0.id") == torn
    expect sweep.text_at("stock.clear.0.id") == bags
    expect sweep.json_at("repackings.1.through") == json.encode([boxes, cans, torn])
    expect sweep.int_at("shipments.size") == 1
    expect sweep.text_at("shipments.0.shipment") == shipment
    expect sweep.text_at("shipments.0.pantry_name") == "north"
    expect sweep.text_at("recall.id") == recall
    expect sweep.text_at("repackings.1.name") == "Family box"
    expect sweep.text_at("receipts.1.name") == "Black beans"
    expect sweep.text_at("receipts.1.donor") == "Corner shop"
    expect sweep.json_at("never_received") == `["9-9"]`
  })
}

test "a sweep lists the returns that aren't clear, and keeps their shipments" {
  with_recalled_beans(bank => {
    Bank { admin, north_id, bags, boxes, .. } = bank
    before = bank.sweep()
    expect before.json_at("returns") == "[]"
    expect ship(admin, north_id, [(bags, 9)]).status() == 201
    id = take_back(admin, north_id, [(bags, 2), (boxes, 4)]).text_at("id")

    sweep = bank.sweep()
    expect sweep.json_at("shipments") == before.json_at("shipments")
    expect sweep.int_at("returns.size") == 1 and sweep.int_at("returns.0.quantity") == 4
    expect ["return", "pantry", "pantry_name", "stock", "verdict"].map(
      name => sweep.text_at("returns.0.{name}")
    ) == [id, north_id, "north", boxes, "affected"]
    expect sweep.json_at("returns.0.cancelled") == "false"
  })
}

// ## Progress

test "a recall is complete while it's accepted and nothing is outstanding or on hand" {
  with_recalled_beans(bank => {
    Bank { admin, south, north_id, cans, boxes, .. } = bank
    expect take_back(admin, north_id, [(boxes, 10), (cans, 5)]).status() == 201
    expect report(south, [handed_out(boxes, cans, 4)]).status() == 201
    progress = bank.progress()
    expect by_pantry(progress) == [("north", [35, 35, 0, 0, 0]), ("south", [12, 0, 0, 12, 0])]
    expect counts_at(progress, "totals") == [47, 35, 0, 12, 0]
    expect progress.int_at("on_hand") == 88 and not is_complete(progress)

    expect discard(admin, boxes, 16).status() == 201 and discard(admin, cans, 40).status() == 201
    expect is_complete(bank.progress())
    power_loss()
    start([])
    expect is_complete(bank.progress()) and bank.swept() == [0, 12, 88]
    expect not is_complete(bank.progress(upload(admin, some_beans)))  // It's a draft.

    late = `{"name":"Beans","product":"111","lot":"A160","quantity":7}`
    id = admin.post("/receipts", late).text_at("id")
    expect not is_complete(bank.progress())
    expect discard(admin, id, 7).status() == 201 and is_complete(bank.progress())
    expect withdraw(admin, bank.recall).status() == 200 and not is_complete(bank.progress())
    expect bank.progress("nothing").status() == 404
  })
}

test "progress breaks a tie by name, and leaves out a pantry that was sent only clear food" {
  with_recalled_beans(bank => {
    Bank { admin, bags, boxes, .. } = bank
    expect withdraw(admin, bank.recall).status() == 200
    expect ship(admin, add_account(admin, "pantries", "east"), [(boxes, 4)]).status() == 201
    expect ship(admin, add_account(admin, "pantries", "west"), [(bags, 4)]).status() == 201
    expect by_pantry(bank.progress()).map(each => each.0) == ["north", "east", "south"]
  })
}
