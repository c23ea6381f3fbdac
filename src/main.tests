// These tests run the real server on a simulated network, disk and clock.
import json
import tasks
import server/scenarios { kill, power_loss, Reply, start, TestClient, wait }
import ./scenes/api {
  accept, add_account, Answer, beans, by_pantry, cancel_report, cancel_return, correct_return,
  counts_at, destroyed, discard, donate, expect_line_refused, handed_out, is_complete,
  is_quarantined, log_in, on_hand, pulled, refusal_of, repack, report, rice, ship, some_beans,
  take_back, too_many, unpack, upload, upload_both_ways, verdicts, whereabouts, withdraw,
}
import ./scenes/bank { Bank, with_recalled_beans }

const admin_settings: [Text] = ["ADMIN_NAME=admin", "ADMIN_PASSWORD=admin password"]

pub fn with_server(scene: fn()) { scenarios.run(main, settings: admin_settings, scene) }

test "a recall is uploaded as a draft, accepted, and withdrawn for good" with scenarios {
  with_server(() => {
    admin = log_in("admin")
    id = upload(admin, some_beans)
    expect admin.get("/recalls/{id}").json_at("lines") == some_beans
    expect admin.get("/recalls").text_at("recalls.0.status") == "draft"

    accepted = accept(admin, id)
    expect accepted.text_at("status") == "accepted"
    wait(1h)
    expect accept(admin, id).body == accepted.body
    expect withdraw(admin, id).text_at("status") == "withdrawn"
    expect accept(admin, id).status() == 409
    expect accept(admin, "nothing").status() == 404
  })
}

test "a recall with a bad line is refused whole, and the reply says which" with scenarios {
  with_server(() => {
    admin = log_in("admin")
    lines = `[{"product":"111"},{"product":"111","lot_from":"A2","lot_to":"A1"}]`
    reply = admin.post("/recalls", "\{\"title\":\"Listeria\",\"lines\":{lines}}")
    expect (reply.status(), reply.text_at("field")) == (400, "lines[1]")
    expect admin.post("/recalls", `{"title":"Listeria","lines":[]}`).status() == 400
    expect admin.get("/recalls").int_at("recalls.size") == 0
  })
}

test "accepting a recall quarantines its boxes, and donations that come later" with scenarios {
  with_server(() => {
    admin = log_in("admin")
    north = add_account(admin, "pantries", "north")
    cans = admin.post("/receipts", beans).text_at("id")
    bags = admin.post("/receipts", rice).text_at("id")
    boxes = repack(admin, 10, [(cans, 3), (bags, 1)]).text_at("id")
    recall = upload(admin, some_beans)
    expect ship(admin, north, [(boxes, 1)]).status() == 201  // A draft holds nothing.

    expect accept(admin, recall).status() == 200
    late = admin.post("/receipts", `{"name":"Beans","product":"0111","quantity":5}`).text_at("id")
    for id in [cans, boxes, late] {
      expect ship(admin, north, [(bags, 1), (id, 1)]).text_at("error") == "quarantined"
      expect repack(admin, 1, [(bags, 1), (id, 1)]).text_at("error") == "quarantined"
      expect discard(admin, id, 1).status() == 201
    }

    // Unpacking saves the rice, and the beans stay held.
    expect unpack(admin, boxes, 8).status() == 204
    expect ship(admin, north, [(bags, 98)]).status() == 201
    expect admin.get("/stock/{cans}").text_at("contents.0.held_by.0") == recall
  })
}

test "withdrawing a recall frees only what no other covers" with scenarios {
  with_server(() => {
    admin = log_in("admin")
    cans = admin.post("/receipts", beans).text_at("id")
    bags = admin.post("/receipts", rice).text_at("id")
    first = upload(admin, `[{"product":"111"},{"product":"222"}]`)
    second = upload(admin, some_beans)
    for recall in [first, second] { expect accept(admin, recall).status() == 200 }

    for _ in 0..2 { expect withdraw(admin, first).status() == 200 }
    expect is_quarantined(admin, cans) and not is_quarantined(admin, bags)
    expect withdraw(admin, second).status() == 200
    expect not is_quarantined(admin, cans)
  })
}

test "one recall is withdrawn as another is accepted, and the stock ends up held" with scenarios {
  with_server(() => {
    admin = log_in("admin")
    cans = admin.post("/receipts", beans).text_at("id")
    (first, second) = (upload(admin, some_beans), upload(admin, some_beans))
    expect accept(admin, first).status() == 200
    statuses = simulate(only: [], () => tasks.map_index(2, i => {
      if i == 0 { withdraw(admin, first).status() } else { accept(admin, second).status() }
    }))

    expect statuses == [200, 200] and is_quarantined(admin, cans)
  })
}

test "a shipment that races a recall is refused, or else is on the pull list" with scenarios {
  with_server(() => {
    admin = log_in("admin")
    north = add_account(admin, "pantries", "north")
    cans = admin.post("/receipts", beans).text_at("id")
    recall = upload(admin, some_beans)
    statuses = simulate(only: [], () => tasks.map_index(3, i => {
      if i == 1 { accept(admin, recall).status() } else { ship(admin, north, [(cans, 7)]).status() }
    }))

    sent = 7 * statuses.count(status => status == 201)
    expect statuses[1] == 200 and [statuses[0], statuses[2]].all(status => status is 201 | 409)
    expect on_hand(admin, cans) == 100 - sent
    list = admin.get("/pantries/{north}/pull-list")
    expect (if list.int_at("items.size") == 0 { 0 } else { list.int_at("items.0.quantity") })
      == sent
    expect ship(admin, north, [(cans, 7)]).text_at("error") == "quarantined"
  })
}

test "a label's lot and date are judged as they were sent, before and after a power loss"
    with scenarios {
  with_server(() => {
    admin = log_in("admin")
    labels = [
      (`"lot":"a-0150","date":"2027-02-01"`, "affected"),
      (`"lot":"A150"`, "possibly_affected"),
      (`"lot":null,"date":"2027-02-01"`, "possibly_affected"),
      (`"lot":"","date":"2027-02-01"`, "possibly_affected"),
      (`"lot":"A3?0","date":"2027-02-01"`, "possibly_affected"),
      (`"lot":"A300","date":"2027-02-01"`, "clear"),
      (`"lot":"A150","date":"2027-03-01"`, "clear"),
    ]

    ids = labels.map(((label, _)) => {
      admin.post("/receipts", "\{\"name\":\"Beans\",\"product\":\"111\",\"quantity\":1,{label}}")
        .text_at("id")
    })

    file = "product,lot_from,lot_to,date_from,date_to\n111,A100,A200,2027-02-01,2027-02-28\n"
    recall = admin.post("/recalls/csv?title=Listeria", file, :text).text_at("id")
    expect accept(admin, recall).status() == 200
    for _ in 0..2 {
      sweep = admin.get("/recalls/{recall}/sweep")
      for at, (_, verdict) in labels {
        expect sweep.json_at("stock.{verdict}").contains(ids[at])
        expect is_quarantined(admin, ids[at]) == (verdict != "clear")
      }

      power_loss()
      start([])
    }
  })
}

test "a sweep follows a recalled lot through two repackings to a pantry" with scenarios {
  with_server(() => {
    admin = log_in("admin")
    north = add_account(admin, "pantries", "north")
    cans = admin.post("/receipts", beans).text_at("id")
    donated = `{"name":"Black beans","donor":"Corner shop","product":"111","quantity":5}`
    torn = admin.post("/receipts", donated).text_at("id")
    bags = admin.post("/receipts", rice).text_at("id")
    boxes = repack(admin, 10, [(cans, 3), (bags, 1)]).text_at("id")
    crates = repack(admin, 4, [(boxes, 2), (cans, 1), (torn, 1), (bags, 1)]).text_at("id")
    shipment = ship(admin, north, [(crates, 3), (bags, 9)]).text_at("id")
    expect discard(admin, boxes, 2).status() == 201

    recall =
      upload(admin, `[{"product":"111","lot_from":"A100","lot_to":"A200"},{"product":"9-9"}]`)
    sweep = admin.get("/recalls/{recall}/sweep")
    expect sweep.json_at("totals.affected")
      == `{"received":100,"on_hand":73,"shipped":21,"discarded":6}`
    expect sweep.json_at("totals.possibly_affected")
      == `{"received":5,"on_hand":2,"shipped":3,"discarded":0}`
    expect sweep.int_at("stock.affected.size") == 2
    expect sweep.text_at("stock.affected.1.id") == crates
    expect sweep.text_at("stock.possibly_affected.0.id") == torn
    expect sweep.text_at("stock.clear.0.id") == bags
    expect sweep.json_at("repackings.1.through") == json.encode([boxes, cans, torn])
    expect sweep.int_at("shipments.size") == 1
    expect sweep.text_at("shipments.0.shipment") == shipment
    expect sweep.text_at("shipments.0.pantry_name") == "north"
    expect sweep.text_at("recall.id") == recall
    expect sweep.text_at("repackings.1.name") == "Family box"
    expect sweep.text_at("receipts.1.name") == "Black beans"
    expect sweep.text_at("receipts.1.donor") == "Corner shop"
    expect sweep.json_at("never_received") == `["9-9"]`
  })
}

test "a pantry's pull list has its own recalled food, while a recall covers it" with scenarios {
  with_server(() => {
    admin = log_in("admin")
    north_id = add_account(admin, "pantries", "north")
    south_id = add_account(admin, "pantries", "south")
    (north, south) = (log_in("north"), log_in("south"))
    cans = admin.post("/receipts", beans).text_at("id")
    bags = admin.post("/receipts", rice).text_at("id")
    boxes = repack(admin, 10, [(cans, 3), (bags, 1)]).text_at("id")
    for quantity in [2, 5] {
      expect ship(admin, north_id, [(boxes, quantity), (bags, 1)]).status() == 201
    }

    expect ship(admin, south_id, [(bags, 1)]).status() == 201

    by_lot = upload(admin, some_beans)
    by_date = upload(admin, `[{"product":"111","date_to":"2027-06-30"}]`)
    expect north.get("/pull-list").int_at("items.size") == 0
    for recall in [by_lot, by_date] { expect accept(admin, recall).status() == 200 }

    list = north.get("/pull-list")
    expect list.int_at("items.size") == 1 and list.text_at("items.0.stock") == boxes
    expect list.int_at("items.0.quantity") == 7 and list.int_at("items.0.shipments.size") == 2
    expect list.text_at("items.0.verdict") == "affected"
    expect list.int_at("items.0.look_for.size") == 1
      and list.int_at("items.0.look_for.0.units") == 3
    expect list.int_at("items.0.look_for.0.recalls.size") == 2
    expect list.text_at("items.0.look_for.0.recalls.0.title") == "Listeria"
    expect admin.get("/pantries/{north_id}/pull-list").body == list.body

    expect south.get("/pull-list").body == `{"pantry":"south","items":[]}`
    expect south.get("/pantries/{north_id}/pull-list").status() == 403
    expect admin.get("/pull-list").status() == 403

    expect withdraw(admin, by_lot).status() == 200
    expect north.get("/pull-list").text_at("items.0.verdict") == "possibly_affected"
    expect withdraw(admin, by_date).status() == 200
    expect north.get("/pull-list").int_at("items.size") == 0
  })
}

test "a recall is uploaded as CSV" with scenarios {
  with_server(() => {
    admin = log_in("admin")
    file = "\u{feff}lot_from,lot_to,product\r\nA100, A200,111\r\n,,0222\r\n,,\r\n"
    id = admin.post("/recalls/csv?title=Listeria", file, :text).text_at("id")
    expect admin.get("/recalls/{id}").json_at("lines")
      == `[{"product":"111","lot_from":"A100","lot_to":"A200"},{"product":"0222"}]`
  })
}

test "a CSV file that could be misread is refused" with scenarios {
  with_server(() => {
    admin = log_in("admin")
    files = [
      "",
      "product\n",
      "product,lot\n111,A1\n",
      "product,lot_from\n111\n",
      "product,lot_from\n,A1\n",
      "product\n4.1303E+10\n",
      "product,date_to\n111,1/2/27\n",
    ]

    for file in files {
      expect admin.post("/recalls/csv?title=Listeria", file, :text).status() == 400
    }

    backward = "product,lot_from,lot_to\n111,A1,A2\n111,A2,A1\n"
    expect admin.post("/recalls/csv?title=Listeria", backward, :text).contains("line 3")
    expect admin.get("/recalls").int_at("recalls.size") == 0
  })
}

test "a CSV file that's too long or isn't text is refused, and never cut short" with scenarios {
  set_time_limit(120s)
  with_server(() => {
    admin = log_in("admin")
    path = "/recalls/csv?title=Listeria"
    expect admin.post(path, "product\n{"1\n".repeat(10_001)}", :text).status() == 400
    expect admin.call_with_bytes("POST", path, concat(["product\n111\n", [0xff]])).status() == 400
    expect admin.get("/recalls").int_at("recalls.size") == 0
  })
}

// What's in force isn't saved, so it has to follow the recalls through every fault.
test "whatever fails, stock is held just while its recall is accepted" with scenarios {
  with_server(() => {
    admin = log_in("admin")
    stock = [beans, rice, beans.replace("111", "333")].map(body => {
      admin.post("/receipts", body).text_at("id")
    })

    recalls = ["111", "222", "333"].map(product => upload(admin, "[\{\"product\":\"{product}\"}]"))
    for recall in recalls[1..] { expect accept(admin, recall).status() == 200 }
    _ = simulate(() => [accept(admin, recalls[0]), withdraw(admin, recalls[1])])
    for at, recall in recalls {
      status = admin.get("/recalls/{recall}").text_at("recall.status")
      expect is_quarantined(admin, stock[at]) == (status == "accepted")
    }
  })
}

test "the server starts on a full disk, with its recalls in force" with scenarios {
  with_recalled_beans(bank => {
    kill()
    scenarios.set_disk_fault(:full)
    start([])
    expect is_quarantined(bank.admin, bank.boxes) and not is_quarantined(bank.admin, bank.bags)
  })
}

test "a donation whose product code is a placeholder is refused" with scenarios {
  with_server(() => {
    admin = log_in("admin")
    for product in ["unknown", "N/A", " none ", "0 none", "", "000"] {
      reply = admin.post("/receipts", beans.replace("111", product))
      expect reply.status() == 400 and reply.text_at("field") == "product"
    }

    expect admin.post("/receipts", beans.replace("111", "BANANA-1")).status() == 201
    expect admin.get("/stock").int_at("stock.size") == 1
  })
}

const months = `[{"product":"111","lot_from":"JAN15","lot_to":"MAR20"}]`

test "a recall of JAN15 to MAR20 holds and pulls FEB01" with scenarios {
  with_server(() => {
    admin = log_in("admin")
    north = add_account(admin, "pantries", "north")
    ids = ["JAN14", "JAN20", "FEB01", "APR01"].map(lot => donate(admin, "111", lot).text_at("id"))
    expect ship(admin, north, [(ids[2], 4)]).status() == 201

    recall = upload(admin, months)
    expect verdicts(admin, recall, ids)
      == ["possibly_affected", "affected", "possibly_affected", "possibly_affected"]
    expect admin.get("/recalls/{recall}/sweep").json_at("totals.possibly_affected")
      == `{"received":30,"on_hand":26,"shipped":4,"discarded":0}`

    expect accept(admin, recall).status() == 200
    expect ship(admin, north, [(ids[2], 1)]).text_at("error") == "quarantined"
    list = log_in("north").get("/pull-list")
    expect (list.text_at("items.0.stock"), list.int_at("items.0.quantity")) == (ids[2], 4)
  })
}

test "a recall with a line for each month clears the other months" with scenarios {
  with_server(() => {
    admin = log_in("admin")
    ids = ["FEB01", "JAN14", "MAR01"].map(lot => donate(admin, "111", lot).text_at("id"))
    file = "product,lot_from,lot_to\n111,JAN15,JAN31\n111,FEB01,FEB28\n"
    recall = admin.post("/recalls/csv?title=Listeria", file, :text).text_at("id")
    expect verdicts(admin, recall, ids) == ["affected", "clear", "clear"]
  })
}

test "a donation with a mistyped year is refused" with scenarios {
  with_server(() => {
    admin = log_in("admin")
    for date in ["0027-02-01", "1999-12-31", "2100-01-01"] {
      reply = donate(admin, "111", "A150", date)
      expect reply.status() == 400 and reply.text_at("field") == "date"
    }

    for date in ["2000-01-01", "2099-12-31"] {
      expect donate(admin, "111", "A150", date).status() == 201
    }

    expect admin.get("/stock").int_at("stock.size") == 2
  })
}

test "a recall with a mistyped year is refused whole, as JSON or CSV" with scenarios {
  with_server(() => {
    admin = log_in("admin")
    for field in ["date_from", "date_to"] {
      for date in ["0027-01-01", "1999-12-31", "2100-01-01"] {
        expect_line_refused(admin, [(field, date)])
      }
    }

    expect admin.get("/recalls").int_at("recalls.size") == 0
    (as_json, as_csv) =
      upload_both_ways(admin, [("date_from", "2000-01-01"), ("date_to", "2099-12-31")])
    expect as_json.status() == 201 and as_csv.status() == 201
  })
}

test "a donation's product code needs a digit, and a recall's doesn't" with scenarios {
  with_server(() => {
    admin = log_in("admin")
    for product in ["no barcode", "torn", "BANANA"] {
      reply = admin.post("/receipts", beans.replace("111", product))
      expect reply.status() == 400 and reply.text_at("field") == "product"
    }

    for product in ["APPLES-1", "APPLES-0", "0-APPLES"] {
      expect admin.post("/receipts", beans.replace("111", product)).status() == 201
    }

    expect admin.get("/stock").int_at("stock.size") == 3
    expect admin.post("/recalls", `{"title":"Torn","lines":[{"product":"torn"}]}`).status() == 201
  })
}

test "a recall's lots may start at all zeros, if they end at a lot of that pattern" with scenarios {
  with_server(() => {
    admin = log_in("admin")
    ids = ["050", "100", "000", "A50"].map(lot => donate(admin, "111", lot).text_at("id"))
    (as_json, as_csv) = upload_both_ways(admin, [("lot_from", "000"), ("lot_to", "099")])
    for reply in [as_json, as_csv] {
      expect reply.status() == 201
      expect verdicts(admin, reply.text_at("id"), ids)
        == ["affected", "clear", "possibly_affected", "possibly_affected"]
      power_loss()
      start([])
    }

    expect upload_both_ways(admin, [("lot_from", "0"), ("lot_to", "500")]).0.status() == 201
    expect_line_refused(admin, [("lot_from", "000"), ("lot_to", "000")])
    expect_line_refused(admin, [("lot_from", "000"), ("lot_to", "A99")])
    expect_line_refused(admin, [("lot_from", "000")])
    expect_line_refused(admin, [("lot_to", "000")])
  })
}

// The folder's own passwords were hashed outside the tests, so this adds the admin ann.
pub fn with_old_data(folder: [(Str, [u8])], scene: fn()) {
  paths = folder.map(file => "data/{file.0}")
  files = List.filled_by(folder.size, i => (paths[i][..], folder[i].1))
  new_admin: [Str] = ["ADMIN_NAME=ann", "ADMIN_PASSWORD=ann password"]
  scenarios.run(main, settings: new_admin, files: files, scene)
}

test "returned food is on hand again, and is held while it's recalled" with scenarios {
  with_recalled_beans(bank => {
    Bank { admin, north_id, boxes, .. } = bank
    expect bank.swept() == [53, 47, 0]
    expect take_back(admin, north_id, [(boxes, 1), (boxes, 3)]).status() == 201
    stock = admin.get("/stock/{boxes}")
    expect (stock.int_at("on_hand"), stock.int_at("shipped")) == (10, 10)
    expect bank.swept() == [65, 35, 0]
    expect ship(admin, north_id, [(boxes, 1)]).text_at("error") == "quarantined"
    expect repack(admin, 1, [(boxes, 1)]).text_at("error") == "quarantined"

    expect withdraw(admin, bank.recall).status() == 200
    expect take_back(admin, north_id, [(boxes, 6)]).status() == 201
    expect ship(admin, north_id, [(boxes, 16)]).status() == 201
  })
}

test "a return is saved whole or not at all, and only of what that pantry has" with scenarios {
  with_recalled_beans(bank => {
    Bank { admin, north_id, south_id, cans, boxes, .. } = bank
    expect refusal_of(take_back(admin, north_id, [(cans, 5), (boxes, 6), (boxes, 5)])) == too_many
    expect refusal_of(take_back(admin, south_id, [(cans, 1)])) == too_many
    expect take_back(admin, south_id, [(boxes, 5)]).text_at("field") == "stock.{boxes}"
    expect take_back(admin, north_id, [(cans, 5), ("nothing", 1)]).status() == 404
    expect take_back(admin, "nobody", [(cans, 1)]).status() == 404
    expect take_back(admin, north_id, []).status() == 400
    expect take_back(bank.north, north_id, [(cans, 1)]).status() == 403
    expect bank.swept() == [53, 47, 0]

    expect take_back(admin, south_id, [(boxes, 4)]).status() == 201
    expect refusal_of(take_back(admin, south_id, [(boxes, 1)])) == too_many
  })
}

test "a sweep lists the returns that aren't clear, and keeps their shipments" with scenarios {
  with_recalled_beans(bank => {
    Bank { admin, north_id, bags, boxes, .. } = bank
    before = bank.sweep()
    expect before.json_at("returns") == "[]"
    expect ship(admin, north_id, [(bags, 9)]).status() == 201
    id = take_back(admin, north_id, [(bags, 2), (boxes, 4)]).text_at("id")

    sweep = bank.sweep()
    expect sweep.json_at("shipments") == before.json_at("shipments")
    expect sweep.int_at("returns.size") == 1 and sweep.int_at("returns.0.quantity") == 4
    expect ["return", "pantry", "pantry_name", "stock", "verdict"].map(
      name => sweep.text_at("returns.0.{name}")
    ) == [id, north_id, "north", boxes, "affected"]
    expect sweep.json_at("returns.0.cancelled") == "false"
  })
}

test "a report is saved once for each key, and listed for its pantry, newest first" with scenarios {
  with_recalled_beans(bank => {
    Bank { admin, north, north_id, cans, boxes, .. } = bank
    sweep = bank.sweep().body
    answers: List<Answer> = [
      destroyed(boxes, cans, 2),
      handed_out(boxes, cans, 3),
      destroyed(boxes, cans, 4),
    ]
    sent = List.filled_by(2, _ => report(north.with_header("idempotency-key", "k"), answers))
    expect sent.all(reply => reply.status() == 201) and sent[0].body == sent[1].body

    ann_id = add_account(admin, "coordinators", "ann")
    path = "/pantries/{north_id}/reports"
    ann = log_in("ann").with_header("idempotency-key", "k")
    for _ in 0..2 {
      expect report(ann, [destroyed(cans, cans, 1)], path).status() == 201
    }

    expect admin.delete("/coordinators/{ann_id}").status() == 204

    first = north.get("/reports?limit=1")
    expect first.int_at("reports.size") == 1 and first.text_at("reports.0.by") == "ann"
    rest = north.get("/reports?from={first.text_at("next")}")
    expect rest.int_at("reports.size") == 1 and rest.text_at("reports.0.by") == "north"
    expect rest.text_at("reports.0.id") == sent[0].text_at("id")
    expect rest.json_at("reports.0.items") == json.encode(answers)
    expect rest.text_at("reports.0.at").starts_with("2027-03-01T09")
    expect admin.get(path).body == north.get("/reports").body
    expect bank.south.get("/reports?from={first.text_at("next")}").body == `{"reports":[]}`
    expect bank.sweep().body == sweep
  })
}

test "a report is refused whole, and doesn't say why its food wasn't found" with scenarios {
  with_recalled_beans(bank => {
    Bank { admin, north, south, south_id, cans, bags, boxes, .. } = bank
    expect refusal_of(report(north, [destroyed(boxes, cans, 6), handed_out(boxes, cans, 5)]))
      == too_many

    _ = upload(admin, `[{"product":"222"}]`)  // A draft covers nothing.
    later = admin.post("/receipts", beans).text_at("id")
    refusals = [
      report(north, [destroyed("nothing", cans, 1)]),
      report(north, [destroyed(boxes, "nothing", 1)]),
      report(north, [destroyed(boxes, bags, 1)]),
      report(north, [destroyed(boxes, later, 1)]),
      report(south, [destroyed(cans, cans, 1)]),
      report(north, [destroyed(boxes, cans, 11), destroyed(boxes, bags, 1)]),
      report(admin, [destroyed(boxes, cans, 1)], "/pantries/nobody/reports"),
      admin.get("/pantries/nobody/reports"),
    ]

    expect refusals.all(reply => reply.status() == 404 and reply.body == refusals[0].body)

    one = destroyed(boxes, cans, 1)
    expect report(north, [Answer { ..one, outcome: "lost" }]).status() == 400
    expect report(north, [Answer { ..one, quantity: 0 }]).status() == 400
    for size in [0, 201] { expect report(north, List.filled(size, one)).status() == 400 }
    expect report(north, [one], "/pantries/{south_id}/reports").status() == 403
    expect north.get("/pantries/{south_id}/reports").status() == 403
    expect north.get("/recalls/{bank.recall}/progress").status() == 403
    expect report(admin, [one]).status() == 403 and admin.get("/reports").status() == 403

    expect north.get("/reports").int_at("reports.size") == 0
    expect report(north, List.filled(10, one)).status() == 201
    expect refusal_of(report(north, [one])) == too_many
  })
}

test "a package is reported or returned, and never both" with scenarios {
  with_recalled_beans(bank => {
    Bank { admin, north, north_id, cans, bags, boxes, .. } = bank
    expect accept(admin, upload(admin, `[{"product":"222"}]`)).status() == 200
    expect report(north, [destroyed(boxes, cans, 6), handed_out(boxes, bags, 3)]).status() == 201

    // What was reported stays so, though it's no longer recalled.
    expect withdraw(admin, bank.recall).status() == 200
    expect refusal_of(take_back(admin, north_id, [(boxes, 5)])) == too_many
    expect take_back(admin, north_id, [(boxes, 4)]).status() == 201
    expect refusal_of(report(north, [destroyed(boxes, bags, 4)])) == too_many
    expect report(north, [destroyed(boxes, bags, 3)]).status() == 201
  })
}

test "a cancelled report counts for nothing, however often it's cancelled" with scenarios {
  with_recalled_beans(bank => {
    Bank { admin, north, south, north_id, cans, boxes, .. } = bank
    expect report(north, [destroyed(boxes, cans, 4)]).status() == 201
    id = report(north, [destroyed(boxes, cans, 1), destroyed(boxes, cans, 2)]).text_at("id")
    refusals = [
      cancel_report(south, id),
      cancel_report(south, "nothing"),
      cancel_report(admin, "nothing"),
    ]
    expect refusals.all(reply => reply.status() == 404 and reply.body == refusals[0].body)
    expect refusal_of(take_back(admin, north_id, [(boxes, 4)])) == too_many

    expect withdraw(admin, bank.recall).status() == 200
    for by in [admin, north] { expect cancel_report(by, id).status() == 200 }
    list = north.get("/reports")
    expect [0, 1].map(at => list.json_at("reports.{at}.cancelled")) == ["true", "false"]
    expect refusal_of(take_back(admin, north_id, [(boxes, 7)])) == too_many
    expect take_back(admin, north_id, [(boxes, 6)]).status() == 201
  })
}

test "a report lowers what's outstanding, and changes no count of stock" with scenarios {
  with_recalled_beans(bank => {
    Bank { north, cans, boxes, .. } = bank
    sweep = bank.sweep().body
    expect report(north, [destroyed(boxes, cans, 6), handed_out(boxes, cans, 3)]).status() == 201
    expect pulled(north) == [(boxes, 10, [1]), (cans, 5, [5])]
    list = north.get("/pull-list")
    expect list.text_at("items.0.look_for.0.receipt") == cans
    expect list.int_at("items.0.look_for.0.destroyed") == 6
    expect list.int_at("items.0.look_for.0.handed_out") == 3

    progress = bank.progress()
    expect by_pantry(progress) == [("south", [12, 0, 0, 0, 12]), ("north", [35, 0, 18, 9, 8])]
    expect progress.text_at("pantries.0.pantry") == bank.south_id
    expect counts_at(progress, "totals") == [47, 0, 18, 9, 20]
    expect progress.int_at("on_hand") == 53 and not is_complete(progress)
    expect bank.sweep().body == sweep
  })
}

test "a finished box is listed again when other food in it is recalled" with scenarios {
  with_recalled_beans(bank => {
    Bank { admin, north, north_id, cans, boxes, .. } = bank
    bank.report_all_of_north()
    for (by, path) in [(north, "/pull-list"), (admin, "/pantries/{north_id}/pull-list")] {
      expect pulled(by, path).is_empty() and pulled(by, "{path}?all=false").is_empty()
      expect pulled(by, "{path}?all=true") == [(boxes, 10, [0]), (cans, 5, [0])]
    }

    of_rice = bank.recall_all("222")
    expect pulled(north) == [(boxes, 10, [0, 10])]
    expect by_pantry(bank.progress(of_rice))
      == [("north", [20, 0, 0, 0, 20]), ("south", [8, 0, 0, 0, 8])]
    expect by_pantry(bank.progress())[1] == ("north", [35, 0, 30, 5, 0])
  })
}

test "a report answers for later recalls, but not for later shipments" with scenarios {
  with_recalled_beans(bank => {
    Bank { admin, north, north_id, boxes, .. } = bank
    bank.report_all_of_north()
    second = bank.recall_all("111")
    expect withdraw(admin, bank.recall).status() == 200
    expect pulled(north).is_empty()
    expect by_pantry(bank.progress(second))[1] == ("north", [35, 0, 30, 5, 0])

    expect withdraw(admin, second).status() == 200
    expect ship(admin, north_id, [(boxes, 2)]).status() == 201
    _ = bank.recall_all("111")
    expect pulled(north) == [(boxes, 12, [2])]
  })
}

test "a return finishes the boxes that weren't reported" with scenarios {
  with_recalled_beans(bank => {
    Bank { admin, north, north_id, south_id, cans, boxes, .. } = bank
    expect report(north, [destroyed(boxes, cans, 6)]).status() == 201
    expect refusal_of(take_back(admin, north_id, [(boxes, 5)])) == too_many
    expect refusal_of(take_back(admin, south_id, [(cans, 1)])) == too_many
    once = admin.with_header("idempotency-key", "k")
    for _ in 0..2 {
      expect take_back(once, north_id, [(boxes, 4)]).status() == 201
    }

    stock = admin.get("/stock/{boxes}")
    expect (stock.int_at("on_hand"), stock.int_at("shipped")) == (10, 10)
    expect ship(admin, north_id, [(boxes, 1)]).text_at("error") == "quarantined"
    expect bank.swept() == [65, 35, 0]
    expect (bank.sweep().int_at("shipments.size"), bank.sweep().int_at("returns.size")) == (3, 1)
    expect pulled(north) == [(cans, 5, [5])]
    expect north.get("/pull-list?all=true").int_at("items.0.returned") == 4
  })
}

test "a pantry cancels what a coordinator reported for it, and it's listed again" with scenarios {
  with_recalled_beans(bank => {
    Bank { admin, north, south, south_id, cans, boxes, .. } = bank
    id = report(admin, [handed_out(boxes, cans, 4)], "/pantries/{south_id}/reports").text_at("id")
    expect pulled(south).is_empty()
    list = south.get("/reports")
    expect list.int_at("reports.size") == 1 and list.text_at("reports.0.id") == id
    expect list.text_at("reports.0.by") == "admin"
    expect north.get("/reports").int_at("reports.size") == 0

    expect cancel_report(north, id).status() == 404
    for _ in 0..2 { expect cancel_report(south, id).status() == 200 }
    expect south.get("/reports").json_at("reports.0.cancelled") == "true"
    expect pulled(south) == [(boxes, 4, [4])]
    expect take_back(admin, south_id, [(boxes, 4)]).status() == 201
  })
}

test "a recall is complete while it's accepted and nothing is outstanding or on hand"
    with scenarios {
  with_recalled_beans(bank => {
    Bank { admin, south, north_id, cans, boxes, .. } = bank
    expect take_back(admin, north_id, [(boxes, 10), (cans, 5)]).status() == 201
    expect report(south, [handed_out(boxes, cans, 4)]).status() == 201
    progress = bank.progress()
    expect by_pantry(progress) == [("north", [35, 35, 0, 0, 0]), ("south", [12, 0, 0, 12, 0])]
    expect counts_at(progress, "totals") == [47, 35, 0, 12, 0]
    expect progress.int_at("on_hand") == 88 and not is_complete(progress)

    expect discard(admin, boxes, 16).status() == 201 and discard(admin, cans, 40).status() == 201
    expect is_complete(bank.progress())
    power_loss()
    start([])
    expect is_complete(bank.progress()) and bank.swept() == [0, 12, 88]
    expect not is_complete(bank.progress(upload(admin, some_beans)))  // It's a draft.

    late = `{"name":"Beans","product":"111","lot":"A160","quantity":7}`
    id = admin.post("/receipts", late).text_at("id")
    expect not is_complete(bank.progress())
    expect discard(admin, id, 7).status() == 201 and is_complete(bank.progress())
    expect withdraw(admin, bank.recall).status() == 200 and not is_complete(bank.progress())
    expect bank.progress("nothing").status() == 404
  })
}

test "progress breaks a tie by name, and leaves out a pantry that was sent only clear food"
    with scenarios {
  with_recalled_beans(bank => {
    Bank { admin, bags, boxes, .. } = bank
    expect withdraw(admin, bank.recall).status() == 200
    expect ship(admin, add_account(admin, "pantries", "east"), [(boxes, 4)]).status() == 201
    expect ship(admin, add_account(admin, "pantries", "west"), [(bags, 4)]).status() == 201
    expect by_pantry(bank.progress()).map(each => each.0) == ["north", "east", "south"]
  })
}

test "when two reports and a return want the same boxes, only one gets them" with scenarios {
  with_recalled_beans(bank => {
    Bank { admin, north, north_id, cans, boxes, .. } = bank
    statuses = simulate(only: [], () => tasks.map_index(3, i => match i {
      0 => report(north, [destroyed(boxes, cans, 6)]).status()
      1 => report(admin, [handed_out(boxes, cans, 6)], "/pantries/{north_id}/reports").status()
      else => take_back(admin, north_id, [(boxes, 6)]).status()
    }))

    expect statuses.sorted() == [201, 409, 409]
    expect pulled(north)[0] == (boxes, 10, [4])
  })
}

test "a report that's cancelled twice at once, as a return arrives, is undone once" with scenarios {
  with_recalled_beans(bank => {
    Bank { admin, north, north_id, cans, boxes, .. } = bank
    expect report(north, [destroyed(boxes, cans, 5)]).status() == 201
    id = report(north, [destroyed(boxes, cans, 4)]).text_at("id")
    statuses = simulate(only: [], () => tasks.map_index(3, i => match i {
      0 => cancel_report(north, id).status()
      1 => cancel_report(admin, id).status()
      else => take_back(admin, north_id, [(boxes, 3)]).status()
    }))

    expect statuses == [200, 200, 201] or statuses == [200, 200, 409]
    expect pulled(north)[0] == (boxes, 10, [if statuses[2] == 201 { 2 } else { 5 }])
  })
}

fn Bank.answer_once(self, is_report: Bool) -> Reply {
  if is_report {
    report(@north.with_header("idempotency-key", "a"), [
      destroyed(@boxes, @cans, 1),
      handed_out(@boxes, @cans, 2),
    ])
  } else {
    take_back(@admin.with_header("idempotency-key", "b"), @north_id, [(@boxes, 1), (@boxes, 1)])
  }
}

test "whatever fails, a report or a return is kept, and a retry counts it once" with scenarios {
  with_recalled_beans(bank => {
    replies = simulate(() => tasks.map_index(2, i => bank.answer_once(i == 0)))
    if replies[0].end is :status(201) {
      expect bank.north.get("/reports").int_at("reports.size") == 1
    }

    if replies[1].end is :status(201) { expect bank.swept() == [59, 41, 0] }

    for is_report in [true, false] { expect bank.answer_once(is_report).status() == 201 }
    expect by_pantry(bank.progress())[0] == ("north", [35, 6, 3, 6, 20])
  })
}

test "a cancelled return's food is back at its pantry, though it's quarantined" with scenarios {
  with_recalled_beans(bank => {
    Bank { admin, north, north_id, cans, boxes, .. } = bank
    shipments = bank.sweep().json_at("shipments")
    list = north.get("/pull-list").body
    id = take_back(admin, north_id, [(boxes, 4)]).text_at("id")
    expect bank.swept() == [65, 35, 0] and bank.swept_returns() == [(id, false)]

    reply = cancel_return(admin, id)
    expect reply.status() == 200
    expect reply.body == json.object().put("id", id).put("cancelled", true).finish()
    expect whereabouts(admin, boxes) == (6, 14)
    expect ship(admin, north_id, [(boxes, 1)]).text_at("error") == "quarantined"
    expect bank.swept() == [53, 47, 0] and bank.swept_returns() == [(id, true)]
    sweep = bank.sweep()
    expect sweep.int_at("shipments.size") == 3 and sweep.json_at("shipments") == shipments
    expect sweep.int_at("returns.0.quantity") == 4
    expect pulled(north) == [(boxes, 10, [10]), (cans, 5, [5])]
    expect north.get("/pull-list").int_at("items.0.returned") == 0
    expect north.get("/pull-list").body == list
  })
}

test "a return from the wrong pantry is cancelled, and recorded again" with scenarios {
  with_recalled_beans(bank => {
    Bank { admin, north, south, north_id, south_id, cans, boxes, .. } = bank
    wrong = take_back(admin, south_id, [(boxes, 4)]).text_at("id")
    expect pulled(south).is_empty()
    expect cancel_return(admin, wrong).status() == 200
    right = take_back(admin, north_id, [(boxes, 4)]).text_at("id")

    expect pulled(south) == [(boxes, 4, [4])]
    expect pulled(north) == [(boxes, 10, [6]), (cans, 5, [5])]
    progress = bank.progress()
    expect by_pantry(progress) == [("north", [35, 12, 0, 0, 23]), ("south", [12, 0, 0, 0, 12])]
    expect progress.int_at("on_hand") == 65
    expect bank.swept_returns() == [(right, false), (wrong, true)]
  })
}

test "a return is undone whole and once, however often it's cancelled" with scenarios {
  with_recalled_beans(bank => {
    Bank { admin, north, north_id, cans, boxes, .. } = bank
    first = take_back(admin, north_id, [(boxes, 2), (cans, 5)]).text_at("id")
    second = take_back(admin, north_id, [(boxes, 3)]).text_at("id")
    for time in 1..=3 {
      if time == 3 {
        kill()
        start([])
      }

      expect cancel_return(admin, first).status() == 200
      expect whereabouts(admin, boxes) == (9, 11) and whereabouts(admin, cans) == (35, 5)
      expect pulled(north) == [(boxes, 10, [7]), (cans, 5, [5])]
      list = north.get("/pull-list")
      expect (list.int_at("items.0.returned"), list.int_at("items.1.returned")) == (3, 0)
      expect bank.swept_returns() == [(first, true), (first, true), (second, false)]
    }
  })
}

test "cancelling a return keeps the pantry's reports, and lets it report the rest" with scenarios {
  with_recalled_beans(bank => {
    Bank { admin, north, north_id, cans, boxes, .. } = bank
    expect report(north, [destroyed(boxes, cans, 6)]).status() == 201
    id = take_back(admin, north_id, [(boxes, 4)]).text_at("id")
    expect pulled(north) == [(cans, 5, [5])]

    expect cancel_return(admin, id).status() == 200
    expect pulled(north) == [(boxes, 10, [4]), (cans, 5, [5])]
    expect north.get("/pull-list").int_at("items.0.look_for.0.destroyed") == 6
    expect north.get("/reports").json_at("reports.0.cancelled") == "false"
    expect report(north, [handed_out(boxes, cans, 4)]).status() == 201
    expect refusal_of(take_back(admin, north_id, [(boxes, 1)])) == too_many
  })
}

test "a pantry can't cancel a return, and only a return's id is found" with scenarios {
  with_recalled_beans(bank => {
    Bank { admin, north, south, north_id, boxes, .. } = bank
    id = take_back(admin, north_id, [(boxes, 4)]).text_at("id")
    for by in [north, south] {
      expect cancel_return(by, id).status() == 403 and cancel_return(by, "nothing").status() == 403
    }

    shipment = bank.sweep().text_at("shipments.0.shipment")
    others: [Text] = ["nothing", shipment, north_id, boxes, id[..8]]
    for other in others { expect cancel_return(admin, other).status() == 404 }
    expect bank.swept() == [65, 35, 0] and bank.swept_returns() == [(id, false)]
  })
}

test "a return isn't cancelled, even in part, once its packages have left the shelves"
    with scenarios {
  way = each(0..4)
  with_recalled_beans(bank => {
    Bank { admin, north_id, south_id, cans, boxes, .. } = bank
    id = take_back(admin, north_id, [(cans, 5), (boxes, 2), (boxes, 2)]).text_at("id")
    expect withdraw(admin, bank.recall).status() == 200
    _ = match way {
      0 => discard(admin, boxes, 7)
      1 => unpack(admin, boxes, 7)
      2 => repack(admin, 1, [(boxes, 7)])
      else => ship(admin, south_id, [(boxes, 7)])
    }

    expect on_hand(admin, boxes) == 3
    before = (bank.sweep().body, bank.progress().body)
    refusal = cancel_return(admin, id)
    expect refusal_of(refusal) == (409, "not_enough")
    expect refusal.text_at("field") == "stock.{boxes}"
    expect (bank.sweep().body, bank.progress().body) == before
  })
}

test "a return whose boxes were discarded is corrected by recording the right one first"
    with scenarios {
  with_recalled_beans(bank => {
    Bank { admin, south, north_id, south_id, boxes, .. } = bank
    wrong = take_back(admin, south_id, [(boxes, 4)]).text_at("id")
    expect discard(admin, boxes, 10).status() == 201
    expect cancel_return(admin, wrong).text_at("error") == "not_enough"
    expect take_back(admin, north_id, [(boxes, 4)]).status() == 201

    // None is on hand the second time, and it still gets 200.
    for _ in 0..2 { expect cancel_return(admin, wrong).status() == 200 }
    expect whereabouts(admin, boxes) == (0, 10) and pulled(south) == [(boxes, 4, [4])]
  })
}

test "a return that's cancelled twice at once, as its boxes are discarded, is undone at most once"
    with scenarios {
  with_recalled_beans(bank => {
    Bank { admin, north, north_id, boxes, .. } = bank
    expect take_back(admin, north_id, [(boxes, 5)]).status() == 201
    id = take_back(admin, north_id, [(boxes, 4)]).text_at("id")
    statuses = simulate(only: [], () => tasks.map_index(3, i => {
      if i == 1 { discard(admin, boxes, 12).status() } else { cancel_return(admin, id).status() }
    }))

    if statuses[1] == 201 {
      expect statuses == [409, 201, 409] and whereabouts(admin, boxes) == (3, 5)
      expect pulled(north)[0] == (boxes, 10, [1])
    } else {
      expect statuses == [200, 409, 200] and whereabouts(admin, boxes) == (11, 9)
      expect pulled(north)[0] == (boxes, 10, [5])
    }
  })
}

test "whatever fails, a cancellation is saved whole or not at all, and counts once" with scenarios {
  with_recalled_beans(bank => {
    Bank { admin, north_id, cans, boxes, .. } = bank
    id = take_back(admin, north_id, [(boxes, 2), (cans, 5)]).text_at("id")
    once = admin.with_header("idempotency-key", "k")
    reply = simulate(() => cancel_return(once, id))
    is_cancelled = bank.swept_returns()[0].1
    expect is_cancelled or reply.end is not :status(200)
    expect bank.swept_returns() == [(id, is_cancelled), (id, is_cancelled)]
    expect bank.swept() == if is_cancelled { [53, 47, 0] } else { [64, 36, 0] }

    expect cancel_return(once, id).status() == 200
    expect bank.swept() == [53, 47, 0]
    expect by_pantry(bank.progress())[0] == ("north", [35, 0, 0, 0, 35])
  })
}

test "an idempotency key cancels only the return that it was first sent for" with scenarios {
  with_recalled_beans(bank => {
    Bank { admin, north_id, boxes, .. } = bank
    ids = List.filled_by(2, _ => take_back(admin, north_id, [(boxes, 2)]).text_at("id"))
    once = admin.with_header("idempotency-key", "k")
    first = cancel_return(once, ids[0])
    expect first.status() == 200 and cancel_return(once, ids[0]).body == first.body
    expect cancel_return(once, ids[1]).text_at("error") == "key_reused"
    expect bank.swept_returns() == [(ids[0], true), (ids[1], false)]
  })
}

fn donate_similar_codes(by: TestClient) -> List<Text> {
  labels = [
    ("041303001236", "A150"),
    ("04130300123", "A150"),
    ("04130300123", "A300"),
    ("041303001243", "A150"),
    ("0413030012", "A150"),
  ]

  labels.map(((product, lot)) => donate(by, product, lot).text_at("id"))
}

test "food whose code lacks the recall's check digit is held and pulled" with scenarios {
  with_server(() => {
    admin = log_in("admin")
    north_id = add_account(admin, "pantries", "north")
    ids = donate_similar_codes(admin)
    cut = ids[1]
    expect ship(admin, north_id, [(cut, 4)]).status() == 201
    recall = upload(admin, some_beans.replace("111", "041303001236"))
    expect accept(admin, recall).status() == 200

    expect verdicts(admin, recall, ids)
      == ["affected", "possibly_affected", "clear", "clear", "clear"]
    expect admin.get("/recalls/{recall}/sweep").json_at("totals.possibly_affected")
      == `{"received":10,"on_hand":6,"shipped":4,"discarded":0}`
    for refusal in [ship(admin, north_id, [(cut, 1)]), repack(admin, 1, [(cut, 1)])] {
      expect refusal_of(refusal) == (409, "quarantined")
    }

    north = log_in("north")
    expect pulled(north) == [(cut, 4, [4])]
    expect report(north, [destroyed(cut, cut, 4)]).status() == 201
    expect by_pantry(admin.get("/recalls/{recall}/progress")) == [("north", [4, 0, 4, 0, 0])]
    expect withdraw(admin, recall).status() == 200
    expect ship(admin, north_id, [(cut, 1)]).status() == 201
  })
}

test "codes are near in either direction, if they're all digits and long enough" with scenarios {
  with_server(() => {
    admin = log_in("admin")
    ids = donate_similar_codes(admin)
    expect verdicts(admin, upload(admin, `[{"product":"41303-00123"}]`), ids)
      == ["possibly_affected", "affected", "affected", "clear", "possibly_affected"]

    more = ["1234567", "APPLES-1234567"].map(code => donate(admin, code, "A150").text_at("id"))
    for lines in [`[{"product":"123456"}]`, `[{"product":"APPLES-12345678"}]`] {
      expect verdicts(admin, upload(admin, lines), more) == ["clear", "clear"]
    }

    recall = upload(admin, `[{"product":"12345678"}]`)
    expect verdicts(admin, recall, more) == ["possibly_affected", "clear"]
    expect admin.get("/recalls/{recall}/sweep").json_at("never_received") == `["12345678"]`
  })
}

test "a range whose letters sort backward is saved, and only a date clears a lot" with scenarios {
  with_server(() => {
    admin = log_in("admin")
    var ids = ["JAN15", "JAN20", "FEB01"].map(lot => donate(admin, "111", lot).text_at("id"))
    ids.push(donate(admin, "111", "MAR05", "2027-03-05").text_at("id"))
    lots: List<(Str, Str)> = [("lot_from", "JAN15"), ("lot_to", "FEB20")]
    undated = upload_both_ways(admin, lots)
    dated = upload_both_ways(admin, lots + [("date_from", "2027-01-15"), ("date_to", "2027-02-20")])
    expect [undated.0, undated.1, dated.0, dated.1].all(reply => reply.status() == 201)

    kill()
    start([])
    for reply in [undated.0, undated.1] {
      expect verdicts(admin, reply.text_at("id"), ids) == List.filled(4, "possibly_affected")
    }

    for reply in [dated.0, dated.1] {
      expect verdicts(admin, reply.text_at("id"), ids)
        == ["possibly_affected", "possibly_affected", "possibly_affected", "clear"]
    }

    expect_line_refused(admin, [("lot_from", "A200"), ("lot_to", "A100")])
  })
}

test "a recall of a barcode that a spreadsheet mangled is refused" with scenarios {
  with_server(() => {
    admin = log_in("admin")
    as_csv = admin.post("/recalls/csv?title=Listeria", "product\n4.13E11\n111\n", :text)
    expect as_csv.status() == 400 and as_csv.contains("line 2")
    body = `{"title":"Listeria","lines":[{"product":"111"},{"product":"4.13E11"}]}`
    as_json = admin.post("/recalls", body)
    expect as_json.status() == 400 and as_json.text_at("field") == "lines[1]"
    expect admin.get("/recalls").int_at("recalls.size") == 0
    expect admin.post("/recalls", body.replace("4.13E11", "413E11")).status() == 201
  })
}

test "a miscounted return is corrected after its boxes were discarded" with scenarios {
  with_recalled_beans(bank => {
    Bank { admin, south, south_id, boxes, .. } = bank
    wrong = take_back(admin, south_id, [(boxes, 4)]).text_at("id")
    expect discard(admin, boxes, 9).status() == 201
    before = bank.everything()
    expect refusal_of(cancel_return(admin, wrong)) == (409, "not_enough")
    expect refusal_of(correct_return(admin, wrong, south_id, [(boxes, 2)])) == (409, "not_enough")
    expect refusal_of(correct_return(admin, wrong, south_id, [(boxes, 5)])) == too_many
    expect bank.everything() == before

    reply = correct_return(admin, wrong, south_id, [(boxes, 3)])
    expect reply.status() == 201 and reply.text_at("id") != wrong
    expect whereabouts(admin, boxes) == (0, 11)
    expect admin.get("/stock/{boxes}").int_at("discarded") == 9
    expect pulled(south) == [(boxes, 4, [1])]
    expect south.get("/pull-list").int_at("items.0.returned") == 3
    expect bank.swept() == [35, 38, 27]
    expect bank.swept_returns() == [(wrong, true), (reply.text_at("id"), false)]

    after = bank.everything()
    kill()
    start([])
    expect refusal_of(correct_return(admin, wrong, south_id, [(boxes, 3)])) == (409, "cancelled")
    expect cancel_return(admin, wrong).status() == 200
    expect bank.everything() == after
  })
}

test "a return is corrected to another pantry, once for each key" with scenarios {
  with_recalled_beans(bank => {
    Bank { admin, north, south, north_id, south_id, cans, boxes, .. } = bank
    wrong = take_back(admin, south_id, [(boxes, 4)]).text_at("id")
    expect unpack(admin, boxes, 10).status() == 204
    expect correct_return(south, wrong, north_id, [(boxes, 4)]).status() == 403
    shipment = bank.sweep().text_at("shipments.0.shipment")
    expect correct_return(admin, shipment, north_id, [(boxes, 4)]).status() == 404

    once = admin.with_header("idempotency-key", "k")
    replies = List.filled_by(2, _ => correct_return(once, wrong, north_id, [(boxes, 4)]))
    expect replies.all(reply => reply.status() == 201) and replies[0].body == replies[1].body
    expect on_hand(admin, boxes) == 0
    expect pulled(south) == [(boxes, 4, [4])]
    expect pulled(north) == [(boxes, 10, [6]), (cans, 5, [5])]
    expect bank.swept() == [65, 35, 0] and bank.swept_returns().size == 2
  })
}

// `real` boxes came back from south. Then all that was really on the shelf went one way or another.
test "a mistaken return is corrected to what happened, whatever became of its boxes"
    with scenarios {
  (recorded, real, is_from_south, way) = (each(1, 4), each(1, 3), each(true, false), each(0..4))
  with_recalled_beans(bank => {
    Bank { admin, north, south, north_id, south_id, cans, boxes, .. } = bank
    pantry = if is_from_south { south_id } else { north_id }
    wrong = take_back(admin, pantry, [(boxes, recorded)]).text_at("id")
    expect withdraw(admin, bank.recall).status() == 200
    gone = 6 + min(real, recorded)
    _ = match way {
      0 => discard(admin, boxes, gone)
      1 => unpack(admin, boxes, gone)
      2 => repack(admin, 1, [(boxes, gone)])
      else => ship(admin, add_account(admin, "pantries", "east"), [(boxes, gone)])
    }

    _ = bank.recall_all("111")
    expect correct_return(admin, wrong, south_id, [(boxes, real)]).status() == 201
    expect on_hand(admin, boxes) == 6 + real - gone and bank.swept().sum() == 100
    expect pulled(south) == [(boxes, 4, [4 - real])]
    expect pulled(north) == [(boxes, 10, [10]), (cans, 5, [5])]
  })
}

test "a correction's refusals come in order, and change nothing" with scenarios {
  with_recalled_beans(bank => {
    Bank { admin, north_id, south_id, cans, boxes, .. } = bank
    cancelled = take_back(admin, north_id, [(boxes, 1)]).text_at("id")
    expect cancel_return(admin, cancelled).status() == 200
    wrong = take_back(admin, north_id, [(cans, 5), (boxes, 2), (boxes, 2)]).text_at("id")
    expect discard(admin, boxes, 10).status() == 201
    before = bank.everything()

    for id in [cancelled, wrong] {
      expect correct_return(bank.north, id, north_id, [(boxes, 4)]).status() == 403
      expect correct_return(admin, id, "nobody", [(boxes, 0)]).status() == 400
      for size in [0, 201] {
        expect correct_return(admin, id, "nobody", List.filled(size, (boxes, 1))).status() == 400
      }

      expect correct_return(admin, id, "nobody", [(boxes, 99)]).status() == 404
      expect correct_return(admin, id, north_id, [(boxes, 99), ("nothing", 1)]).status() == 404
    }

    expect correct_return(admin, "nothing", north_id, [(boxes, 99)]).status() == 404
    expect refusal_of(correct_return(admin, cancelled, north_id, [(boxes, 99)]))
      == (409, "cancelled")

    // Each of these would also leave too few boxes. South gains nothing from north's return.
    expect refusal_of(correct_return(admin, wrong, north_id, [(boxes, 3), (cans, 3), (cans, 3)]))
      == too_many
    expect refusal_of(correct_return(admin, wrong, south_id, [(boxes, 3), (cans, 1)])) == too_many
    short = correct_return(admin, wrong, north_id, [(cans, 5), (boxes, 3)])
    expect refusal_of(short) == (409, "not_enough") and short.text_at("field") == "stock.{boxes}"
    expect bank.everything() == before

    // A correction can be corrected in its turn.
    second = correct_return(admin, wrong, south_id, [(boxes, 1), (boxes, 3)]).text_at("id")
    expect correct_return(admin, second, north_id, [(boxes, 10)]).status() == 201
    expect whereabouts(admin, boxes) == (6, 4) and whereabouts(admin, cans) == (35, 5)
  })
}

test "a return that's corrected twice and cancelled, all at once, is undone once" with scenarios {
  with_recalled_beans(bank => {
    Bank { admin, north, north_id, cans, boxes, .. } = bank
    wrong = take_back(admin, north_id, [(boxes, 4)]).text_at("id")
    replies = simulate(only: [], () => tasks.map_index(3, i => {
      if i == 0 {
        cancel_return(admin, wrong)
      } else {
        correct_return(admin, wrong, north_id, [(boxes, i)])
      }
    }))

    expect replies[0].status() == 200
    back = replies.find_where(reply => reply.status() == 201) else 0
    for i in 1..3 {
      if i != back { expect refusal_of(replies[i]) == (409, "cancelled") }
    }

    expect whereabouts(admin, boxes) == (6 + back, 14 - back)
    expect pulled(north) == [(boxes, 10, [10 - back]), (cans, 5, [5])]
  })
}

test "whatever fails, a correction is saved whole or not at all, and counts once" with scenarios {
  with_recalled_beans(bank => {
    Bank { admin, north_id, south_id, boxes, .. } = bank
    wrong = take_back(admin, south_id, [(boxes, 4)]).text_at("id")
    once = admin.with_header("idempotency-key", "k")
    reply = simulate(() => correct_return(once, wrong, north_id, [(boxes, 3)]))
    flags = bank.swept_returns().map(each => each.1)
    expect flags == [false, true] or (flags == [false] and reply.end is not :status(201))
    expect bank.swept() == if flags.size == 2 { [62, 38, 0] } else { [65, 35, 0] }

    expect correct_return(once, wrong, north_id, [(boxes, 3)]).status() == 201
    expect bank.swept() == [62, 38, 0] and bank.swept_returns().size == 2
  })
}
