// Stock is held just while an accepted recall covers it.
import tasks
import server/scenarios { kill, start }
import ../main { with_server }
import ./api {
  accept, add_account, beans, discard, donate, is_quarantined, log_in, on_hand, repack, rice, ship,
  some_beans, unpack, upload, upload_all_of, withdraw,
}
import ./bank { with_recalled_beans }

with scenarios

test "accepting a recall quarantines its boxes, and donations that come later" {
  with_server(() => {
    admin = log_in("admin")
    north = add_account(admin, "pantries", "north")
    cans = admin.post("/receipts", beans).text_at("id")
    bags = admin.post("/receipts", rice).text_at("id")
    boxes = repack(admin, 10, [(cans, 3), (bags, 1)]).text_at("id")
    recall = upload(admin, some_beans)
    expect ship(admin, north, [(boxes, 1)]).status() == 201  // A draft holds nothing.

    expect accept(admin, recall).status() == 200
    late = admin.post("/receipts", `{"name":"Beans","product":"0111","quantity":5}`).text_at("id")
    for id in [cans, boxes, late] {
      expect ship(admin, north, [(bags, 1), (id, 1)]).text_at("error") == "quarantined"
      expect repack(admin, 1, [(bags, 1), (id, 1)]).text_at("error") == "quarantined"
      expect discard(admin, id, 1).status() == 201
    }

    // Unpacking saves the rice, and the beans stay held.
    expect unpack(admin, boxes, 8).status() == 204
    expect ship(admin, north, [(bags, 98)]).status() == 201
    expect admin.get("/stock/{cans}").text_at("contents.0.held_by.0") == recall
  })
}

test "withdrawing a recall frees only what no other covers" {
  with_server(() => {
    admin = log_in("admin")
    cans = admin.post("/receipts", beans).text_at("id")
    bags = admin.post("/receipts", rice).text_at("id")
    first = upload(admin, `[{"product":"111"},{"product":"222"}]`)
    second = upload(admin, some_beans)
    for recall in [first, second] { expect accept(admin, recall).status() == 200 }

    for _ in 0..2 { expect withdraw(admin, first).status() == 200 }
    expect is_quarantined(admin, cans) and not is_quarantined(admin, bags)
    expect withdraw(admin, second).status() == 200
    expect not is_quarantined(admin, cans)
  })
}

// ## Races and faults

test "one recall is withdrawn as another is accepted, and the stock ends up held" {
  with_server(() => {
    admin = log_in("admin")
    cans = admin.post("/receipts", beans).text_at("id")
    (first, second) = (upload(admin, some_beans), upload(admin, some_beans))
    expect accept(admin, first).status() == 200
    statuses = simulate(only: [], () => tasks.map_index(2, i => {
      if i == 0 { withdraw(admin, first).status() } else { accept(admin, second).status() }
    }))

    expect statuses == [200, 200] and is_quarantined(admin, cans)
  })
}

test "a shipment that races a recall is refused, or else is on the pull list" {
  with_server(() => {
    admin = log_in("admin")
    north = add_account(admin, "pantries", "north")
    cans = admin.post("/receipts", beans).text_at("id")
    recall = upload(admin, some_beans)
    statuses = simulate(only: [], () => tasks.map_index(3, i => {
      if i == 1 { accept(admin, recall).status() } else { ship(admin, north, [(cans, 7)]).status() }
    }))

    sent = 7 * statuses.count(status => status == 201)
    expect statuses[1] == 200 and [statuses[0], statuses[2]].all(status => status is 201 | 409)
    expect on_hand(admin, cans) == 100 - sent
    list = admin.get("/pantries/{north}/pull-list")
    expect (if list.int_at("items.size") == 0 { 0 } else { list.int_at("items.0.quantity") })
      == sent
    expect ship(admin, north, [(cans, 7)]).text_at("error") == "quarantined"
  })
}

// What's in force isn't saved, so it has to follow the recalls through every fault.
test "whatever fails, stock is held just while its recall is accepted" {
  with_server(() => {
    admin = log_in("admin")
    stock = [beans, rice, beans.replace("111", "333")].map(body => {
      admin.post("/receipts", body).text_at("id")
    })

    recalls = ["111", "222", "333"].map(product => upload_all_of(admin, product))
    for recall in recalls[1..] { expect accept(admin, recall).status() == 200 }
    _ = simulate(() => [accept(admin, recalls[0]), withdraw(admin, recalls[1])])
    for at, recall in recalls {
      status = admin.get("/recalls/{recall}").text_at("recall.status")
      expect is_quarantined(admin, stock[at]) == (status == "accepted")
    }
  })
}

// ## Starting again

test "the server starts on a full disk, with its recalls in force" {
  with_recalled_beans(bank => {
    kill()
    scenarios.set_disk_fault(:full)
    start([])
    expect is_quarantined(bank.admin, bank.boxes) and not is_quarantined(bank.admin, bank.bags)
  })
}

test "after a start, just the accepted ones of 900 recalls hold their stock" {
  set_time_limit(120s)
  with_server(() => {
    admin = log_in("admin")
    stock = List.filled_by(900, at => donate(admin, "P{at + 1}", none).text_at("id"))
    for i in 1..=900 {
      recall = upload_all_of(admin, "P{i}")
      if i % 3 != 1 { expect accept(admin, recall).status() == 200 }
      if i % 3 == 2 { expect withdraw(admin, recall).status() == 200 }
    }

    kill()
    start([])
    for i in 1..=900 { expect is_quarantined(admin, stock[i - 1]) == (i % 3 == 0) }
  })
}
