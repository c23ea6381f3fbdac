// These tests run the real server on a simulated network, disk and clock.
import json
import tasks
import server/scenarios { kill, Reply, start }
import ./scenes/api {
  accept, add_account, Answer, beans, by_pantry, cancel_report, cancel_return, correct_return,
  destroyed, discard, handed_out, log_in, on_hand, pulled, refusal_of, repack, report, ship,
  take_back, too_many, unpack, upload, whereabouts, withdraw,
}
import ./scenes/bank { Bank, with_recalled_beans }

const admin_settings: [Text] = ["ADMIN_NAME=admin", "ADMIN_PASSWORD=admin password"]

pub fn with_server(scene: fn()) { scenarios.run(main, settings: admin_settings, scene) }

// The folder's own passwords were hashed outside the tests, so this adds the admin ann.
pub fn with_old_data(folder: [(Str, [u8])], scene: fn()) {
  paths = folder.map(file => "data/{file.0}")
  files = List.filled_by(folder.size, i => (paths[i][..], folder[i].1))
  new_admin: [Str] = ["ADMIN_NAME=ann", "ADMIN_PASSWORD=ann password"]
  scenarios.run(main, settings: new_admin, files: files, scene)
}

test "returned food is on hand again, and is held while it's recalled" with scenarios {
  with_recalled_beans(bank => {
    Bank { admin, north_id, boxes, .. } = bank
    expect bank.swept() == [53, 47, 0]
    expect take_back(admin, north_id, [(boxes, 1), (boxes, 3)]).status() == 201
    stock = admin.get("/stock/{boxes}")
    expect (stock.int_at("on_hand"), stock.int_at("shipped")) == (10, 10)
    expect bank.swept() == [65, 35, 0]
    expect ship(admin, north_id, [(boxes, 1)]).text_at("error") == "quarantined"
    expect repack(admin, 1, [(boxes, 1)]).text_at("error") == "quarantined"

    expect withdraw(admin, bank.recall).status() == 200
    expect take_back(admin, north_id, [(boxes, 6)]).status() == 201
    expect ship(admin, north_id, [(boxes, 16)]).status() == 201
  })
}

test "a return is saved whole or not at all, and only of what that pantry has" with scenarios {
  with_recalled_beans(bank => {
    Bank { admin, north_id, south_id, cans, boxes, .. } = bank
    expect refusal_of(take_back(admin, north_id, [(cans, 5), (boxes, 6), (boxes, 5)])) == too_many
    expect refusal_of(take_back(admin, south_id, [(cans, 1)])) == too_many
    expect take_back(admin, south_id, [(boxes, 5)]).text_at("field") == "stock.{boxes}"
    expect take_back(admin, north_id, [(cans, 5), ("nothing", 1)]).status() == 404
    expect take_back(admin, "nobody", [(cans, 1)]).status() == 404
    expect take_back(admin, north_id, []).status() == 400
    expect take_back(bank.north, north_id, [(cans, 1)]).status() == 403
    expect bank.swept() == [53, 47, 0]

    expect take_back(admin, south_id, [(boxes, 4)]).status() == 201
    expect refusal_of(take_back(admin, south_id, [(boxes, 1)])) == too_many
  })
}

test "a report is saved once for each key, and listed for its pantry, newest first" with scenarios {
  with_recalled_beans(bank => {
    Bank { admin, north, north_id, cans, boxes, .. } = bank
    sweep = bank.sweep().body
    answers: List<Answer> = [
      destroyed(boxes, cans, 2),
      handed_out(boxes, cans, 3),
      destroyed(boxes, cans, 4),
    ]
    sent = List.filled_by(2, _ => report(north.with_header("idempotency-key", "k"), answers))
    expect sent.all(reply => reply.status() == 201) and sent[0].body == sent[1].body

    ann_id = add_account(admin, "coordinators", "ann")
    path = "/pantries/{north_id}/reports"
    ann = log_in("ann").with_header("idempotency-key", "k")
    for _ in 0..2 {
      expect report(ann, [destroyed(cans, cans, 1)], path).status() == 201
    }

    expect admin.delete("/coordinators/{ann_id}").status() == 204

    first = north.get("/reports?limit=1")
    expect first.int_at("reports.size") == 1 and first.text_at("reports.0.by") == "ann"
    rest = north.get("/reports?from={first.text_at("next")}")
    expect rest.int_at("reports.size") == 1 and rest.text_at("reports.0.by") == "north"
    expect rest.text_at("reports.0.id") == sent[0].text_at("id")
    expect rest.json_at("reports.0.items") == json.encode(answers)
    expect rest.text_at("reports.0.at").starts_with("2027-03-01T09")
    expect admin.get(path).body == north.get("/reports").body
    expect bank.south.get("/reports?from={first.text_at("next")}").body == `{"reports":[]}`
    expect bank.sweep().body == sweep
  })
}

test "a report is refused whole, and doesn't say why its food wasn't found" with scenarios {
  with_recalled_beans(bank => {
    Bank { admin, north, south, south_id, cans, bags, boxes, .. } = bank
    expect refusal_of(report(north, [destroyed(boxes, cans, 6), handed_out(boxes, cans, 5)]))
      == too_many

    _ = upload(admin, `[{"product":"222"}]`)  // A draft covers nothing.
    later = admin.post("/receipts", beans).text_at("id")
    refusals = [
      report(north, [destroyed("nothing", cans, 1)]),
      report(north, [destroyed(boxes, "nothing", 1)]),
      report(north, [destroyed(boxes, bags, 1)]),
      report(north, [destroyed(boxes, later, 1)]),
      report(south, [destroyed(cans, cans, 1)]),
      report(north, [destroyed(boxes, cans, 11), destroyed(boxes, bags, 1)]),
      report(admin, [destroyed(boxes, cans, 1)], "/pantries/nobody/reports"),
      admin.get("/pantries/nobody/reports"),
    ]

    expect refusals.all(reply => reply.status() == 404 and reply.body == refusals[0].body)

    one = destroyed(boxes, cans, 1)
    expect report(north, [Answer { ..one, outcome: "lost" }]).status() == 400
    expect report(north, [Answer { ..one, quantity: 0 }]).status() == 400
    for size in [0, 201] { expect report(north, List.filled(size, one)).status() == 400 }
    expect report(north, [one], "/pantries/{south_id}/reports").status() == 403
    expect north.get("/pantries/{south_id}/reports").status() == 403
    expect north.get("/recalls/{bank.recall}/progress").status() == 403
    expect report(admin, [one]).status() == 403 and admin.get("/reports").status() == 403

    expect north.get("/reports").int_at("reports.size") == 0
    expect report(north, List.filled(10, one)).status() == 201
    expect refusal_of(report(north, [one])) == too_many
  })
}

test "a package is reported or returned, and never both" with scenarios {
  with_recalled_beans(bank => {
    Bank { admin, north, north_id, cans, bags, boxes, .. } = bank
    expect accept(admin, upload(admin, `[{"product":"222"}]`)).status() == 200
    expect report(north, [destroyed(boxes, cans, 6), handed_out(boxes, bags, 3)]).status() == 201

    // What was reported stays so, though it's no longer recalled.
    expect withdraw(admin, bank.recall).status() == 200
    expect refusal_of(take_back(admin, north_id, [(boxes, 5)])) == too_many
    expect take_back(admin, north_id, [(boxes, 4)]).status() == 201
    expect refusal_of(report(north, [destroyed(boxes, bags, 4)])) == too_many
    expect report(north, [destroyed(boxes, bags, 3)]).status() == 201
  })
}

test "a cancelled report counts for nothing, however often it's cancelled" with scenarios {
  with_recalled_beans(bank => {
    Bank { admin, north, south, north_id, cans, boxes, .. } = bank
    expect report(north, [destroyed(boxes, cans, 4)]).status() == 201
    id = report(north, [destroyed(boxes, cans, 1), destroyed(boxes, cans, 2)]).text_at("id")
    refusals = [
      cancel_report(south, id),
      cancel_report(south, "nothing"),
      cancel_report(admin, "nothing"),
    ]
    expect refusals.all(reply => reply.status() == 404 and reply.body == refusals[0].body)
    expect refusal_of(take_back(admin, north_id, [(boxes, 4)])) == too_many

    expect withdraw(admin, bank.recall).status() == 200
    for by in [admin, north] { expect cancel_report(by, id).status() == 200 }
    list = north.get("/reports")
    expect [0, 1].map(at => list.json_at("reports.{at}.cancelled")) == ["true", "false"]
    expect refusal_of(take_back(admin, north_id, [(boxes, 7)])) == too_many
    expect take_back(admin, north_id, [(boxes, 6)]).status() == 201
  })
}

test "a pantry cancels what a coordinator reported for it, and it's listed again" with scenarios {
  with_recalled_beans(bank => {
    Bank { admin, north, south, south_id, cans, boxes, .. } = bank
    id = report(admin, [handed_out(boxes, cans, 4)], "/pantries/{south_id}/reports").text_at("id")
    expect pulled(south).is_empty()
    list = south.get("/reports")
    expect list.int_at("reports.size") == 1 and list.text_at("reports.0.id") == id
    expect list.text_at("reports.0.by") == "admin"
    expect north.get("/reports").int_at("reports.size") == 0

    expect cancel_report(north, id).status() == 404
    for _ in 0..2 { expect cancel_report(south, id).status() == 200 }
    expect south.get("/reports").json_at("reports.0.cancelled") == "true"
    expect pulled(south) == [(boxes, 4, [4])]
    expect take_back(admin, south_id, [(boxes, 4)]).status() == 201
  })
}

test "when two reports and a return want the same boxes, only one gets them" with scenarios {
  with_recalled_beans(bank => {
    Bank { admin, north, north_id, cans, boxes, .. } = bank
    statuses = simulate(only: [], () => tasks.map_index(3, i => match i {
      0 => report(north, [destroyed(boxes, cans, 6)]).status()
      1 => report(admin, [handed_out(boxes, cans, 6)], "/pantries/{north_id}/reports").status()
      else => take_back(admin, north_id, [(boxes, 6)]).status()
    }))

    expect statuses.sorted() == [201, 409, 409]
    expect pulled(north)[0] == (boxes, 10, [4])
  })
}

test "a report that's cancelled twice at once, as a return arrives, is undone once" with scenarios {
  with_recalled_beans(bank => {
    Bank { admin, north, north_id, cans, boxes, .. } = bank
    expect report(north, [destroyed(boxes, cans, 5)]).status() == 201
    id = report(north, [destroyed(boxes, cans, 4)]).text_at("id")
    statuses = simulate(only: [], () => tasks.map_index(3, i => match i {
      0 => cancel_report(north, id).status()
      1 => cancel_report(admin, id).status()
      else => take_back(admin, north_id, [(boxes, 3)]).status()
    }))

    expect statuses == [200, 200, 201] or statuses == [200, 200, 409]
    expect pulled(north)[0] == (boxes, 10, [if statuses[2] == 201 { 2 } else { 5 }])
  })
}

fn Bank.answer_once(self, is_report: Bool) -> Reply {
  if is_report {
    report(@north.with_header("idempotency-key", "a"), [
      destroyed(@boxes, @cans, 1),
      handed_out(@boxes, @cans, 2),
    ])
  } else {
    take_back(@admin.with_header("idempotency-key", "b"), @north_id, [(@boxes, 1), (@boxes, 1)])
  }
}

test "whatever fails, a report or a return is kept, and a retry counts it once" with scenarios {
  with_recalled_beans(bank => {
    replies = simulate(() => tasks.map_index(2, i => bank.answer_once(i == 0)))
    if replies[0].end is :status(201) {
      expect bank.north.get("/reports").int_at("reports.size") == 1
    }

    if replies[1].end is :status(201) { expect bank.swept() == [59, 41, 0] }

    for is_report in [true, false] { expect bank.answer_once(is_report).status() == 201 }
    expect by_pantry(bank.progress())[0] == ("north", [35, 6, 3, 6, 20])
  })
}

test "a cancelled return's food is back at its pantry, though it's quarantined" with scenarios {
  with_recalled_beans(bank => {
    Bank { admin, north, north_id, cans, boxes, .. } = bank
    shipments = bank.sweep().json_at("shipments")
    list = north.get("/pull-list").body
    id = take_back(admin, north_id, [(boxes, 4)]).text_at("id")
    expect bank.swept() == [65, 35, 0] and bank.swept_returns() == [(id, false)]

    reply = cancel_return(admin, id)
    expect reply.status() == 200
    expect reply.body == json.object().put("id", id).put("cancelled", true).finish()
    expect whereabouts(admin, boxes) == (6, 14)
    expect ship(admin, north_id, [(boxes, 1)]).text_at("error") == "quarantined"
    expect bank.swept() == [53, 47, 0] and bank.swept_returns() == [(id, true)]
    sweep = bank.sweep()
    expect sweep.int_at("shipments.size") == 3 and sweep.json_at("shipments") == shipments
    expect sweep.int_at("returns.0.quantity") == 4
    expect pulled(north) == [(boxes, 10, [10]), (cans, 5, [5])]
    expect north.get("/pull-list").int_at("items.0.returned") == 0
    expect north.get("/pull-list").body == list
  })
}

test "a return from the wrong pantry is cancelled, and recorded again" with scenarios {
  with_recalled_beans(bank => {
    Bank { admin, north, south, north_id, south_id, cans, boxes, .. } = bank
    wrong = take_back(admin, south_id, [(boxes, 4)]).text_at("id")
    expect pulled(south).is_empty()
    expect cancel_return(admin, wrong).status() == 200
    right = take_back(admin, north_id, [(boxes, 4)]).text_at("id")

    expect pulled(south) == [(boxes, 4, [4])]
    expect pulled(north) == [(boxes, 10, [6]), (cans, 5, [5])]
    progress = bank.progress()
    expect by_pantry(progress) == [("north", [35, 12, 0, 0, 23]), ("south", [12, 0, 0, 0, 12])]
    expect progress.int_at("on_hand") == 65
    expect bank.swept_returns() == [(right, false), (wrong, true)]
  })
}

test "a return is undone whole and once, however often it's cancelled" with scenarios {
  with_recalled_beans(bank => {
    Bank { admin, north, north_id, cans, boxes, .. } = bank
    first = take_back(admin, north_id, [(boxes, 2), (cans, 5)]).text_at("id")
    second = take_back(admin, north_id, [(boxes, 3)]).text_at("id")
    for time in 1..=3 {
      if time == 3 {
        kill()
        start([])
      }

      expect cancel_return(admin, first).status() == 200
      expect whereabouts(admin, boxes) == (9, 11) and whereabouts(admin, cans) == (35, 5)
      expect pulled(north) == [(boxes, 10, [7]), (cans, 5, [5])]
      list = north.get("/pull-list")
      expect (list.int_at("items.0.returned"), list.int_at("items.1.returned")) == (3, 0)
      expect bank.swept_returns() == [(first, true), (first, true), (second, false)]
    }
  })
}

test "cancelling a return keeps the pantry's reports, and lets it report the rest" with scenarios {
  with_recalled_beans(bank => {
    Bank { admin, north, north_id, cans, boxes, .. } = bank
    expect report(north, [destroyed(boxes, cans, 6)]).status() == 201
    id = take_back(admin, north_id, [(boxes, 4)]).text_at("id")
    expect pulled(north) == [(cans, 5, [5])]

    expect cancel_return(admin, id).status() == 200
    expect pulled(north) == [(boxes, 10, [4]), (cans, 5, [5])]
    expect north.get("/pull-list").int_at("items.0.look_for.0.destroyed") == 6
    expect north.get("/reports").json_at("reports.0.cancelled") == "false"
    expect report(north, [handed_out(boxes, cans, 4)]).status() == 201
    expect refusal_of(take_back(admin, north_id, [(boxes, 1)])) == too_many
  })
}

test "a pantry can't cancel a return, and only a return's id is found" with scenarios {
  with_recalled_beans(bank => {
    Bank { admin, north, south, north_id, boxes, .. } = bank
    id = take_back(admin, north_id, [(boxes, 4)]).text_at("id")
    for by in [north, south] {
      expect cancel_return(by, id).status() == 403 and cancel_return(by, "nothing").status() == 403
    }

    shipment = bank.sweep().text_at("shipments.0.shipment")
    others: [Text] = ["nothing", shipment, north_id, boxes, id[..8]]
    for other in others { expect cancel_return(admin, other).status() == 404 }
    expect bank.swept() == [65, 35, 0] and bank.swept_returns() == [(id, false)]
  })
}

test "a return isn't cancelled, even in part, once its packages have left the shelves"
    with scenarios {
  way = each(0..4)
  with_recalled_beans(bank => {
    Bank { admin, north_id, south_id, cans, boxes, .. } = bank
    id = take_back(admin, north_id, [(cans, 5), (boxes, 2), (boxes, 2)]).text_at("id")
    expect withdraw(admin, bank.recall).status() == 200
    _ = match way {
      0 => discard(admin, boxes, 7)
      1 => unpack(admin, boxes, 7)
      2 => repack(admin, 1, [(boxes, 7)])
      else => ship(admin, south_id, [(boxes, 7)])
    }

    expect on_hand(admin, boxes) == 3
    before = (bank.sweep().body, bank.progress().body)
    refusal = cancel_return(admin, id)
    expect refusal_of(refusal) == (409, "not_enough")
    expect refusal.text_at("field") == "stock.{boxes}"
    expect (bank.sweep().body, bank.progress().body) == before
  })
}

test "a return whose boxes were discarded is corrected by recording the right one first"
    with scenarios {
  with_recalled_beans(bank => {
    Bank { admin, south, north_id, south_id, boxes, .. } = bank
    wrong = take_back(admin, south_id, [(boxes, 4)]).text_at("id")
    expect discard(admin, boxes, 10).status() == 201
    expect cancel_return(admin, wrong).text_at("error") == "not_enough"
    expect take_back(admin, north_id, [(boxes, 4)]).status() == 201

    // None is on hand the second time, and it still gets 200.
    for _ in 0..2 { expect cancel_return(admin, wrong).status() == 200 }
    expect whereabouts(admin, boxes) == (0, 10) and pulled(south) == [(boxes, 4, [4])]
  })
}

test "a return that's cancelled twice at once, as its boxes are discarded, is undone at most once"
    with scenarios {
  with_recalled_beans(bank => {
    Bank { admin, north, north_id, boxes, .. } = bank
    expect take_back(admin, north_id, [(boxes, 5)]).status() == 201
    id = take_back(admin, north_id, [(boxes, 4)]).text_at("id")
    statuses = simulate(only: [], () => tasks.map_index(3, i => {
      if i == 1 { discard(admin, boxes, 12).status() } else { cancel_return(admin, id).status() }
    }))

    if statuses[1] == 201 {
      expect statuses == [409, 201, 409] and whereabouts(admin, boxes) == (3, 5)
      expect pulled(north)[0] == (boxes, 10, [1])
    } else {
      expect statuses == [200, 409, 200] and whereabouts(admin, boxes) == (11, 9)
      expect pulled(north)[0] == (boxes, 10, [5])
    }
  })
}

test "whatever fails, a cancellation is saved whole or not at all, and counts once" with scenarios {
  with_recalled_beans(bank => {
    Bank { admin, north_id, cans, boxes, .. } = bank
    id = take_back(admin, north_id, [(boxes, 2), (cans, 5)]).text_at("id")
    once = admin.with_header("idempotency-key", "k")
    reply = simulate(() => cancel_return(once, id))
    is_cancelled = bank.swept_returns()[0].1
    expect is_cancelled or reply.end is not :status(200)
    expect bank.swept_returns() == [(id, is_cancelled), (id, is_cancelled)]
    expect bank.swept() == if is_cancelled { [53, 47, 0] } else { [64, 36, 0] }

    expect cancel_return(once, id).status() == 200
    expect bank.swept() == [53, 47, 0]
    expect by_pantry(bank.progress())[0] == ("north", [35, 0, 0, 0, 35])
  })
}

test "an idempotency key cancels only the return that it was first sent for" with scenarios {
  with_recalled_beans(bank => {
    Bank { admin, north_id, boxes, .. } = bank
    ids = List.filled_by(2, _ => take_back(admin, north_id, [(boxes, 2)]).text_at("id"))
    once = admin.with_header("idempotency-key", "k")
    first = cancel_return(once, ids[0])
    expect first.status() == 200 and cancel_return(once, ids[0]).body == first.body
    expect cancel_return(once, ids[1]).text_at("error") == "key_reused"
    expect bank.swept_returns() == [(ids[0], true), (ids[1], false)]
  })
}

test "a miscounted return is corrected after its boxes were discarded" with scenarios {
  with_recalled_beans(bank => {
    Bank { admin, south, south_id, boxes, .. } = bank
    wrong = take_back(admin, south_id, [(boxes, 4)]).text_at("id")
    expect discard(admin, boxes, 9).status() == 201
    before = bank.everything()
    expect refusal_of(cancel_return(admin, wrong)) == (409, "not_enough")
    expect refusal_of(correct_return(admin, wrong, south_id, [(boxes, 2)])) == (409, "not_enough")
    expect refusal_of(correct_return(admin, wrong, south_id, [(boxes, 5)])) == too_many
    expect bank.everything() == before

    reply = correct_return(admin, wrong, south_id, [(boxes, 3)])
    expect reply.status() == 201 and reply.text_at("id") != wrong
    expect whereabouts(admin, boxes) == (0, 11)
    expect admin.get("/stock/{boxes}").int_at("discarded") == 9
    expect pulled(south) == [(boxes, 4, [1])]
    expect south.get("/pull-list").int_at("items.0.returned") == 3
    expect bank.swept() == [35, 38, 27]
    expect bank.swept_returns() == [(wrong, true), (reply.text_at("id"), false)]

    after = bank.everything()
    kill()
    start([])
    expect refusal_of(correct_return(admin, wrong, south_id, [(boxes, 3)])) == (409, "cancelled")
    expect cancel_return(admin, wrong).status() == 200
    expect bank.everything() == after
  })
}

test "a return is corrected to another pantry, once for each key" with scenarios {
  with_recalled_beans(bank => {
    Bank { admin, north, south, north_id, south_id, cans, boxes, .. } = bank
    wrong = take_back(admin, south_id, [(boxes, 4)]).text_at("id")
    expect unpack(admin, boxes, 10).status() == 204
    expect correct_return(south, wrong, north_id, [(boxes, 4)]).status() == 403
    shipment = bank.sweep().text_at("shipments.0.shipment")
    expect correct_return(admin, shipment, north_id, [(boxes, 4)]).status() == 404

    once = admin.with_header("idempotency-key", "k")
    replies = List.filled_by(2, _ => correct_return(once, wrong, north_id, [(boxes, 4)]))
    expect replies.all(reply => reply.status() == 201) and replies[0].body == replies[1].body
    expect on_hand(admin, boxes) == 0
    expect pulled(south) == [(boxes, 4, [4])]
    expect pulled(north) == [(boxes, 10, [6]), (cans, 5, [5])]
    expect bank.swept() == [65, 35, 0] and bank.swept_returns().size == 2
  })
}

// `real` boxes came back from south. Then all that was really on the shelf went one way or another.
test "a mistaken return is corrected to what happened, whatever became of its boxes"
    with scenarios {
  (recorded, real, is_from_south, way) = (each(1, 4), each(1, 3), each(true, false), each(0..4))
  with_recalled_beans(bank => {
    Bank { admin, north, south, north_id, south_id, cans, boxes, .. } = bank
    pantry = if is_from_south { south_id } else { north_id }
    wrong = take_back(admin, pantry, [(boxes, recorded)]).text_at("id")
    expect withdraw(admin, bank.recall).status() == 200
    gone = 6 + min(real, recorded)
    _ = match way {
      0 => discard(admin, boxes, gone)
      1 => unpack(admin, boxes, gone)
      2 => repack(admin, 1, [(boxes, gone)])
      else => ship(admin, add_account(admin, "pantries", "east"), [(boxes, gone)])
    }

    _ = bank.recall_all("111")
    expect correct_return(admin, wrong, south_id, [(boxes, real)]).status() == 201
    expect on_hand(admin, boxes) == 6 + real - gone and bank.swept().sum() == 100
    expect pulled(south) == [(boxes, 4, [4 - real])]
    expect pulled(north) == [(boxes, 10, [10]), (cans, 5, [5])]
  })
}

test "a correction's refusals come in order, and change nothing" with scenarios {
  with_recalled_beans(bank => {
    Bank { admin, north_id, south_id, cans, boxes, .. } = bank
    cancelled = take_back(admin, north_id, [(boxes, 1)]).text_at("id")
    expect cancel_return(admin, cancelled).status() == 200
    wrong = take_back(admin, north_id, [(cans, 5), (boxes, 2), (boxes, 2)]).text_at("id")
    expect discard(admin, boxes, 10).status() == 201
    before = bank.everything()

    for id in [cancelled, wrong] {
      expect correct_return(bank.north, id, north_id, [(boxes, 4)]).status() == 403
      expect correct_return(admin, id, "nobody", [(boxes, 0)]).status() == 400
      for size in [0, 201] {
        expect correct_return(admin, id, "nobody", List.filled(size, (boxes, 1))).status() == 400
      }

      expect correct_return(admin, id, "nobody", [(boxes, 99)]).status() == 404
      expect correct_return(admin, id, north_id, [(boxes, 99), ("nothing", 1)]).status() == 404
    }

    expect correct_return(admin, "nothing", north_id, [(boxes, 99)]).status() == 404
    expect refusal_of(correct_return(admin, cancelled, north_id, [(boxes, 99)]))
      == (409, "cancelled")

    // Each of these would also leave too few boxes. South gains nothing from north's return.
    expect refusal_of(correct_return(admin, wrong, north_id, [(boxes, 3), (cans, 3), (cans, 3)]))
      == too_many
    expect refusal_of(correct_return(admin, wrong, south_id, [(boxes, 3), (cans, 1)])) == too_many
    short = correct_return(admin, wrong, north_id, [(cans, 5), (boxes, 3)])
    expect refusal_of(short) == (409, "not_enough") and short.text_at("field") == "stock.{boxes}"
    expect bank.everything() == before

    // A correction can be corrected in its turn.
    second = correct_return(admin, wrong, south_id, [(boxes, 1), (boxes, 3)]).text_at("id")
    expect correct_return(admin, second, north_id, [(boxes, 10)]).status() == 201
    expect whereabouts(admin, boxes) == (6, 4) and whereabouts(admin, cans) == (35, 5)
  })
}

test "a return that's corrected twice and cancelled, all at once, is undone once" with scenarios {
  with_recalled_beans(bank => {
    Bank { admin, north, north_id, cans, boxes, .. } = bank
    wrong = take_back(admin, north_id, [(boxes, 4)]).text_at("id")
    replies = simulate(only: [], () => tasks.map_index(3, i => {
      if i == 0 {
        cancel_return(admin, wrong)
      } else {
        correct_return(admin, wrong, north_id, [(boxes, i)])
      }
    }))

    expect replies[0].status() == 200
    back = replies.find_where(reply => reply.status() == 201) else 0
    for i in 1..3 {
      if i != back { expect refusal_of(replies[i]) == (409, "cancelled") }
    }

    expect whereabouts(admin, boxes) == (6 + back, 14 - back)
    expect pulled(north) == [(boxes, 10, [10 - back]), (cans, 5, [5])]
  })
}

test "whatever fails, a correction is saved whole or not at all, and counts once" with scenarios {
  with_recalled_beans(bank => {
    Bank { admin, north_id, south_id, boxes, .. } = bank
    wrong = take_back(admin, south_id, [(boxes, 4)]).text_at("id")
    once = admin.with_header("idempotency-key", "k")
    reply = simulate(() => correct_return(once, wrong, north_id, [(boxes, 3)]))
    flags = bank.swept_returns().map(each => each.1)
    expect flags == [false, true] or (flags == [false] and reply.end is not :status(201))
    expect bank.swept() == if flags.size == 2 { [62, 38, 0] } else { [65, 35, 0] }

    expect correct_return(once, wrong, north_id, [(boxes, 3)]).status() == 201
    expect bank.swept() == [62, 38, 0] and bank.swept_returns().size == 2
  })
}
