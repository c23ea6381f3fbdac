// Sending and cancelling a pantry's reports.
import json
import tasks
import server/scenarios { Reply }
import ./api {
  accept, add_account, Answer, beans, by_pantry, cancel_report, destroyed, handed_out, log_in,
  pulled, refusal_of, report, take_back, too_many, upload, withdraw,
}
import ./bank { Bank, with_recalled_beans }

with scenarios

test "a report is saved once for each key, and listed for its pantry, newest first" {
  with_recalled_beans(bank => {
    Bank { admin, north, north_id, cans, boxes, .. } = bank
    sweep = bank.sweep().body
    answers: List<Answer> = [
      destroyed(boxes, cans, 2),
      handed_out(boxes, cans, 3),
      destroyed(boxes, cans, 4),
    ]
    sent = List.filled_by(2, _ => report(north.with_header("idempotency-key", "k"), answers))
    expect sent.all(reply => reply.status() == 201) and sent[0].body == sent[1].body

    ann_id = add_account(admin, "coordinators", "ann")
    path = "/pantries/{north_id}/reports"
    ann = log_in("ann").with_header("idempotency-key", "k")
    for _ in 0..2 {
      expect report(ann, [destroyed(cans, cans, 1)], path).status() == 201
    }

    expect admin.delete("/coordinators/{ann_id}").status() == 204

    first = north.get("/reports?limit=1")
    expect first.int_at("reports.size") == 1 and first.text_at("reports.0.by") == "ann"
    rest = north.get("/reports?from={first.text_at("next")}")
    expect rest.int_at("reports.size") == 1 and rest.text_at("reports.0.by") == "north"
    expect rest.text_at("reports.0.id") == sent[0].text_at("id")
    expect rest.json_at("reports.0.items") == json.encode(answers)
    expect rest.text_at("reports.0.at").starts_with("2027-03-01T09")
    expect admin.get(path).body == north.get("/reports").body
    expect bank.south.get("/reports?from={first.text_at("next")}").body == `{"reports":[]}`
    expect bank.sweep().body == sweep
  })
}

test "a report is refused whole, and doesn't say why its food wasn't found" {
  with_recalled_beans(bank => {
    Bank { admin, north, south, south_id, cans, bags, boxes, .. } = bank
    expect refusal_of(report(north, [destroyed(boxes, cans, 6), handed_out(boxes, cans, 5)]))
      == too_many

    _ = upload(admin, `[{"product":"222"}]`)  // A draft covers nothing.
    later = admin.post("/receipts", beans).text_at("id")
    refusals = [
      report(north, [destroyed("nothing", cans, 1)]),
      report(north, [destroyed(boxes, "nothing", 1)]),
      report(north, [destroyed(boxes, bags, 1)]),
      report(north, [destroyed(boxes, later, 1)]),
      report(south, [destroyed(cans, cans, 1)]),
      report(north, [destroyed(boxes, cans, 11), destroyed(boxes, bags, 1)]),
      report(admin, [destroyed(boxes, cans, 1)], "/pantries/nobody/reports"),
      admin.get("/pantries/nobody/reports"),
    ]

    expect refusals.all(reply => reply.status() == 404 and reply.body == refusals[0].body)

    one = destroyed(boxes, cans, 1)
    expect report(north, [Answer { ..one, outcome: "lost" }]).status() == 400
    expect report(north, [Answer { ..one, quantity: 0 }]).status() == 400
    for size in [0, 201] { expect report(north, List.filled(size, one)).status() == 400 }
    expect report(north, [one], "/pantries/{south_id}/reports").status() == 403
    expect north.get("/pantries/{south_id}/reports").status() == 403
    expect north.get("/recalls/{bank.recall}/progress").status() == 403
    expect report(admin, [one]).status() == 403 and admin.get("/reports").status() == 403

    expect north.get("/reports").int_at("reports.size") == 0
    expect report(north, List.filled(10, one)).status() == 201
    expect refusal_of(report(north, [one])) == too_many
  })
}

test "a package is reported or returned, and never both" {
  with_recalled_beans(bank => {
    Bank { admin, north, north_id, cans, bags, boxes, .. } = bank
    expect accept(admin, upload(admin, `[{"product":"222"}]`)).status() == 200
    expect report(north, [destroyed(boxes, cans, 6), handed_out(boxes, bags, 3)]).status() == 201

    // What was reported stays so, though it's no longer recalled.
    expect withdraw(admin, bank.recall).status() == 200
    expect refusal_of(take_back(admin, north_id, [(boxes, 5)])) == too_many
    expect take_back(admin, north_id, [(boxes, 4)]).status() == 201
    expect refusal_of(report(north, [destroyed(boxes, bags, 4)])) == too_many
    expect report(north, [destroyed(boxes, bags, 3)]).status() == 201
  })
}

// ## Cancelling one

test "a cancelled report counts for nothing, however often it's cancelled" {
  with_recalled_beans(bank => {
    Bank { admin, north, south, north_id, cans, boxes, .. } = bank
    expect report(north, [destroyed(boxes, cans, 4)]).status() == 201
    id = report(north, [destroyed(boxes, cans, 1), destroyed(boxes, cans, 2)]).text_at("id")
    refusals = [
      cancel_report(south, id),
      cancel_report(south, "nothing"),
      cancel_report(admin, "nothing"),
    ]
    expect refusals.all(reply => reply.status() == 404 and reply.body == refusals[0].body)
    expect refusal_of(take_back(admin, north_id, [(boxes, 4)])) == too_many

    expect withdraw(admin, bank.recall).status() == 200
    for by in [admin, north] { expect cancel_report(by, id).status() == 200 }
    list = north.get("/reports")
    expect [0, 1].map(at => list.json_at("reports.{at}.cancelled")) == ["true", "false"]
    expect refusal_of(take_back(admin, north_id, [(boxes, 7)])) == too_many
    expect take_back(admin, north_id, [(boxes, 6)]).status() == 201
  })
}

test "a pantry cancels what a coordinator reported for it, and it's listed again" {
  with_recalled_beans(bank => {
    Bank { admin, north, south, south_id, cans, boxes, .. } = bank
    id = report(admin, [handed_out(boxes, cans, 4)], "/pantries/{south_id}/reports").text_at("id")
    expect pulled(south).is_empty()
    list = south.get("/reports")
    expect list.int_at("reports.size") == 1 and list.text_at("reports.0.id") == id
    expect list.text_at("reports.0.by") == "admin"
    expect north.get("/reports").int_at("reports.size") == 0

    expect cancel_report(north, id).status() == 404
    for _ in 0..2 { expect cancel_report(south, id).status() == 200 }
    expect south.get("/reports").json_at("reports.0.cancelled") == "true"
    expect pulled(south) == [(boxes, 4, [4])]
    expect take_back(admin, south_id, [(boxes, 4)]).status() == 201
  })
}

// ## Races and faults

test "when two reports and a return want the same boxes, only one gets them" {
  with_recalled_beans(bank => {
    Bank { admin, north, north_id, cans, boxes, .. } = bank
    statuses = simulate(only: [], () => tasks.map_index(3, i => match i {
      0 => report(north, [destroyed(boxes, cans, 6)]).status()
      1 => report(admin, [handed_out(boxes, cans, 6)], "/pantries/{north_id}/reports").status()
      else => take_back(admin, north_id, [(boxes, 6)]).status()
    }))

    expect statuses.sorted() == [201, 409, 409]
    expect pulled(north)[0] == (boxes, 10, [4])
  })
}

test "a report that's cancelled twice at once, as a return arrives, is undone once" {
  with_recalled_beans(bank => {
    Bank { admin, north, north_id, cans, boxes, .. } = bank
    expect report(north, [destroyed(boxes, cans, 5)]).status() == 201
    id = report(north, [destroyed(boxes, cans, 4)]).text_at("id")
    statuses = simulate(only: [], () => tasks.map_index(3, i => match i {
      0 => cancel_report(north, id).status()
      1 => cancel_report(admin, id).status()
      else => take_back(admin, north_id, [(boxes, 3)]).status()
    }))

    expect statuses == [200, 200, 201] or statuses == [200, 200, 409]
    expect pulled(north)[0] == (boxes, 10, [if statuses[2] == 201 { 2 } else { 5 }])
  })
}

fn Bank.answer_once(self, is_report: Bool) -> Reply {
  if is_report {
    report(@north.with_header("idempotency-key", "a"), [
      destroyed(@boxes, @cans, 1),
      handed_out(@boxes, @cans, 2),
    ])
  } else {
    take_back(@admin.with_header("idempotency-key", "b"), @north_id, [(@boxes, 1), (@boxes, 1)])
  }
}

test "whatever fails, a report or a return is kept, and a retry counts it once" {
  with_recalled_beans(bank => {
    replies = simulate(() => tasks.map_index(2, i => bank.answer_once(i == 0)))
    if replies[0].end is :status(201) {
      expect bank.north.get("/reports").int_at("reports.size") == 1
    }

    if replies[1].end is :status(201) { expect bank.swept() == [59, 41, 0] }

    for is_report in [true, false] { expect bank.answer_once(is_report).status() == 201 }
    expect by_pantry(bank.progress())[0] == ("north", [35, 6, 3, 6, 20])
  })
}
