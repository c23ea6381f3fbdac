// Taking food back from a pantry, and cancelling that.
import json
import tasks
import server/scenarios { kill, start }
import ./api {
  by_pantry, cancel_return, destroyed, discard, handed_out, on_hand, pulled, refusal_of, repack,
  report, ship, take_back, too_many, unpack, whereabouts, withdraw,
}
import ./bank { Bank, with_recalled_beans }

with scenarios

test "returned food is on hand again, and is held while it's recalled" {
  with_recalled_beans(bank => {
    Bank { admin, north_id, boxes, .. } = bank
    expect bank.swept() == [53, 47, 0]
    expect take_back(admin, north_id, [(boxes, 1), (boxes, 3)]).status() == 201
    stock = admin.get("/stock/{boxes}")
    expect (stock.int_at("on_hand"), stock.int_at("shipped")) == (10, 10)
    expect bank.swept() == [65, 35, 0]
    expect ship(admin, north_id, [(boxes, 1)]).text_at("error") == "quarantined"
    expect repack(admin, 1, [(boxes, 1)]).text_at("error") == "quarantined"

    expect withdraw(admin, bank.recall).status() == 200
    expect take_back(admin, north_id, [(boxes, 6)]).status() == 201
    expect ship(admin, north_id, [(boxes, 16)]).status() == 201
  })
}

test "a return is saved whole or not at all, and only of what that pantry has" {
  with_recalled_beans(bank => {
    Bank { admin, north_id, south_id, cans, boxes, .. } = bank
    expect refusal_of(take_back(admin, north_id, [(cans, 5), (boxes, 6), (boxes, 5)])) == too_many
    expect refusal_of(take_back(admin, south_id, [(cans, 1)])) == too_many
    expect take_back(admin, south_id, [(boxes, 5)]).text_at("field") == "stock.{boxes}"
    expect take_back(admin, north_id, [(cans, 5), ("nothing", 1)]).status() == 404
    expect take_back(admin, "nobody", [(cans, 1)]).status() == 404
    expect take_back(admin, north_id, []).status() == 400
    expect take_back(bank.north, north_id, [(cans, 1)]).status() == 403
    expect bank.swept() == [53, 47, 0]

    expect take_back(admin, south_id, [(boxes, 4)]).status() == 201
    expect refusal_of(take_back(admin, south_id, [(boxes, 1)])) == too_many
  })
}

// ## Cancelling a return

test "a cancelled return's food is back at its pantry, though it's quarantined" {
  with_recalled_beans(bank => {
    Bank { admin, north, north_id, cans, boxes, .. } = bank
    shipments = bank.sweep().json_at("shipments")
    list = north.get("/pull-list").body
    id = take_back(admin, north_id, [(boxes, 4)]).text_at("id")
    expect bank.swept() == [65, 35, 0] and bank.swept_returns() == [(id, false)]

    reply = cancel_return(admin, id)
    expect reply.status() == 200
    expect reply.body == json.object().put("id", id).put("cancelled", true).finish()
    expect whereabouts(admin, boxes) == (6, 14)
    expect ship(admin, north_id, [(boxes, 1)]).text_at("error") == "quarantined"
    expect bank.swept() == [53, 47, 0] and bank.swept_returns() == [(id, true)]
    sweep = bank.sweep()
    expect sweep.int_at("shipments.size") == 3 and sweep.json_at("shipments") == shipments
    expect sweep.int_at("returns.0.quantity") == 4
    expect pulled(north) == [(boxes, 10, [10]), (cans, 5, [5])]
    expect north.get("/pull-list").int_at("items.0.returned") == 0
    expect north.get("/pull-list").body == list
  })
}

test "a return from the wrong pantry is cancelled, and recorded again" {
  with_recalled_beans(bank => {
    Bank { admin, north, south, north_id, south_id, cans, boxes, .. } = bank
    wrong = take_back(admin, south_id, [(boxes, 4)]).text_at("id")
    expect pulled(south).is_empty()
    expect cancel_return(admin, wrong).status() == 200
    right = take_back(admin, north_id, [(boxes, 4)]).text_at("id")

    expect pulled(south) == [(boxes, 4, [4])]
    expect pulled(north) == [(boxes, 10, [6]), (cans, 5, [5])]
    progress = bank.progress()
    expect by_pantry(progress) == [("north", [35, 12, 0, 0, 23]), ("south", [12, 0, 0, 0, 12])]
    expect progress.int_at("on_hand") == 65
    expect bank.swept_returns() == [(right, false), (wrong, true)]
  })
}

test "a return is undone whole and once, however often it's cancelled" {
  with_recalled_beans(bank => {
    Bank { admin, north, north_id, cans, boxes, .. } = bank
    first = take_back(admin, north_id, [(boxes, 2), (cans, 5)]).text_at("id")
    second = take_back(admin, north_id, [(boxes, 3)]).text_at("id")
    for time in 1..=3 {
      if time == 3 {
        kill()
        start([])
      }

      expect cancel_return(admin, first).status() == 200
      expect whereabouts(admin, boxes) == (9, 11) and whereabouts(admin, cans) == (35, 5)
      expect pulled(north) == [(boxes, 10, [7]), (cans, 5, [5])]
      list = north.get("/pull-list")
      expect (list.int_at("items.0.returned"), list.int_at("items.1.returned")) == (3, 0)
      expect bank.swept_returns() == [(first, true), (first, true), (second, false)]
    }
  })
}

test "cancelling a return keeps the pantry's reports, and lets it report the rest" {
  with_recalled_beans(bank => {
    Bank { admin, north, north_id, cans, boxes, .. } = bank
    expect report(north, [destroyed(boxes, cans, 6)]).status() == 201
    id = take_back(admin, north_id, [(boxes, 4)]).text_at("id")
    expect pulled(north) == [(cans, 5, [5])]

    expect cancel_return(admin, id).status() == 200
    expect pulled(north) == [(boxes, 10, [4]), (cans, 5, [5])]
    expect north.get("/pull-list").int_at("items.0.look_for.0.destroyed") == 6
    expect north.get("/reports").json_at("reports.0.cancelled") == "false"
    expect report(north, [handed_out(boxes, cans, 4)]).status() == 201
    expect refusal_of(take_back(admin, north_id, [(boxes, 1)])) == too_many
  })
}

test "a pantry can't cancel a return, and only a return's id is found" {
  with_recalled_beans(bank => {
    Bank { admin, north, south, north_id, boxes, .. } = bank
    id = take_back(admin, north_id, [(boxes, 4)]).text_at("id")
    for by in [north, south] {
      expect cancel_return(by, id).status() == 403 and cancel_return(by, "nothing").status() == 403
    }

    shipment = bank.sweep().text_at("shipments.0.shipment")
    others: [Text] = ["nothing", shipment, north_id, boxes, id[..8]]
    for other in others { expect cancel_return(admin, other).status() == 404 }
    expect bank.swept() == [65, 35, 0] and bank.swept_returns() == [(id, false)]
  })
}

test "a return isn't cancelled, even in part, once its packages have left the shelves" {
  way = each(0..4)
  with_recalled_beans(bank => {
    Bank { admin, north_id, south_id, cans, boxes, .. } = bank
    id = take_back(admin, north_id, [(cans, 5), (boxes, 2), (boxes, 2)]).text_at("id")
    expect withdraw(admin, bank.recall).status() == 200
    _ = match way {
      0 => discard(admin, boxes, 7)
      1 => unpack(admin, boxes, 7)
      2 => repack(admin, 1, [(boxes, 7)])
      else => ship(admin, south_id, [(boxes, 7)])
    }

    expect on_hand(admin, boxes) == 3
    before = (bank.sweep().body, bank.progress().body)
    refusal = cancel_return(admin, id)
    expect refusal_of(refusal) == (409, "not_enough")
    expect refusal.text_at("field") == "stock.{boxes}"
    expect (bank.sweep().body, bank.progress().body) == before
  })
}

test "a return whose boxes were discarded is corrected by recording the right one first" {
  with_recalled_beans(bank => {
    Bank { admin, south, north_id, south_id, boxes, .. } = bank
    wrong = take_back(admin, south_id, [(boxes, 4)]).text_at("id")
    expect discard(admin, boxes, 10).status() == 201
    expect cancel_return(admin, wrong).text_at("error") == "not_enough"
    expect take_back(admin, north_id, [(boxes, 4)]).status() == 201

    // None is on hand the second time, and it still gets 200.
    for _ in 0..2 { expect cancel_return(admin, wrong).status() == 200 }
    expect whereabouts(admin, boxes) == (0, 10) and pulled(south) == [(boxes, 4, [4])]
  })
}

test "an idempotency key cancels only the return that it was first sent for" {
  with_recalled_beans(bank => {
    Bank { admin, north_id, boxes, .. } = bank
    ids = List.filled_by(2, _ => take_back(admin, north_id, [(boxes, 2)]).text_at("id"))
    once = admin.with_header("idempotency-key", "k")
    first = cancel_return(once, ids[0])
    expect first.status() == 200 and cancel_return(once, ids[0]).body == first.body
    expect cancel_return(once, ids[1]).text_at("error") == "key_reused"
    expect bank.swept_returns() == [(ids[0], true), (ids[1], false)]
  })
}

// ## Races and faults

test "a return that's cancelled twice at once, as its boxes are discarded, is undone at most once" {
  with_recalled_beans(bank => {
    Bank { admin, north, north_id, boxes, .. } = bank
    expect take_back(admin, north_id, [(boxes, 5)]).status() == 201
    id = take_back(admin, north_id, [(boxes, 4)]).text_at("id")
    statuses = simulate(only: [], () => tasks.map_index(3, i => {
      if i == 1 { discard(admin, boxes, 12).status() } else { cancel_return(admin, id).status() }
    }))

    if statuses[1] == 201 {
      expect statuses == [409, 201, 409] and whereabouts(admin, boxes) == (3, 5)
      expect pulled(north)[0] == (boxes, 10, [1])
    } else {
      expect statuses == [200, 409, 200] and whereabouts(admin, boxes) == (11, 9)
      expect pulled(north)[0] == (boxes, 10, [5])
    }
  })
}

test "whatever fails, a cancellation is saved whole or not at all, and counts once" {
  with_recalled_beans(bank => {
    Bank { admin, north_id, cans, boxes, .. } = bank
    id = take_back(admin, north_id, [(boxes, 2), (cans, 5)]).text_at("id")
    once = admin.with_header("idempotency-key", "k")
    reply = simulate(() => cancel_return(once, id))
    is_cancelled = bank.swept_returns()[0].1
    expect is_cancelled or reply.end is not :status(200)
    expect bank.swept_returns() == [(id, is_cancelled), (id, is_cancelled)]
    expect bank.swept() == if is_cancelled { [53, 47, 0] } else { [64, 36, 0] }

    expect cancel_return(once, id).status() == 200
    expect bank.swept() == [53, 47, 0]
    expect by_pantry(bank.progress())[0] == ("north", [35, 0, 0, 0, 35])
  })
}
