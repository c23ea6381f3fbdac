// Correcting a return in one step.
import tasks
import server/scenarios { kill, start }
import ../main { with_server }
import ./api {
  accept, add_account, beans, cancel_return, correct_return, discard, log_in, on_hand, pulled,
  refusal_of, repack, ship, take_back, too_many, unpack, upload_all_of, whereabouts, withdraw,
}
import ./bank { Bank, with_recalled_beans }

with scenarios

test "a miscounted return is corrected after its boxes were discarded" {
  with_recalled_beans(bank => {
    Bank { admin, south, south_id, boxes, .. } = bank
    wrong = take_back(admin, south_id, [(boxes, 4)]).text_at("id")
    expect discard(admin, boxes, 9).status() == 201
    before = bank.everything()
    expect refusal_of(cancel_return(admin, wrong)) == (409, "not_enough")
    expect refusal_of(correct_return(admin, wrong, south_id, [(boxes, 2)])) == (409, "not_enough")
    expect refusal_of(correct_return(admin, wrong, south_id, [(boxes, 5)])) == too_many
    expect bank.everything() == before

    reply = correct_return(admin, wrong, south_id, [(boxes, 3)])
    expect reply.status() == 201 and reply.text_at("id") != wrong
    expect whereabouts(admin, boxes) == (0, 11)
    expect admin.get("/stock/{boxes}").int_at("discarded") == 9
    expect pulled(south) == [(boxes, 4, [1])]
    expect south.get("/pull-list").int_at("items.0.returned") == 3
    expect bank.swept() == [35, 38, 27]
    expect bank.swept_returns() == [(wrong, true), (reply.text_at("id"), false)]

    after = bank.everything()
    kill()
    start([])
    expect refusal_of(correct_return(admin, wrong, south_id, [(boxes, 3)])) == (409, "cancelled")
    expect cancel_return(admin, wrong).status() == 200
    expect bank.everything() == after
  })
}

test "a return is corrected to another pantry, once for each key" {
  with_recalled_beans(bank => {
    Bank { admin, north, south, north_id, south_id, cans, boxes, .. } = bank
    wrong = take_back(admin, south_id, [(boxes, 4)]).text_at("id")
    expect unpack(admin, boxes, 10).status() == 204
    expect correct_return(south, wrong, north_id, [(boxes, 4)]).status() == 403
    shipment = bank.sweep().text_at("shipments.0.shipment")
    expect correct_return(admin, shipment, north_id, [(boxes, 4)]).status() == 404

    once = admin.with_header("idempotency-key", "k")
    replies = List.filled_by(2, _ => correct_return(once, wrong, north_id, [(boxes, 4)]))
    expect replies.all(reply => reply.status() == 201) and replies[0].body == replies[1].body
    expect on_hand(admin, boxes) == 0
    expect pulled(south) == [(boxes, 4, [4])]
    expect pulled(north) == [(boxes, 10, [6]), (cans, 5, [5])]
    expect bank.swept() == [65, 35, 0] and bank.swept_returns().size == 2
  })
}

test "a return is corrected to other stock, and cancelling that doesn't bring the first back" {
  with_server(() => {
    admin = log_in("admin")
    north_id = add_account(admin, "pantries", "north")
    north = log_in("north")
    cans = admin.post("/receipts", beans).text_at("id")
    boxes = repack(admin, 10, [(cans, 3)]).text_at("id")
    expect ship(admin, north_id, [(boxes, 4), (cans, 5)]).status() == 201
    recall = accept(admin, upload_all_of(admin, "111")).text_at("id")
    wrong = take_back(admin, north_id, [(cans, 2)]).text_at("id")

    reply = correct_return(admin, wrong, north_id, [(boxes, 2)])
    expect reply.status() == 201
    expect admin.get("/recalls/{recall}/sweep").json_at("totals.affected")
      == `{"received":100,"on_hand":89,"shipped":11,"discarded":0}`
    expect pulled(north) == [(boxes, 4, [2]), (cans, 5, [5])]

    expect cancel_return(admin, reply.text_at("id")).status() == 200
    sweep = admin.get("/recalls/{recall}/sweep")
    expect sweep.json_at("totals.affected")
      == `{"received":100,"on_hand":83,"shipped":17,"discarded":0}`
    expect sweep.int_at("returns.size") == 2
    expect pulled(north) == [(boxes, 4, [4]), (cans, 5, [5])]
    for at in 0..2 {
      expect sweep.json_at("returns.{at}.cancelled") == "true"
      expect north.get("/pull-list").int_at("items.{at}.returned") == 0
    }
  })
}

// `real` boxes came back from south. Then all that was really on the shelf went one way or another.
test "a mistaken return is corrected to what happened, whatever became of its boxes" {
  (recorded, real, is_from_south, way) = (each(1, 4), each(1, 3), each(true, false), each(0..4))
  with_recalled_beans(bank => {
    Bank { admin, north, south, north_id, south_id, cans, boxes, .. } = bank
    pantry = if is_from_south { south_id } else { north_id }
    wrong = take_back(admin, pantry, [(boxes, recorded)]).text_at("id")
    expect withdraw(admin, bank.recall).status() == 200
    gone = 6 + min(real, recorded)
    _ = match way {
      0 => discard(admin, boxes, gone)
      1 => unpack(admin, boxes, gone)
      2 => repack(admin, 1, [(boxes, gone)])
      else => ship(admin, add_account(admin, "pantries", "east"), [(boxes, gone)])
    }

    _ = bank.recall_all("111")
    expect correct_return(admin, wrong, south_id, [(boxes, real)]).status() == 201
    expect on_hand(admin, boxes) == 6 + real - gone and bank.swept().sum() == 100
    expect pulled(south) == [(boxes, 4, [4 - real])]
    expect pulled(north) == [(boxes, 10, [10]), (cans, 5, [5])]
  })
}

test "a correction's refusals come in order, and change nothing" {
  with_recalled_beans(bank => {
    Bank { admin, north_id, south_id, cans, boxes, .. } = bank
    cancelled = take_back(admin, north_id, [(boxes, 1)]).text_at("id")
    expect cancel_return(admin, cancelled).status() == 200
    wrong = take_back(admin, north_id, [(cans, 5), (boxes, 2), (boxes, 2)]).text_at("id")
    expect discard(admin, boxes, 10).status() == 201
    before = bank.everything()

    for id in [cancelled, wrong] {
      expect correct_return(bank.north, id, north_id, [(boxes, 4)]).status() == 403
      expect correct_return(admin, id, "nobody", [(boxes, 0)]).status() == 400
      for size in [0, 201] {
        expect correct_return(admin, id, "nobody", List.filled(size, (boxes, 1))).status() == 400
      }

      expect correct_return(admin, id, "nobody", [(boxes, 99)]).status() == 404
      expect correct_return(admin, id, north_id, [(boxes, 99), ("nothing", 1)]).status() == 404
    }

    expect correct_return(admin, "nothing", north_id, [(boxes, 99)]).status() == 404
    expect refusal_of(correct_return(admin, cancelled, north_id, [(boxes, 99)]))
      == (409, "cancelled")

    // Each of these would also leave too few boxes. South gains nothing from north's return.
    expect refusal_of(correct_return(admin, wrong, north_id, [(boxes, 3), (cans, 3), (cans, 3)]))
      == too_many
    expect refusal_of(correct_return(admin, wrong, south_id, [(boxes, 3), (cans, 1)])) == too_many
    short = correct_return(admin, wrong, north_id, [(cans, 5), (boxes, 3)])
    expect refusal_of(short) == (409, "not_enough") and short.text_at("field") == "stock.{boxes}"
    expect bank.everything() == before

    // A correction can be corrected in its turn.
    second = correct_return(admin, wrong, south_id, [(boxes, 1), (boxes, 3)]).text_at("id")
    expect correct_return(admin, second, north_id, [(boxes, 10)]).status() == 201
    expect whereabouts(admin, boxes) == (6, 4) and whereabouts(admin, cans) == (35, 5)
  })
}

// ## Races and faults

test "a return that's corrected twice and cancelled, all at once, is undone once" {
  with_recalled_beans(bank => {
    Bank { admin, north, north_id, cans, boxes, .. } = bank
    wrong = take_back(admin, north_id, [(boxes, 4)]).text_at("id")
    replies = simulate(only: [], () => tasks.map_index(3, i => {
      if i == 0 {
        cancel_return(admin, wrong)
      } else {
        correct_return(admin, wrong, north_id, [(boxes, i)])
      }
    }))

    expect replies[0].status() == 200
    back = replies.find_where(reply => reply.status() == 201) else 0
    for i in 1..3 {
      if i != back { expect refusal_of(replies[i]) == (409, "cancelled") }
    }

    expect whereabouts(admin, boxes) == (6 + back, 14 - back)
    expect pulled(north) == [(boxes, 10, [10 - back]), (cans, 5, [5])]
  })
}

test "whatever fails, a correction is saved whole or not at all, and counts once" {
  with_recalled_beans(bank => {
    Bank { admin, north_id, south_id, boxes, .. } = bank
    wrong = take_back(admin, south_id, [(boxes, 4)]).text_at("id")
    once = admin.with_header("idempotency-key", "k")
    reply = simulate(() => correct_return(once, wrong, north_id, [(boxes, 3)]))
    flags = bank.swept_returns().map(each => each.1)
    expect flags == [false, true] or (flags == [false] and reply.end is not :status(201))
    expect bank.swept() == if flags.size == 2 { [62, 38, 0] } else { [65, 35, 0] }

    expect correct_return(once, wrong, north_id, [(boxes, 3)]).status() == 201
    expect bank.swept() == [62, 38, 0] and bank.swept_returns().size == 2
  })
}
