// What each kind of caller can reach and learn, on every route.
import json
import server/access_test { Customer }
import server/request_search
import server/scenarios { anonymous }
import server/two_worlds
import ../main { with_server }
import ./api {
  accept, add_account, beans, cancel_report, cancel_return, correct_return, destroyed, discard,
  handed_out, log_in, repack, report, rice, ship, some_beans, take_back, unpack, upload,
  upload_all_of, withdraw,
}
import ./bank { Bank, recall_beans }

with scenarios

// A customer is a pantry. This sends each route one request that works, with small numbers, so that
// the next two tests can copy it and reach its limits.
pub fn set_up_customer(name: Str) -> Customer {
  admin = log_in("admin")
  pantry = add_account(admin, "pantries", name)
  password = json.object().put("password", "{name} password").finish()
  change = json.object().put("old_password", "{name} password").put("password", "only we know")
  _ = log_in(name).put("/password", change.finish())
  _ = admin.put("/pantries/{pantry}/password", password)
  _ = admin.delete("/coordinators/{add_account(admin, "coordinators", "left-{name}")}")
  _ = add_account(admin, "coordinators", "staff-{name}")
  spare_id = add_account(admin, "coordinators", "spare-{name}")
  (staff, spare) = (log_in("staff-{name}"), log_in("spare-{name}"))

  product = "{name}-1"
  receipt = json.object().put("name", "{name} beans").put("product", product).put("quantity", 12)
  cans = staff.post("/receipts", receipt.finish()).text_at("id")
  boxes = repack(staff, 3, [(cans, 2)]).text_at("id")
  bags = staff.post("/receipts", rice).text_at("id")  // These aren't recalled below.
  _ = ship(staff, pantry, [(boxes, 1), (cans, 5)])
  _ = ship(staff, pantry, [(repack(staff, 9, [(bags, 1)]).text_at("id"), 1)])
  _ = take_back(staff, pantry, [(cans, 1)])
  _ = cancel_return(staff, take_back(staff, pantry, [(cans, 1)]).text_at("id"))
  _ = unpack(staff, boxes, 1)
  _ = discard(staff, cans, 1)
  _ = withdraw(
    staff,
    staff.post("/recalls/csv?title=Old", "product\n{product}", :text).text_at("id"),
  )
  _ = accept(staff, upload_all_of(staff, product))
  person = log_in(name)
  _ = report(person, [destroyed(cans, cans, 1), handed_out(boxes, cans, 1)])
  phoned = report(staff, [handed_out(cans, cans, 1)], "/pantries/{pantry}/reports")
  _ = cancel_report(person, phoned.text_at("id"))
  _ = correct_return(staff, take_back(staff, pantry, [(cans, 2)]).text_at("id"), pantry, [
    (cans, 1),
  ])

  Customer {
    people: [person],
    staff: [admin, staff],
    staff_only: ["/* except /login /logout /password /pull-list /reports/* /healthz"],
    refused: [(staff, "/coordinators/*")],
    leavers: [(spare, admin.new_request("DELETE", "/coordinators/{spare_id}", ""))],
  }
}

// This finds each route by itself, including any that's added later.
test "each route keeps pantries apart, and out of the coordinators' work" {
  set_time_limit(5m)
  access_test.run(with_server, set_up_customer)
}

// This fails if a generated request breaks a rule in state_rules.stet, causes a panic or gets
// a 500.
test "no sequence of requests breaks a rule" (seed: request_search.Seed) {
  request_search.run(with_server, seed, set_up_customer)
}

// ## What a pantry can tell about another

// This calls every route, with and without the shipment, and compares the replies byte for byte.
test "a pantry can't tell what another was sent" {
  two_worlds.run(with_server, worlds => {
    admin = log_in("admin")
    north_id = add_account(admin, "pantries", "north")
    south_id = add_account(admin, "pantries", "south")
    (north, south) = (log_in("north"), log_in("south"))
    cans = admin.post("/receipts", beans).text_at("id")
    boxes = repack(admin, 10, [(cans, 3)]).text_at("id")
    expect ship(admin, north_id, [(boxes, 1)]).status() == 201
    _ = worlds.secretly(owner: south, outsiders: [north, anonymous()], () => {
      ship(admin, south_id, [(boxes, 2), (cans, 5)])
    })

    expect ship(admin, north_id, [(boxes, 3)]).status() == 201
    expect accept(admin, upload(admin, some_beans)).status() == 200
  })
}

test "a pantry can't tell what another reported, cancelled or returned" {
  secret = each(0..5)
  two_worlds.run(with_server, worlds => {
    Bank { admin, north, south, south_id, cans, boxes, .. } = recall_beans()
    earlier = report(south, [handed_out(boxes, cans, 1)]).text_at("id")
    sent_back = take_back(admin, south_id, [(boxes, 1)]).text_at("id")
    hidden = worlds.secretly(owner: south, outsiders: [north, anonymous()], () => match secret {
      0 => report(south, [destroyed(boxes, cans, 2)])
      1 => cancel_report(south, earlier)
      2 => cancel_return(admin, sent_back)
      3 => correct_return(admin, sent_back, south_id, [(boxes, 2)])
      else => take_back(admin, south_id, [(boxes, 2)])
    })

    expect cancel_report(north, hidden.text_at("id")).status() == 404
    expect cancel_return(north, hidden.text_at("id")).status() == 403
    expect report(north, [destroyed(boxes, cans, 10)]).status() == 201
    worlds.also_get(["/pull-list?all=true", "/reports?limit=1"])
  })
}
