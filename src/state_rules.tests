// These tests break each rule in `State.rules` on purpose. The routes never do, so nothing else
// would notice if a rule were weakened or removed.
import time { Date }
import ./codes { ProductCode }
import ./ledger
import ./returns

fn beans() -> ProductCode { ProductCode.read("111") else panic("that's a code") }

fn receipt(quantity: Quantity) -> Receipt {
  label = Label { product: beans() }
  Receipt { name: "Beans", donor: none, label, quantity, at: Moment.epoch() }
}

const boxes_of_beans = Repacking {
  name: "Box",
  each_box: [Portion { batch: "beans", quantity: 1 }],
  quantity: 2,
  at: Moment.epoch(),
}

fn report_by(pantry: Str) -> Report {
  item = ReportItem { stock: "beans", receipt: "beans", outcome: :destroyed, quantity: 1 }
  Report { pantry, items: [item], by: pantry, at: Moment.epoch() }
}

// Returns the name of the rule that this edit breaks, or "" if it breaks none.
fn broken_rule(make_edit: fn(edit State), role: Int = coordinator_role) -> Text {
  var before = State {}
  before.pantries.insert("north", Pantry { name: "north" })
  ledger.receive(edit before, "beans", receipt(10))
  before.recalls.insert("recall", Recall { title: "Beans", uploaded_at: Moment.epoch() })
  before.lines.insert(("recall", 0), Line { product: beans() })
  before.recalls.insert("old", Recall {
    title: "Old",
    status: :withdrawn,
    uploaded_at: Moment.epoch(),
  })

  ledger.repack(edit before, "boxes", boxes_of_beans) catch _ { panic("there are enough") }
  ledger.ship(
    edit before,
    "first",
    "north",
    [Portion { batch: "beans", quantity: 3 }],
    Moment.epoch(),
  ) catch _ {
    panic("there are enough")
  }

  returns.take_back(
    edit before,
    "back",
    "north",
    [Portion { batch: "beans", quantity: 1 }],
    Moment.epoch(),
  ) catch _ {
    panic("that was sent")
  }

  undone = ReturnItem { batch: "beans", quantity: 1, at: Moment.epoch(), cancelled: true }
  before.returns.insert(("north", "undone", 0), undone)
  before.reports.insert("report", report_by("north"))
  before.reports.insert("cancelled", Report { ..report_by("north"), cancelled: true })
  dented = Discard { batch: "beans", quantity: 1, reason: "Dented", at: Moment.epoch() }
  ledger.discard(edit before, "dented", dented) catch _ { panic("there are enough") }
  var after = copy before, tx = saved_state.fake_tx("ann", Moment.epoch(), role: role)
  make_edit(edit after)
  saved_state.run_rules(before, after, edit tx)
  tx.broken_rule.map(e => "{e.text()}") else ""
}

fn edit_beans(edit state: State, change: fn(edit Batch)) {
  expect state.batches.update("beans", change)
}

test "only a coordinator changes the records" {
  expect broken_rule(state => ledger.receive(edit state, "more", receipt(5))) == ""
  expect broken_rule(state => ledger.receive(edit state, "more", receipt(5)), role: 0)
    == "only a coordinator changes the records"
}

test "only a coordinator cancels a return" {
  expect broken_rule(state => cancel_return_with(edit state, _ => {})) == ""
  expect broken_rule(state => cancel_return_with(edit state, _ => {}), role: 0)
    == "only a coordinator changes the records"
}

fn cancel_return_with(edit state: State, change: fn(edit ReturnItem)) {
  returns.cancel_return(edit state, "back") catch _ { panic("it's still on hand") }
  expect state.returns.update(("north", "back", 0), change)
}

// The caller is ann.
test "a pantry changes only its own reports" {
  (pantry, role, is_total) = (each("ann", "north"), each(0, coordinator_role), each(true, false))
  broken = broken_rule(role: role, make_edit: state => {
    if is_total {
      state.answers.put((pantry, "boxes"), Answers {})
    } else {
      state.reports.insert("new", report_by(pantry))
    }
  })

  expect broken
    == if pantry == "north" and role == 0 { "a pantry changes only its own reports" } else { "" }
  expect broken_rule(state => cancel_with(edit state, _ => {}), role: 0)
    == "a pantry changes only its own reports"
}

test "history is never rewritten" {
  what = each(0..18)
  broken = broken_rule(state => match what {
    0 => state.receipts.remove("beans")
    1 => state.repackings.remove("boxes")
    2 => state.pantries.remove("north")
    3 => state.deliveries.remove(("north", "first", 0))
    4 => state.discards.remove("dented")
    5 => state.batches.remove("boxes")
    6 => edit_beans(edit state, batch => batch.contents.clear())
    7 => edit_beans(edit state, batch => batch.name = "Rice")
    8 => withdraw_with(edit state, recall => recall.title = "Rice")
    9 => state.returns.remove(("north", "back", 0))
    10 => state.reports.remove("report")
    11 => cancel_with(edit state, report => report.items.clear())
    12 => cancel_with(edit state, report => report.pantry = "south")
    13 => state.reports.put("cancelled", report_by("north"))
    14 => cancel_return_with(edit state, item => item.quantity += 1)
    15 => cancel_return_with(edit state, item => item.batch = "boxes")
    16 => _ = state.returns.update(("north", "undone", 0), item => item.cancelled = false)
    else => withdraw_with(edit state, recall => recall.accepted_at = Moment.epoch())
  })

  expect broken == "history is never rewritten"
  expect broken_rule(state => withdraw_with(edit state, _ => {})) == ""
  expect broken_rule(state => cancel_with(edit state, _ => {})) == ""
}

fn cancel_with(edit state: State, change: fn(edit Report)) {
  expect state.reports.update("report", report => report.cancelled = true)
  expect state.reports.update("report", change)
}

fn withdraw_with(edit state: State, change: fn(edit Recall)) {
  set_status(edit state, "recall", :withdrawn)
  expect state.recalls.update("recall", change)
}

test "a new donation has a product code" {
  typed = each("t.b.d.", "0 t.b.d.", "torn")
  label = Label { product: ProductCode.read(typed) else panic("that's read as a code") }
  expect broken_rule(state => ledger.receive(edit state, "more", Receipt { ..receipt(5), label }))
    == "a new donation has a product code"
}

test "a new recall has no mangled barcode" {
  product = ProductCode.read("4.13E11") else panic("that's read as a code")
  expect broken_rule(state => state.lines.insert(("new", 0), Line { product }))
    == "a new recall has no mangled barcode"
}

test "a new date is in the years 2000 to 2099" {
  (date, place) = (Date.of(each(27, 1999, 2100), 2, 1), each(0..3))
  label = Label { product: beans(), date }
  broken = broken_rule(state => match place {
    0 => ledger.receive(edit state, "more", Receipt { ..receipt(5), label })
    1 => state.lines.insert(("new", 0), Line { product: beans(), date_from: date })
    else => state.lines.insert(("new", 0), Line { product: beans(), date_to: date })
  })

  expect broken == "a new date is in the years 2000 to 2099"
}

test "a shipment goes to a known pantry" {
  delivery = Delivery { batch: "beans", quantity: 1, at: Moment.epoch() }
  expect broken_rule(state => state.deliveries.insert(("nowhere", "1", 0), delivery))
    == "a shipment goes to a known pantry"
}

test "what's counted as discarded was discarded" {
  expect broken_rule(state => edit_beans(edit state, batch => batch.discarded += 1))
    == "what's counted as discarded was discarded"
}

test "what's counted as shipped went to a pantry" {
  expect broken_rule(state => edit_beans(edit state, batch => batch.shipped += 1))
    == "what's counted as shipped went to a pantry"
}

test "what's counted as returned came back" {
  broken = broken_rule(state => edit_beans(edit state, batch => {
    batch.shipped -= 1
    batch.returned += 1
  }))

  expect broken == "what's counted as returned came back"
}

test "a cancelled return isn't counted as returned" {
  broken = broken_rule(state => {
    expect state.returns.update(("north", "back", 0), item => item.cancelled = true)
  })

  expect broken == "what's counted as returned came back"
}

fn set_status(edit state: State, id: Str, status: Status) {
  expect state.recalls.update(id, recall => recall.status = status)
  if status is :accepted { in_force.add(edit state, id) }
}

test "a recall goes from draft to accepted to withdrawn" {
  rule = "a recall goes from draft to accepted to withdrawn"
  expect broken_rule(state => set_status(edit state, "recall", :accepted)) == ""
  expect broken_rule(state => set_status(edit state, "old", :accepted)) == rule
  expect broken_rule(state => state.recalls.remove("recall")) == rule
}

test "a recall's lines stay as they were uploaded" {
  rule = "a recall's lines stay as they were uploaded"
  expect broken_rule(state => state.lines.remove(("recall", 0))) == rule
  expect broken_rule(state => state.lines.insert(("recall", 1), Line { product: beans() })) == rule
}

test "recalled food is never shipped" {
  delivery = Delivery { batch: each("beans", "boxes"), quantity: 1, at: Moment.epoch() }
  status: Status = each(Status.all[1..])
  broken = broken_rule(state => {
    state.deliveries.insert(("north", "1", 0), delivery)
    expect state.batches.update(delivery.batch, batch => {
      batch.on_hand -= 1
      batch.shipped += 1
    })

    set_status(edit state, "recall", status)
  })

  expect broken == if status is :accepted { "recalled food is never shipped" } else { "" }
}

test "recalled food is never packed into a box" {
  broken = broken_rule(state => {
    ledger.repack(edit state, "more", boxes_of_beans) catch _ { panic("there are enough") }
    set_status(edit state, "recall", :accepted)
  })

  expect broken == "recalled food is never packed into a box"
}
