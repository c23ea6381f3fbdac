// Which labels a recall covers, and which are refused. matching.tests has the finer points.
import server/scenarios { kill, power_loss, start, TestClient }
import ../main { with_server }
import ./api {
  accept, add_account, beans, by_pantry, destroyed, donate, expect_line_refused, is_quarantined,
  log_in, pulled, refusal_of, repack, report, ship, some_beans, upload, upload_both_ways, verdicts,
  withdraw,
}

with scenarios

test "a label's lot and date are judged as they were sent, before and after a power loss" {
  with_server(() => {
    admin = log_in("admin")
    labels = [
      (`"lot":"a-0150","date":"2027-02-01"`, "affected"),
      (`"lot":"A150"`, "possibly_affected"),
      (`"lot":null,"date":"2027-02-01"`, "possibly_affected"),
      (`"lot":"","date":"2027-02-01"`, "possibly_affected"),
      (`"lot":"A3?0","date":"2027-02-01"`, "possibly_affected"),
      (`"lot":"A300","date":"2027-02-01"`, "clear"),
      (`"lot":"A150","date":"2027-03-01"`, "clear"),
    ]

    ids = labels.map(((label, _)) => {
      admin.post("/receipts", "\{\"name\":\"Beans\",\"product\":\"111\",\"quantity\":1,{label}}")
        .text_at("id")
    })

    file = "product,lot_from,lot_to,date_from,date_to\n111,A100,A200,2027-02-01,2027-02-28\n"
    recall = admin.post("/recalls/csv?title=Listeria", file, :text).text_at("id")
    expect accept(admin, recall).status() == 200
    for _ in 0..2 {
      sweep = admin.get("/recalls/{recall}/sweep")
      for at, (_, verdict) in labels {
        expect sweep.json_at("stock.{verdict}").contains(ids[at])
        expect is_quarantined(admin, ids[at]) == (verdict != "clear")
      }

      power_loss()
      start([])
    }
  })
}

// ## Lots

const months = `[{"product":"111","lot_from":"JAN15","lot_to":"MAR20"}]`

test "a recall of JAN15 to MAR20 holds and pulls FEB01" {
  with_server(() => {
    admin = log_in("admin")
    north = add_account(admin, "pantries", "north")
    ids = ["JAN14", "JAN20", "FEB01", "APR01"].map(lot => donate(admin, "111", lot).text_at("id"))
    expect ship(admin, north, [(ids[2], 4)]).status() == 201

    recall = upload(admin, months)
    expect verdicts(admin, recall, ids)
      == ["possibly_affected", "affected", "possibly_affected", "possibly_affected"]
    expect admin.get("/recalls/{recall}/sweep").json_at("totals.possibly_affected")
      == `{"received":30,"on_hand":26,"shipped":4,"discarded":0}`

    expect accept(admin, recall).status() == 200
    expect ship(admin, north, [(ids[2], 1)]).text_at("error") == "quarantined"
    list = log_in("north").get("/pull-list")
    expect (list.text_at("items.0.stock"), list.int_at("items.0.quantity")) == (ids[2], 4)
  })
}

test "a recall with a line for each month clears the other months" {
  with_server(() => {
    admin = log_in("admin")
    ids = ["FEB01", "JAN14", "MAR01"].map(lot => donate(admin, "111", lot).text_at("id"))
    file = "product,lot_from,lot_to\n111,JAN15,JAN31\n111,FEB01,FEB28\n"
    recall = admin.post("/recalls/csv?title=Listeria", file, :text).text_at("id")
    expect verdicts(admin, recall, ids) == ["affected", "clear", "clear"]
  })
}

test "a range whose letters sort backward is saved, and only a date clears a lot" {
  with_server(() => {
    admin = log_in("admin")
    var ids = ["JAN15", "JAN20", "FEB01"].map(lot => donate(admin, "111", lot).text_at("id"))
    ids.push(donate(admin, "111", "MAR05", "2027-03-05").text_at("id"))
    lots: List<(Str, Str)> = [("lot_from", "JAN15"), ("lot_to", "FEB20")]
    undated = upload_both_ways(admin, lots)
    dated = upload_both_ways(admin, lots + [("date_from", "2027-01-15"), ("date_to", "2027-02-20")])
    expect [undated.0, undated.1, dated.0, dated.1].all(reply => reply.status() == 201)

    kill()
    start([])
    for reply in [undated.0, undated.1] {
      expect verdicts(admin, reply.text_at("id"), ids) == List.filled(4, "possibly_affected")
    }

    for reply in [dated.0, dated.1] {
      expect verdicts(admin, reply.text_at("id"), ids)
        == ["possibly_affected", "possibly_affected", "possibly_affected", "clear"]
    }

    expect_line_refused(admin, [("lot_from", "A200"), ("lot_to", "A100")])
  })
}

test "a recall's lots may start at all zeros, if they end at a lot of that pattern" {
  with_server(() => {
    admin = log_in("admin")
    ids = ["050", "100", "000", "A50"].map(lot => donate(admin, "111", lot).text_at("id"))
    (as_json, as_csv) = upload_both_ways(admin, [("lot_from", "000"), ("lot_to", "099")])
    for reply in [as_json, as_csv] {
      expect reply.status() == 201
      expect verdicts(admin, reply.text_at("id"), ids)
        == ["affected", "clear", "possibly_affected", "possibly_affected"]
      power_loss()
      start([])
    }

    expect upload_both_ways(admin, [("lot_from", "0"), ("lot_to", "500")]).0.status() == 201
    expect_line_refused(admin, [("lot_from", "000"), ("lot_to", "000")])
    expect_line_refused(admin, [("lot_from", "000"), ("lot_to", "A99")])
    expect_line_refused(admin, [("lot_from", "000")])
    expect_line_refused(admin, [("lot_to", "000")])
  })
}

// ## Dates

test "a donation with a mistyped year is refused" {
  with_server(() => {
    admin = log_in("admin")
    for date in ["0027-02-01", "1999-12-31", "2100-01-01"] {
      reply = donate(admin, "111", "A150", date)
      expect reply.status() == 400 and reply.text_at("field") == "date"
    }

    for date in ["2000-01-01", "2099-12-31"] {
      expect donate(admin, "111", "A150", date).status() == 201
    }

    expect admin.get("/stock").int_at("stock.size") == 2
  })
}

// ## Product codes

test "a donation whose product code is a placeholder is refused" {
  with_server(() => {
    admin = log_in("admin")
    for product in ["unknown", "N/A", " none ", "0 none", "", "000"] {
      reply = admin.post("/receipts", beans.replace("111", product))
      expect reply.status() == 400 and reply.text_at("field") == "product"
    }

    expect admin.post("/receipts", beans.replace("111", "BANANA-1")).status() == 201
    expect admin.get("/stock").int_at("stock.size") == 1
  })
}

test "a donation's product code needs a digit, and a recall's doesn't" {
  with_server(() => {
    admin = log_in("admin")
    for product in ["no barcode", "torn", "BANANA"] {
      reply = admin.post("/receipts", beans.replace("111", product))
      expect reply.status() == 400 and reply.text_at("field") == "product"
    }

    for product in ["APPLES-1", "APPLES-0", "0-APPLES"] {
      expect admin.post("/receipts", beans.replace("111", product)).status() == 201
    }

    expect admin.get("/stock").int_at("stock.size") == 3
    expect admin.post("/recalls", `{"title":"Torn","lines":[{"product":"torn"}]}`).status() == 201
  })
}

fn donate_similar_codes(by: TestClient) -> List<Text> {
  labels = [
    ("041303001236", "A150"),
    ("04130300123", "A150"),
    ("04130300123", "A300"),
    ("041303001243", "A150"),
    ("0413030012", "A150"),
  ]

  labels.map(((product, lot)) => donate(by, product, lot).text_at("id"))
}

test "food whose code lacks the recall's check digit is held and pulled" {
  with_server(() => {
    admin = log_in("admin")
    north_id = add_account(admin, "pantries", "north")
    ids = donate_similar_codes(admin)
    cut = ids[1]
    expect ship(admin, north_id, [(cut, 4)]).status() == 201
    recall = upload(admin, some_beans.replace("111", "041303001236"))
    expect accept(admin, recall).status() == 200

    expect verdicts(admin, recall, ids)
      == ["affected", "possibly_affected", "clear", "clear", "clear"]
    expect admin.get("/recalls/{recall}/sweep").json_at("totals.possibly_affected")
      == `{"received":10,"on_hand":6,"shipped":4,"discarded":0}`
    for refusal in [ship(admin, north_id, [(cut, 1)]), repack(admin, 1, [(cut, 1)])] {
      expect refusal_of(refusal) == (409, "quarantined")
    }

    north = log_in("north")
    expect pulled(north) == [(cut, 4, [4])]
    expect report(north, [destroyed(cut, cut, 4)]).status() == 201
    expect by_pantry(admin.get("/recalls/{recall}/progress")) == [("north", [4, 0, 4, 0, 0])]
    expect withdraw(admin, recall).status() == 200
    expect ship(admin, north_id, [(cut, 1)]).status() == 201
  })
}

test "codes are near in either direction, if they're all digits and long enough" {
  with_server(() => {
    admin = log_in("admin")
    ids = donate_similar_codes(admin)
    expect verdicts(admin, upload(admin, `[{"product":"41303-00123"}]`), ids)
      == ["possibly_affected", "affected", "affected", "clear", "possibly_affected"]

    more = ["1234567", "APPLES-1234567"].map(code => donate(admin, code, "A150").text_at("id"))
    for lines in [`[{"product":"123456"}]`, `[{"product":"APPLES-12345678"}]`] {
      expect verdicts(admin, upload(admin, lines), more) == ["clear", "clear"]
    }

    recall = upload(admin, `[{"product":"12345678"}]`)
    expect verdicts(admin, recall, more) == ["possibly_affected", "clear"]
    expect admin.get("/recalls/{recall}/sweep").json_at("never_received") == `["12345678"]`
  })
}

test "a recall that names two near codes holds each food once, by its worse line" {
  with_server(() => {
    admin = log_in("admin")
    north = add_account(admin, "pantries", "north")
    (whole, cut) = ("041303001236", "04130300123")
    ids = ["A150", "B150", "C150"].map(lot => donate(admin, whole, lot).text_at("id"))
      + [some("A150"), some("B150"), none].map(lot => donate(admin, cut, lot).text_at("id"))
    expect ship(admin, north, [(ids[5], 2)]).status() == 201
    file = "product,lot_from,lot_to\n{whole},A100,A200\n{cut},B100,B200\n"
    recall = admin.post("/recalls/csv?title=Listeria", file, :text).text_at("id")
    expect accept(admin, recall).status() == 200

    expect verdicts(admin, recall, ids[..3]) == ["affected", "possibly_affected", "clear"]
    expect verdicts(admin, recall, ids[3..])
      == ["possibly_affected", "affected", "possibly_affected"]
    for at, id in ids {
      expect admin.get("/stock/{id}").json_at("contents.0.held_by")
        == if at == 2 { "[]" } else { "[\"{recall}\"]" }
    }

    list = log_in("north").get("/pull-list")
    expect list.int_at("items.size") == 1 and list.text_at("items.0.stock") == ids[5]
    expect list.text_at("items.0.verdict") == "possibly_affected"
    expect list.int_at("items.0.look_for.0.recalls.size") == 1
    expect list.text_at("items.0.look_for.0.recalls.0.id") == recall
  })
}
