// Uploading, accepting and withdrawing a recall.
import server/scenarios { wait }
import ../main { with_server }
import ./api {
  accept, add_account, beans, expect_line_refused, log_in, refusal_of, ship, some_beans, upload,
  upload_all_of, upload_both_ways, withdraw,
}

with scenarios

test "a recall is uploaded as a draft, accepted, and withdrawn for good" {
  with_server(() => {
    admin = log_in("admin")
    id = upload(admin, some_beans)
    expect admin.get("/recalls/{id}").json_at("lines") == some_beans
    expect admin.get("/recalls").text_at("recalls.0.status") == "draft"

    accepted = accept(admin, id)
    expect accepted.text_at("status") == "accepted"
    wait(1h)
    expect accept(admin, id).body == accepted.body
    expect withdraw(admin, id).text_at("status") == "withdrawn"
    expect accept(admin, id).status() == 409
    expect accept(admin, "nothing").status() == 404
  })
}

test "a draft that's withdrawn can't be accepted, and holds nothing" {
  with_server(() => {
    admin = log_in("admin")
    cans = admin.post("/receipts", beans).text_at("id")
    id = upload_all_of(admin, "111")
    reply = withdraw(admin, id)
    expect (reply.status(), reply.text_at("status")) == (200, "withdrawn")
    expect reply.text_at("withdrawn_at").starts_with("2027-03-01T09")
    expect not reply.contains("accepted_at")
    expect refusal_of(accept(admin, id)) == (409, "withdrawn")

    sweep = admin.get("/recalls/{id}/sweep")
    expect sweep.text_at("stock.affected.0.id") == cans
    expect sweep.json_at("stock.affected.0.quarantined") == "false"
    expect ship(admin, add_account(admin, "pantries", "north"), [(cans, 100)]).status() == 201
  })
}

test "recalls are listed newest first, and they and the stock come in pages of 1 to 200" {
  with_server(() => {
    admin = log_in("admin")
    ids = List.filled_by(3, _ => upload(admin, some_beans))
    first = admin.get("/recalls?limit=2")
    expect first.int_at("recalls.size") == 2
    expect (first.text_at("recalls.0.id"), first.text_at("recalls.1.id")) == (ids[2], ids[1])
    last = admin.get("/recalls?limit=2&from={first.text_at("next")}")
    expect last.int_at("recalls.size") == 1 and last.text_at("recalls.0.id") == ids[0]
    expect not last.body.contains(`"next"`)

    for path in ["/recalls", "/stock"] {
      expect [200, 0, 201].map(limit => admin.get("{path}?limit={limit}").status())
        == [200, 400, 400]
    }
  })
}

// ## Uploads that are refused

test "a recall with a bad line is refused whole, and the reply says which" {
  with_server(() => {
    admin = log_in("admin")
    lines = `[{"product":"111"},{"product":"111","lot_from":"A2","lot_to":"A1"}]`
    reply = admin.post("/recalls", "\{\"title\":\"Listeria\",\"lines\":{lines}}")
    expect (reply.status(), reply.text_at("field")) == (400, "lines[1]")
    expect admin.post("/recalls", `{"title":"Listeria","lines":[]}`).status() == 400
    expect admin.get("/recalls").int_at("recalls.size") == 0
  })
}

test "a recall with a mistyped year is refused whole, as JSON or CSV" {
  with_server(() => {
    admin = log_in("admin")
    for field in ["date_from", "date_to"] {
      for date in ["0027-01-01", "1999-12-31", "2100-01-01"] {
        expect_line_refused(admin, [(field, date)])
      }
    }

    expect admin.get("/recalls").int_at("recalls.size") == 0
    (as_json, as_csv) =
      upload_both_ways(admin, [("date_from", "2000-01-01"), ("date_to", "2099-12-31")])
    expect as_json.status() == 201 and as_csv.status() == 201
  })
}

test "a recall of a barcode that a spreadsheet mangled is refused" {
  with_server(() => {
    admin = log_in("admin")
    as_csv = admin.post("/recalls/csv?title=Listeria", "product\n4.13E11\n111\n", :text)
    expect as_csv.status() == 400 and as_csv.contains("line 2")
    body = `{"title":"Listeria","lines":[{"product":"111"},{"product":"4.13E11"}]}`
    as_json = admin.post("/recalls", body)
    expect as_json.status() == 400 and as_json.text_at("field") == "lines[1]"
    expect admin.get("/recalls").int_at("recalls.size") == 0
    expect admin.post("/recalls", body.replace("4.13E11", "413E11")).status() == 201
  })
}

// ## CSV files

test "a recall is uploaded as CSV" {
  with_server(() => {
    admin = log_in("admin")
    file = "\u{feff}lot_from,lot_to,product\r\nA100, A200,111\r\n,,0222\r\n,,\r\n"
    id = admin.post("/recalls/csv?title=Listeria", file, :text).text_at("id")
    expect admin.get("/recalls/{id}").json_at("lines")
      == `[{"product":"111","lot_from":"A100","lot_to":"A200"},{"product":"0222"}]`
  })
}

test "a CSV file that could be misread is refused" {
  with_server(() => {
    admin = log_in("admin")
    files = [
      "",
      "product\n",
      "product,lot\n111,A1\n",
      "product,lot_from\n111\n",
      "product,lot_from\n,A1\n",
      "product\n4.1303E+10\n",
      "product,date_to\n111,1/2/27\n",
    ]

    for file in files {
      expect admin.post("/recalls/csv?title=Listeria", file, :text).status() == 400
    }

    backward = "product,lot_from,lot_to\n111,A1,A2\n111,A2,A1\n"
    expect admin.post("/recalls/csv?title=Listeria", backward, :text).contains("line 3")
    expect admin.get("/recalls").int_at("recalls.size") == 0
  })
}

test "a CSV file that's too long or isn't text is refused, and never cut short" {
  set_time_limit(120s)
  with_server(() => {
    admin = log_in("admin")
    path = "/recalls/csv?title=Listeria"
    expect admin.post(path, "product\n{"1\n".repeat(10_001)}", :text).status() == 400
    expect admin.call_with_bytes("POST", path, concat(["product\n111\n", [0xff]])).status() == 400
    expect admin.get("/recalls").int_at("recalls.size") == 0
  })
}
