// Saved data opens again, whether this build or an older one wrote it.
import server/scenarios { power_loss, start }
import ../main { with_old_data, with_server }
import ./access { set_up_customer }
import ./api {
  accept, by_pantry, cancel_return, log_in, pulled, repack, ship, take_back, upload, verdicts,
  whereabouts, withdraw,
}

with scenarios

test "every kind of record reads the same after a power loss" {
  with_server(() => {
    admin = log_in("admin")
    _ = set_up_customer("north")
    recalls = admin.get("/recalls")
    expect recalls.int_at("recalls.size") == 2
    pantry = admin.get("/pantries").text_at("pantries.0.id")
    var paths: List<Text> = [
      "/recalls",
      "/stock",
      "/pantries/{pantry}/pull-list",
      "/pantries/{pantry}/pull-list?all=true",
      "/pantries/{pantry}/reports",
    ]
    for at in 0..2 {
      id = recalls.text_at("recalls.{at}.id")
      paths.extend(["/recalls/{id}", "/recalls/{id}/sweep", "/recalls/{id}/progress"])
    }

    before = paths.map(path => admin.get(path).body)
    power_loss()
    start([])
    for at, path in paths {
      reply = admin.get(path)
      expect reply.status() == 200 and reply.body == before[at]
    }
  })
}

// ## Data from older builds

// A data folder as commit daa4d13 saved it, before dates and product codes were limited. It has 10
// each of lot FEB01, lot JAN20, and product "torn" dated 0027-02-01. North was sent 4 of each lot.
// A recall of JAN15 to MAR20 is accepted, and one of "torn" with dates in 0027 is a draft.
const old_data: [(Str, [u8])] = embed "../../test/old_data/"

test "data that an older build saved still opens, and its recall now holds FEB01" {
  with_old_data(old_data, () => {
    ann = log_in("ann")
    north = ann.get("/pantries").text_at("pantries.0.id")
    stock = ann.get("/stock")
    expect stock.json_at("stock.0.contents.0.label") == `{"product":"111","lot":"FEB01"}`
    expect stock.json_at("stock.2.contents.0.label") == `{"product":"torn","date":"0027-02-01"}`

    list = ann.get("/pantries/{north}/pull-list")
    for at in 0..2 {
      held = stock.text_at("stock.{at}.id")
      expect stock.json_at("stock.{at}.quarantined") == "true"
      expect ship(ann, north, [(held, 1)]).text_at("error") == "quarantined"
      expect (list.text_at("items.{at}.stock"), list.int_at("items.{at}.quantity")) == (held, 4)
    }

    torn = stock.text_at("stock.2.id")
    expect ship(ann, north, [(torn, 1)]).status() == 201
    expect repack(ann, 1, [(torn, 1)]).status() == 201

    draft = ann.get("/recalls").text_at("recalls.0.id")
    expect verdicts(ann, draft, [torn]) == ["affected"]
    expect accept(ann, draft).status() == 200
    expect ship(ann, north, [(torn, 1)]).text_at("error") == "quarantined"
  })
}

// What `recall_beans` sets up, as commit 7bd7c0e saved it.
const data_before_reports: [(Str, [u8])] = embed "../../test/data_before_reports/"

test "food that an older build shipped can be returned, and shipped again" {
  with_old_data(data_before_reports, () => {
    ann = log_in("ann")
    (pantries, stock) = (ann.get("/pantries"), ann.get("/stock"))
    (north, south) = (pantries.text_at("pantries.0.id"), pantries.text_at("pantries.1.id"))
    (cans, boxes) = (stock.text_at("stock.0.id"), stock.text_at("stock.2.id"))
    expect withdraw(ann, ann.get("/recalls").text_at("recalls.0.id")).status() == 200
    expect take_back(ann, south, [(boxes, 4)]).status() == 201
    expect ship(ann, north, [(boxes, 4)]).status() == 201
    recall = accept(ann, upload(ann, `[{"product":"111"}]`)).text_at("id")

    expect pulled(ann, "/pantries/{south}/pull-list").is_empty()
    finished = "/pantries/{south}/pull-list?all=true"
    expect pulled(ann, finished) == [(boxes, 4, [0])]
    expect ann.get(finished).int_at("items.0.returned") == 4
    expect pulled(ann, "/pantries/{north}/pull-list") == [(boxes, 14, [14]), (cans, 5, [5])]
    expect by_pantry(ann.get("/recalls/{recall}/progress"))
      == [("north", [47, 0, 0, 0, 47]), ("south", [12, 12, 0, 0, 0])]
    expect ann.get("/recalls/{recall}/sweep").json_at("totals.affected")
      == `{"received":100,"on_hand":53,"shipped":47,"discarded":0}`
  })
}

// What `recall_beans` sets up, as commit 78fddec saved it. South was then sent 50 loose bags of
// rice, and 20 of them came back in this return.
const data_before_cancelled_returns: [(Str, [u8])] =
  embed "../../test/data_before_cancelled_returns/"

const saved_return = "066476675522183ff134470fdc9173f9"

test "a return that an older build saved can be cancelled" {
  with_old_data(data_before_cancelled_returns, () => {
    ann = log_in("ann")
    south = ann.get("/pantries").text_at("pantries.1.id")
    stock = ann.get("/stock")
    (bags, boxes) = (stock.text_at("stock.1.id"), stock.text_at("stock.2.id"))
    expect whereabouts(ann, bags) == (130, 30)
    expect cancel_return(ann, saved_return).status() == 200
    expect whereabouts(ann, bags) == (110, 50)

    recall = accept(ann, upload(ann, `[{"product":"222"}]`)).text_at("id")
    expect pulled(ann, "/pantries/{south}/pull-list") == [(boxes, 4, [4, 4]), (bags, 50, [50])]
    expect by_pantry(ann.get("/recalls/{recall}/progress"))[0] == ("south", [58, 0, 0, 0, 58])
  })
}

// A data folder as commit 8b6a302 saved it. It has 10 each of 04130300123 and 413E11, in lot A150.
// North was sent 4 of the first. A recall of 041303001236 is accepted, and one of 4.13E11 is a
// draft.
const data_before_near_codes: [(Str, [u8])] = embed "../../test/data_before_near_codes/"

test "a recall that an older build saved holds food that lacks its check digit" {
  with_old_data(data_before_near_codes, () => {
    ann = log_in("ann")
    north = ann.get("/pantries").text_at("pantries.0.id")
    cut = ann.get("/stock").text_at("stock.0.id")
    expect ship(ann, north, [(cut, 1)]).status() == 409
    expect pulled(ann, "/pantries/{north}/pull-list") == [(cut, 4, [4])]
  })
}

test "a mangled product that an older build saved is judged as it stands" {
  with_old_data(data_before_near_codes, () => {
    ann = log_in("ann")
    recall = ann.get("/recalls").text_at("recalls.0.id")
    expect ann.get("/recalls/{recall}").text_at("lines.0.product") == "4.13E11"
    expect accept(ann, recall).status() == 200
    expect ann.get("/stock").json_at("stock.1.quarantined") == "true"
  })
}
