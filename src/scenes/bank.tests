// A food bank in the middle of a recall, where most scenes about pantries begin.
import server/scenarios { Reply, TestClient }
import ../main { with_server }
import ./api {
  accept, add_account, Answer, beans, destroyed, handed_out, log_in, repack, report, rice, ship,
  some_beans, upload, upload_all_of,
}

pub data Bank {
  admin: TestClient,
  north: TestClient,
  south: TestClient,
  north_id: Text,
  south_id: Text,
  cans: Text,
  bags: Text,
  boxes: Text,
  recall: Text,
}

// There are 20 boxes of 3 cans of beans and 2 bags of rice. North was sent 10 of them and 5 loose
// cans, and south was sent 4. A recall of the beans is accepted.
pub fn with_recalled_beans(scene: fn(Bank)) { with_server(() => scene(recall_beans())) }

pub fn recall_beans() -> Bank {
  admin = log_in("admin")
  north_id = add_account(admin, "pantries", "north")
  south_id = add_account(admin, "pantries", "south")
  cans = admin.post("/receipts", beans).text_at("id")
  bags = admin.post("/receipts", rice.replace("100", "200")).text_at("id")
  boxes = repack(admin, 20, [(cans, 3), (bags, 2)]).text_at("id")
  expect ship(admin, north_id, [(boxes, 10), (cans, 5)]).status() == 201
  expect ship(admin, south_id, [(boxes, 4)]).status() == 201
  recall = accept(admin, upload(admin, some_beans)).text_at("id")
  (north, south) = (log_in("north"), log_in("south"))
  Bank { admin, north, south, north_id, south_id, cans, bags, boxes, recall }
}

pub fn Bank.recall_all(self, product: Str) -> Text {
  accept(@admin, upload_all_of(@admin, product)).text_at("id")
}

pub fn Bank.report_all_of_north(self) {
  answers: List<Answer> = [destroyed(@boxes, @cans, 10), handed_out(@cans, @cans, 5)]
  expect report(@north, answers).status() == 201
}

pub fn Bank.sweep(self) -> Reply { @admin.get("/recalls/{@recall}/sweep") }

// The units on hand, shipped and discarded.
pub fn Bank.swept(self) -> List<Int> {
  sweep = @sweep()
  ["on_hand", "shipped", "discarded"].map(place => sweep.int_at("totals.affected.{place}"))
}

// The id of each returned item in the sweep, and whether it's cancelled.
pub fn Bank.swept_returns(self) -> List<(Text, Bool)> {
  sweep = @sweep()
  List.filled_by(sweep.int_at("returns.size"), at => {
    (sweep.text_at("returns.{at}.return"), sweep.json_at("returns.{at}.cancelled") == "true")
  })
}

pub fn Bank.progress(self, recall: Str? = none) -> Reply {
  @admin.get("/recalls/{recall else @recall}/progress")
}

// All that a refused change has to leave as it was.
pub fn Bank.everything(self) -> List<Text> {
  [@sweep().body, @progress().body, @north.get("/pull-list").body, @south.get("/pull-list").body]
}
