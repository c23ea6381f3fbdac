// These tests run the real server on a simulated network, disk and clock.
import server/scenarios { TestClient, anonymous, as_user, kill, start, stored_rows }

const admin_settings: [Text] = ["ADMIN_NAME=admin", "ADMIN_PASSWORD=admin password"]

fn with_server(scene: fn()) { scenarios.run(main, settings: admin_settings, scene) }

fn log_in(name: Str) -> TestClient {
  as_user(name)
    .with_login(anonymous().post("/login", "name={name}&password={name}+password", :form))
}

const beans = `{"name":"Beans","product":"111","lot":"A150","quantity":100}`

test "a receipt is saved once for each idempotency key, and survives a crash" with scenarios {
  with_server(() => {
    admin = log_in("admin")
    expect anonymous().post("/receipts", beans).status() == 401
    for _ in 0..2 {
      expect admin.with_header("idempotency-key", "k").post("/receipts", beans).status() == 201
    }

    kill()
    start([])
    expect stored_rows("receipts").size == 1
  })
}
