// Who has an account, and their passwords.
import server/scenarios { anonymous, as_user }
import ../main { with_server }
import ./api { add_account, beans, log_in }

with scenarios

test "the admin adds and removes coordinators, who add pantries" {
  with_server(() => {
    admin = log_in("admin")
    ann_id = add_account(admin, "coordinators", "ann")
    ann = log_in("ann")
    north_id = add_account(ann, "pantries", "north")
    expect ann.get("/pantries").text_at("pantries.0.id") == north_id
    expect admin.get("/coordinators").text_at("coordinators.0.id") == ann_id
    expect log_in("north").post("/receipts", beans).status() == 403
    expect ann.post("/coordinators", `{"name":"bo","password":"a long password"}`).status() == 403
    expect admin.delete("/coordinators/{north_id}").status() == 404

    expect ann.post("/receipts", beans).status() == 201
    expect admin.delete("/coordinators/{ann_id}").status() == 204
    expect ann.post("/receipts", beans).status() == 401
  })
}

test "a pantry changes its password, and a coordinator can reset it" {
  with_server(() => {
    admin = log_in("admin")
    north_id = add_account(admin, "pantries", "north")
    change = `{"old_password":"north password","password":"only we know"}`
    north = as_user("north").with_login(log_in("north").put("/password", change))
    expect anonymous().post("/login", "name=north&password=north+password", :form).status() == 401

    reset = `{"password":"north password"}`
    expect admin.put("/pantries/{north_id}/password", reset).status() == 204
    expect north.post("/logout", "").status() == 401
    expect log_in("north").post("/logout", "").status() == 204
  })
}
