// Accounts. Nobody signs up by themselves: the admin adds coordinators, and they add pantries.
import error
import json { Json }
import server/account { Password }
import server/http { Anyone, Created, NoLimit, Reply, Request, Response, SignedIn, Staff }
import server/members
import server/verbs { Verbs }
import ./state { admin_role, coordinator_role, database, Pantry }

pub fn add_routes(edit router: http.Router<Text>) {
  router.write("POST /logout", log_out)
  router.read("GET /pantries", list_pantries)
  router.read("GET /coordinators", list_coordinators)
  router.write("DELETE /coordinators/:id", remove_coordinator)

  // These hash a password, so they get a longer time limit.
  router.with(members.slow, group => {
    group.write("POST /login", log_in)
    group.write("PUT /password", change_password)
    group.write("POST /pantries", add_pantry)
    group.write("PUT /pantries/:id/password", reset_password)
    group.write("POST /coordinators", add_coordinator)
  })
}

// server/members limits this itself.
fn log_in(_: Anyone<NoLimit>, request: Request) -> Response {
  members.log_in_by_name(request, database)
}

fn log_out(caller: SignedIn<Text>, request: Request) -> Response {
  members.log_out(request, caller, database)
}

data PasswordChange is Json { old_password: Password, password: Password }

fn change_password(caller: SignedIn<Text>, request: Request, change: PasswordChange) -> Response {
  members.new_password(
    request,
    caller,
    change.old_password,
    change.password,
    database,
    (_, member) => { member.to_response() },
  )
}

data NewAccount is Json { name: Text, password: Text }
data Account is Json { id: Text, name: Text }

fn add_pantry(caller: Staff<Text>, request: Request, new: NewAccount) -> Response {
  hash = members.hash_password(new.password, database)
  database.write(request, caller, (state, tx) => {
    member = members.add_account(edit tx, new.name, hash, database)
    state.pantries.insert(member.id, Pantry { name: member.name })
    Created(Account { id: member.id, name: member.name }).respond()
  })
}

data Pantries is Json { pantries: List<Account> }

fn list_pantries(_: Staff<Text>, request: Request) -> Pantries {
  database.read(request, state => {
    Pantries {
      pantries: state.pantries.all().map(row => Account { id: row.key(), name: row.value().name }),
    }
  })
}

data NewPassword is Json { password: Text }

// This also ends the pantry's sessions.
fn reset_password(caller: Staff<Text>, request: Request, id: Str, new: NewPassword) -> Response {
  hash = members.hash_password(new.password, database)
  database.write(request, caller, (state, tx) => {
    _ = error.found(state.pantries.get(id))
    members.set_password(edit tx, id, hash, members.as_staff(caller), database)
    http.empty(204)
  })
}

fn check_is_admin(caller: Staff<Text>) {
  if caller.role < admin_role { fail error.forbidden("only the admin manages coordinators") }
}

fn add_coordinator(caller: Staff<Text>, request: Request, new: NewAccount) -> Response {
  check_is_admin(caller)
  hash = members.hash_password(new.password, database)
  database.write(request, caller, (_, tx) => {
    member = members.add_account(edit tx, new.name, hash, database)
    members.set_role(edit tx, member.id, coordinator_role, members.as_staff(caller), database)
    Created(Account { id: member.id, name: member.name }).respond()
  })
}

data Coordinators is Json { coordinators: List<Account> }

fn list_coordinators(caller: Staff<Text>) -> Coordinators {
  check_is_admin(caller)
  staff = database.members().list().items.filter(member => member.role == coordinator_role)
  Coordinators { coordinators: staff.map(member => Account { id: member.id, name: member.name }) }
}

fn remove_coordinator(caller: Staff<Text>, request: Request, id: Str) -> Response {
  check_is_admin(caller)
  database.write(request, caller, (_, tx) => {
    if tx.members.get(id)?.role != coordinator_role { fail error.not_found() }
    members.remove_account(edit tx, id, members.as_staff(caller), database)
    http.empty(204)
  })
}
