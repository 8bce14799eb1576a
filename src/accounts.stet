// Accounts. Nobody signs up by themselves, since whoever has an account can displace flights.
import error
import json { Json }
import server/account { Password }
import server/http { Anyone, Created, NoLimit, Request, Response, SignedIn, Staff }
import server/members
import server/verbs { Verbs }
import ./access
import ./state { database }

pub fn add_routes(edit router: http.Router<Text>) {
  router.write("POST /logout", log_out)

  // These hash a password, so they get a longer time limit.
  router.with(members.slow, group => {
    group.write("POST /login", log_in)
    group.write("PUT /password", change_password)
    group.write("POST /agencies", add_agency)
    group.write("PUT /agencies/:name/password", reset_password)
  })
}

// server/members limits this itself.
fn log_in(_: Anyone<NoLimit>, request: Request) -> Response {
  members.log_in_by_name(request, database)
}

fn log_out(caller: SignedIn<Text>, request: Request) -> Response {
  members.log_out(request, caller, database)
}

data Account is Json { id: Text, name: Text }
data PasswordChange is Json { old_password: Password, password: Password }

fn change_password(caller: SignedIn<Text>, request: Request, change: PasswordChange) -> Response {
  members.new_password(
    request,
    caller,
    change.old_password,
    change.password,
    database,
    (_, member) => {
      http.json_of(200, Account { id: member.id, name: member.name })
    },
  )
}

data NewAgency is Json { name: Text, password: Text }

fn add_agency(caller: Staff<Text>, request: Request, new: NewAgency) -> Response {
  // The library takes such a name for an unconfirmed address, which a reset then couldn't find.
  error.check(not new.name.contains("@"), "a name can't have an @ in it", code: "bad_name")
  hash = members.hash_password(new.password, database)
  database.write(request, caller, (_, tx) => {
    member = members.add_account(edit tx, new.name, hash, database)
    Created(Account { id: member.id, name: member.name }).respond()
  })
}

data NewPassword is Json { password: Text }

// This ends the member's sessions, so it also serves to shut out an agency or an earlier
// coordinator. `as_staff` covers only those whose role is lower than the caller's.
fn reset_password(caller: Staff<Text>, request: Request, name: Str, new: NewPassword) -> Response {
  hash = members.hash_password(new.password, database)
  database.write(request, caller, (_, tx) => {
    member = error.found(tx.members.by_name(name))
    members.set_password(edit tx, member.id, hash, members.as_staff(caller), database)
    http.empty(204)
  })
}

// A new coordinator outranks everyone so far. A name that has been used before adds nobody.
pub fn add_coordinator_from_env() {
  highest = database.members().list().items.map(member => member.role).max()
  role = if highest is some(it) { it + 1 } else { access.coordinator_role }
  members.add_admin_from_env("COORDINATOR_NAME", "COORDINATOR_PASSWORD", database, role)
}
