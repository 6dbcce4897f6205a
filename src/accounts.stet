// The staff's accounts. Nobody joins by themselves, and each supervisor comes from the settings.
import json { Json }
import server/account
import server/http { Anyone, NoLimit, Request, Response, SignedIn, Staff }
import server/members
import server/verbs { Verbs }
import ./state { database, supervisor }

pub fn add_routes(edit router: http.Router<Text>) {
  router.write("POST /logout", log_out)
  router.read("GET /staff", list_staff)
  router.write("DELETE /staff/:id", remove_staff)

  // These hash a password, so they get a longer time limit.
  router.with(members.slow, group => {
    group.write("POST /login", log_in)
    group.write("POST /password", change_password)
    group.write("POST /staff", add_staff)
  })
}

// Staff can remove only those with a lower role, so a new supervisor's is above everyone else's. A
// name that has been used before adds nobody, even if its supervisor has been removed.
pub fn add_supervisor_from_env() {
  role = database.members().list().items.map(member => member.role + 1).max() else supervisor
  members.add_admin_from_env("ADMIN_NAME", "ADMIN_PASSWORD", database, role: role)
}

// server/members limits this itself.
fn log_in(_: Anyone<NoLimit>, request: Request) -> Response {
  members.log_in_by_name(request, database)
}

fn log_out(caller: SignedIn<Text>, request: Request) -> Response {
  members.log_out(request, caller, database)
}

data NewPassword is Json { old_password: account.Password, new_password: account.Password }

fn change_password(caller: SignedIn<Text>, request: Request, sent: NewPassword) -> Response {
  members.new_password(
    request,
    caller,
    sent.old_password,
    sent.new_password,
    database,
    (_, member) => { member.to_response() },
  )
}

data NewAgent is Json { name: Text, password: Text }

fn add_staff(caller: Staff<Text>, request: Request, new: NewAgent) -> Response {
  password = members.hash_password(new.password, database)
  database.write(request, caller, (_, tx) => {
    members.add_account(edit tx, new.name, password, database).to_member().to_response(201)
  })
}

data StaffList is Json { staff: List<members.Member> }

fn list_staff(_: Staff<Text>) -> StaffList { StaffList { staff: database.members().list().items } }

// A supervisor can remove an agent, or a supervisor who was added before them.
fn remove_staff(caller: Staff<Text>, request: Request, id: Str) -> Response {
  permission = members.as_staff(caller)
  database.write(request, caller, (_, tx) => {
    members.remove_account(edit tx, id, permission, database)
    http.empty(204)
  })
}
