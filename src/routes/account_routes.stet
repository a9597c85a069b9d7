// Accounts. Nobody signs up: the first manager comes from the settings, and adds the others.
import json { Json }
import server/account
import server/http { Anyone, Created, NoLimit, Reply, Request, Response, SignedIn }
import server/members
import server/verbs { Verbs }
import ../access { Manager }
import ../role { Role }
import ../state { database }

pub fn add_routes(edit router: http.Router<Text>) {
  router.write("POST /logout", log_out)
  router.read("GET /accounts", list)
  router.write("POST /accounts/:id/disable", disable)
  router.write("POST /accounts/:id/enable", enable)

  // These hash a password, so they get a longer time limit.
  router.with(members.slow, group => {
    group.write("POST /login", log_in)
    group.write("POST /password", change_password)
    group.write("POST /accounts", add)
    group.write("PUT /accounts/:id/password", reset_password)
  })
}

data AccountView is Json { id: Text, name: Text, role: Role, disabled: Bool }

fn view(member: members.Member) -> AccountView {
  AccountView {
    id: member.id,
    name: member.name,
    role: role.of_rank(member.role),
    disabled: member.disabled,
  }
}

// server/members limits the rate of this route itself.
fn log_in(_: Anyone<NoLimit>, request: Request) -> Response {
  login = members.login_in(request, "name")
  members.log_in(request, login, database, (_, member) => http.json_of(200, view(member)))
}

fn log_out(caller: SignedIn<Text>, request: Request) -> Response {
  members.log_out(request, caller, database)
}

data PasswordChange is Json { password: account.Password, new_password: account.Password }

fn change_password(caller: SignedIn<Text>, request: Request, sent: PasswordChange) -> Response {
  members.new_password(request, caller, sent.password, sent.new_password, database, (_, member) => {
    http.json_of(200, view(member))
  })
}

data AccountList is Json { accounts: List<AccountView> }

fn list(_: Manager) -> AccountList {
  AccountList { accounts: database.members().list().items.map(member => view(member)) }
}

data NewAccount is Json { name: Text, password: Text, role: Role }

fn add(manager: Manager, request: Request, sent: NewAccount) -> Response {
  password = members.hash_password(sent.password, database)
  database.write(request, manager, (_, tx) => {
    member = members.add_account(edit tx, sent.name, password, database).to_member()
    members.set_role(edit tx, member.id, sent.role.rank, members.as_staff(manager), database)
    Created(view(members.Member { ..member, role: sent.role.rank })).respond()
  })
}

data NewPassword is Json { password: Text }

// A supplier who forgot their password would otherwise need a new account, with a clean record.
fn reset_password(manager: Manager, request: Request, id: Str, sent: NewPassword) -> Response {
  password = members.hash_password(sent.password, database)
  database.write(request, manager, (_, tx) => {
    members.set_password(edit tx, id, password, members.as_staff(manager), database)
    http.empty(204)
  })
}

// Accounts are disabled and never removed, since batches and marks name them.
fn disable(manager: Manager, request: Request, id: Str) -> Response {
  database.write(request, manager, (_, tx) => {
    members.disable(edit tx, id, members.as_staff(manager), database)
    http.empty(204)
  })
}

fn enable(manager: Manager, request: Request, id: Str) -> Response {
  database.write(request, manager, (_, tx) => {
    members.enable(edit tx, id, members.as_staff(manager), database)
    http.empty(204)
  })
}
