// The routes for signing in, and for the owner to manage staff. Accounts are disabled and never
// removed, so that the book can always say who did what. `access.Owner` says why the owner's
// routes take a `Staff` caller here.
import error
import json { Json }
import server/account { Password }
import server/http { Anyone, Created, NoLimit, Reply, Request, Response, SignedIn, Staff }
import server/members { Member }
import server/verbs { Verbs }
import ./access { Role }
import ./query
import ./state { database }

pub fn add_routes(edit router: http.Router<Text>) {
  router.write("POST /logout", log_out)
  router.read("GET /staff", list)
  router.write("PATCH /staff/:id", change)

  // These hash a password, so they get a longer time limit.
  router.with(members.slow, group => {
    group.write("POST /login", log_in)
    group.write("PUT /me/password", change_password)
    group.write("POST /staff", add)
    group.write("PUT /staff/:id/password", reset_password)
  })
}

data StaffView is Json { id: Text, name: Text, role: Role, disabled: Bool }

fn view(member: Member) -> StaffView {
  StaffView {
    id: member.id,
    name: member.name,
    role: access.role_of(member),
    disabled: member.disabled,
  }
}

// server/members limits guesses itself.
fn log_in(_: Anyone<NoLimit>, request: Request) -> Response {
  login = members.login_in(request, "name")
  members.log_in(request, login, database, (_, member) => http.json_of(200, view(member)))
}

fn log_out(caller: SignedIn<Text>, request: Request) -> Response {
  members.log_out(request, caller, database)
}

data PasswordChange is Json { password: Password, new_password: Password }

fn change_password(caller: SignedIn<Text>, request: Request, form: PasswordChange) -> Response {
  members.new_password(request, caller, form.password, form.new_password, database, (_, member) => {
    http.json_of(200, view(member))
  })
}

data StaffList is Json { staff: List<StaffView> }

fn list(_: SignedIn<Text>, request: Request) -> StaffList {
  query.check_names(request, "this list", [])
  StaffList { staff: database.members().list().items.map(view) }
}

// An owner can only be added by whoever starts the server.
table Job | rank: Int {
  butcher | Role.butcher.rank
  manager | Role.manager.rank
}

data NewStaff is Json { name: Text, password: Text, role: Job }

fn add(caller: Staff<Text>, request: Request, new: NewStaff) -> Response {
  access.check_may_hash_password(caller)
  hash = members.hash_password(new.password, database)
  database.write(request, caller, (_, tx) => {
    access.check_may_manage_staff(tx)
    id = members.add_account(edit tx, new.name, hash, database).id
    members.set_role(edit tx, id, new.role.rank, members.as_staff(caller), database)
    Created(view(error.found(tx.members.get(id)))).respond()
  })
}

data StaffChange is Json { role: Job?, disabled: Bool? }

fn change(caller: Staff<Text>, request: Request, id: Str, wanted: StaffChange) -> Response {
  database.write(request, caller, (_, tx) => {
    access.check_may_manage_staff(tx)
    permission = members.as_staff(caller)
    if wanted.role is some(role) {
      members.set_role(edit tx, id, role.rank, permission, database)
    }

    match wanted.disabled {
      some(true) => members.disable(edit tx, id, permission, database)
      some(false) => members.enable(edit tx, id, permission, database)
      none => {}
    }

    http.json_of(200, view(error.found(tx.members.get(id))))
  })
}

data NewPassword is Json { password: Text }

fn reset_password(caller: Staff<Text>, request: Request, id: Str, new: NewPassword) -> Response {
  access.check_may_hash_password(caller)
  hash = members.hash_password(new.password, database)
  database.write(request, caller, (_, tx) => {
    access.check_may_manage_staff(tx)
    members.set_password(edit tx, id, hash, members.as_staff(caller), database)
    http.empty(204)
  })
}
