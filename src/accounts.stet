// Accounts and logging in. Nobody signs up: the manager opens each account.
import json { Json }
import server/account { Password }
import server/http { Anyone, NoLimit, Request, Response, SignedIn, Staff }
import server/members
import server/verbs { Verbs }
import ./access { Manager }
import ./state { database }

pub fn add_routes(edit router: http.Router<Text>) {
  router.write("POST /logout", log_out)
  router.read("GET /accounts", list)
  router.write("DELETE /accounts/:id", close)

  // These hash a password, so they get a longer time limit.
  router.with(members.slow, group => {
    group.write("POST /login", log_in)
    group.write("POST /password", change_password)
    group.write("POST /sales-staff", add_sales_staff)
    group.write("PUT /accounts/:id/password", reset_password)
  })
}

// Adds the manager that the settings name, unless that name has been used before.
pub fn add_manager_from_env() {
  members.add_admin_from_env_with(
    "MANAGER_NAME",
    "MANAGER_PASSWORD",
    database,
    access.manager_role,
    (draft, manager) => draft.state.managers.insert(manager.id, draft.state.managers.size()),
  )
}

// server/members limits the rate of logins itself.
fn log_in(_: Anyone<NoLimit>, request: Request) -> Response {
  members.log_in_by_name(request, database)
}

fn log_out(caller: SignedIn<Text>, request: Request) -> Response {
  members.log_out(request, caller, database)
}

data PasswordChange is Json { password: Password, new_password: Password }

fn change_password(caller: SignedIn<Text>, request: Request, change: PasswordChange) -> Response {
  members.new_password(
    request,
    caller,
    change.password,
    change.new_password,
    database,
    (_, member) => { member.to_response() },
  )
}

data AccountView is Json { id: Text, name: Text, role: Int, is_closed: Bool }
data AccountList is Json { accounts: List<AccountView> }

fn list(_: Manager) -> AccountList {
  accounts = database.members().list().items.map(member => {
    AccountView { id: member.id, name: member.name, role: member.role, is_closed: member.disabled }
  })

  AccountList { accounts }
}

data NewAccount is Json { name: Text, password: Text }

fn add_sales_staff(caller: Staff<Text>, request: Request, new: NewAccount) -> Response {
  access.require_manager(caller)
  hash = members.hash_password(new.password, database)
  database.write(request, caller, (_, tx) => {
    member = members.add_account(edit tx, new.name, hash, database).to_member()
    members.set_role(edit tx, member.id, access.sales_role, members.as_staff(caller), database)
    members.Member { ..member, role: access.sales_role }.to_response(201)
  })
}

data NewPassword is Json { password: Text }

fn reset_password(caller: Staff<Text>, request: Request, id: Str, new: NewPassword) -> Response {
  access.require_manager(caller)
  hash = members.hash_password(new.password, database)
  database.write(request, caller, (_, tx) => {
    members.set_password(edit tx, id, hash, members.as_staff(caller), database)
    http.empty(204)
  })
}

fn close(caller: Staff<Text>, request: Request, id: Str) -> Response {
  access.require_manager(caller)
  database.write(request, caller, (state, tx) => {
    permission = access.permission_to_close(state, caller, tx, id)
    members.disable(edit tx, id, permission, database)

    // Only a weaver has a row.
    _ = state.weavers.update(id, weaver => { weaver.is_active = false })
    http.empty(204)
  })
}
