// Who may do what. Each role includes the ones below it.
import error
import server/http
import server/verbs
import ./state { State, Weaver }

pub const sales_role = 1
pub const manager_role = 2

pub type Manager = verbs.HasRole<Text, manager_role>

// For the routes that edit accounts, which need a `Staff` for `members.as_staff`.
pub fn require_manager(caller: http.Staff<Text>) {
  if caller.role < manager_role { fail error.forbidden() }
}

// Another weaver gets 404, as if there were no such id.
pub fn weaver_to_see(state: State, caller: http.SignedIn<Text>, id: Str) -> Weaver {
  claim if succeeds { caller.id == id or caller.role >= sales_role }

  if caller.id != id and caller.role < sales_role { fail error.not_found() }
  error.found(state.weavers.get(id))
}

// The manager may set days for a weaver who phones them in.
pub fn may_set_days(user_id: Str, role: Int, weaver: Str) -> Bool {
  user_id == weaver or role >= manager_role
}

pub fn require_own_days(state: State, caller: http.SignedIn<Text>, id: Str) {
  _ = weaver_to_see(state, caller, id)
  if not may_set_days(caller.id, caller.role, id) { fail error.forbidden() }
}
