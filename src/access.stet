// Who may do what. Each role includes the ones below it.
import error
import server/http
import server/members { Member }
import server/saved_state { Tx }
import server/verbs
import ./state { State, Weaver }

// Claims write the manager's role as 2 on purpose, so that a slip in its constant fails a proof.
pub const sales_role = 1
pub const manager_role = 2

pub type Manager = verbs.HasRole<Text, manager_role>

// For the routes that edit accounts, which need a `Staff` for `members.as_staff`.
pub fn require_manager(caller: http.Staff<Text>) {
  if caller.role < manager_role { fail error.forbidden() }
}

// Whoever a request is for. In a change, it comes from `tx`, which is what `State.rules` goes by.
pub data User { id: Text, role: Int }

pub fn reader(caller: http.SignedIn<Text>) -> User { User { id: caller.id, role: caller.role } }
pub fn writer(tx: Tx) -> User { User { id: tx.user_id, role: tx.role } }

// The library lists accounts by the clock, which may have been set back between two starts. So its
// order only decides among the managers who have no number, and who were all added before the rest.
fn managers_in_order(state: State, accounts: [Member]) -> List<Member> {
  claim every manager in result { accounts.has(manager) and manager.role >= 2 }

  accounts
    .filter(account => account.role >= manager_role)
    .sorted_by(manager => state.managers.get(manager.id) else -1)
}

fn is_earlier_manager(state: State, accounts: [Member], user_id: Str, id: Str) -> Bool {
  // Closing that account leaves a manager whose own is open.
  claim if result {
    user_id != id
      and any user in accounts { user.id == user_id and user.role >= 2 and not user.disabled }
  }

  managers = managers_in_order(state, accounts)
  own = managers.find_where(manager => manager.id == user_id) else return false
  not managers[own].disabled and managers[..own].any(manager => manager.id == id)
}

// `as_staff` only covers lower roles, so it refuses any other manager's account with 403.
pub fn permission_to_close(
  state: State,
  caller: http.Staff<Text>,
  tx: Tx,
  id: Str,
) -> members.Permission {
  if is_earlier_manager(state, tx.members.list().items, tx.user_id, id) {
    members.allowed_by_app()
  } else {
    members.as_staff(caller)
  }
}

// Another weaver gets 404, as if there were no such id.
pub fn weaver_to_see(state: State, user: User, id: Str) -> Weaver {
  claim if succeeds { user.id == id or user.role >= sales_role }

  if user.id != id and user.role < sales_role { fail error.not_found() }
  error.found(state.weavers.get(id))
}

// The manager may set days for a weaver who phones them in.
pub fn may_set_days(user_id: Str, role: Int, weaver: Str) -> Bool {
  // The routes and `State.rules` both call this, so only a claim would notice a mistake in it.
  claim result == (user_id == weaver or role >= 2)

  user_id == weaver or role >= manager_role
}

pub fn require_own_days(state: State, user: User, id: Str) {
  _ = weaver_to_see(state, user, id)
  if not may_set_days(user.id, user.role, id) { fail error.forbidden() }
}
