// Who may do what. Each role includes the ones below it.
import error
import server/http
import server/verbs

pub const sales_role = 1
pub const manager_role = 2

pub type Manager = verbs.HasRole<Text, manager_role>

// For the routes that edit accounts, which need a `Staff` for `members.as_staff`.
pub fn require_manager(caller: http.Staff<Text>) {
  if caller.role < manager_role { fail error.forbidden() }
}
