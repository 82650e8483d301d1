// Who may do what. Each role includes the ones below it.
import server/verbs

pub const sales_role = 1
pub const manager_role = 2

pub type Manager = verbs.HasRole<Text, manager_role>
