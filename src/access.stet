// Who may do what. Anyone who signs up is a rider, and the admin makes some of them dispatchers.
import error
import server/members { Member }
import server/saved_state { Tx }
import server/verbs

pub const rider_role = 0
pub const dispatcher_role = 1
pub const admin_role = 2

pub type Admin = verbs.HasRole<Text, admin_role>

pub fn is_dispatcher(tx: Tx) -> Bool { tx.role >= dispatcher_role }

// An admin's own role can't be changed, so the service is never left without one by a slip.
pub fn permission_over(_admin: Admin, member: Member) -> members.Permission {
  if member.role >= admin_role {
    fail error.forbidden("an admin's role can't be changed", code: "outranked")
  }

  members.allowed_by_app()
}
