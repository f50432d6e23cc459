// Who may do what. Anyone who signs up is a rider, and the admin makes some of them dispatchers.
import error
import server/http { SignedIn }
import server/members { Member }
import server/saved_state { Tx }
import server/verbs
import ./report { Report }

pub const rider_role = 0
pub const dispatcher_role = 1
pub const admin_role = 2

pub type Admin = verbs.HasRole<Text, admin_role>

pub fn is_dispatcher(tx: Tx) -> Bool { tx.role >= dispatcher_role }

pub fn is_author(tx: Tx, report: Report) -> Bool { report.rider == tx.user_id }

pub fn manages(tx: Tx, report: Report) -> Bool { is_author(tx, report) or is_dispatcher(tx) }

// Someone else's report gets 404, as if it didn't exist, unless the caller is a dispatcher.
pub fn report_for(caller: SignedIn<Text>, stored: Report?) -> Report {
  report = error.found(stored)
  if report.rider != caller.id and caller.role < dispatcher_role { fail error.not_found() }
  report
}

type Outcome = shown(Report) | refused(error.Error)

fn outcome_for(caller: SignedIn<Text>, stored: Report?) -> Outcome {
  :shown(report_for(caller, stored) catch refusal { return :refused(refusal) })
}

// A rider who asks for someone else's report gets the very same refusal as if there were none.
pub fn hides_others_reports(caller: SignedIn<Text>, report: Report) -> ProofOnly<Bool>
    fails nothing {
  claim result

  if caller.id == report.rider or caller.role != rider_role { return proof_only(true) }
  (hidden, missing) = (outcome_for(caller, report), outcome_for(caller, none))
  proof_only(identical(hidden, missing))
}

// An admin's own role can't be changed, so the service is never left without one by a slip.
pub fn permission_over(_admin: Admin, member: Member) -> members.Permission {
  if member.role >= admin_role {
    fail error.forbidden("an admin's role can't be changed", code: "outranked")
  }

  members.allowed_by_app()
}

// For the same reason, an admin may only delete their account if there is another.
pub fn permission_to_leave(tx: Tx) -> members.Permission {
  if tx.role >= admin_role and tx.members.list().items.count(each => each.role >= admin_role) < 2 {
    fail error.conflict("the last admin can't leave", code: "last_admin")
  }

  members.as_self()
}
