// Who may do what. Anyone who signs up is a rider, whose role is 0.
import server/saved_state { Tx }

pub const dispatcher_role = 1
pub const admin_role = 2

pub fn is_dispatcher(tx: Tx) -> Bool { tx.role >= dispatcher_role }
