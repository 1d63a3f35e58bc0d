// Who may see and do what. Handlers don't test the caller themselves.
import error
import server/saved_state { Tx }
import ./state { admin_role }

// A staff route has already refused everyone else. The rules judge a change by `tx.role`, though,
// so this tests that too.
pub fn check_admin(tx: Tx) {
  if tx.role < admin_role { fail error.forbidden("Only an administrator can do that.") }
}
