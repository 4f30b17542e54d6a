// Who may do what. Mutations ask here, and don't test the user themselves.
import calls
import server/backend { Tx }
import ./roles { Role }

pub fn check_engineer(tx: Tx) {
  if tx.role < Role.admin.rank() { fail calls.forbidden("Only an engineer can do that.") }
}
