// Who may do what. Everyone who has an account may read the station's data, so this is only about
// changing it. Exports ask here, and don't test the user themselves.
import calls
import server/backend { Tx, User }
import ./circuit { Switch }
import ./roles { Role }

// The page offers only what these allow.
pub data Rights { may_switch: Bool, may_manage: Bool }

pub fn rights(user: User) -> Rights {
  Rights { may_switch: is_technician(user.role), may_manage: is_engineer(user.role) }
}

// An engineer can do all that a technician can.
fn is_technician(rank: Int) -> Bool { rank >= Role.technician.rank }
fn is_engineer(rank: Int) -> Bool { rank >= Role.engineer.rank }

pub fn check_engineer(tx: Tx) {
  if not is_engineer(tx.role) { fail calls.forbidden("Only an engineer can do that.") }
}

pub fn check_technician(tx: Tx) {
  if not is_technician(tx.role) { fail calls.forbidden("Only a technician can record that.") }
}

// Not even an engineer can know that someone else's breaker was never opened.
pub fn may_undo(user_id: Str, switch: Switch) -> Bool { switch.by == user_id }

pub fn check_may_undo(tx: Tx, switch: Switch) {
  if not may_undo(tx.user_id, switch) {
    fail calls.forbidden("Only the person who recorded a switch-off can undo it.")
  }
}
