// What the server saves, and the rules that it follows. Rows are held in memory, and each change is
// synced to a log on disk before the reply is sent.
import server/members
import server/saved_state
import server/store
import ./circuit { Circuit }
import ./roles { Role }

// A form shows the message that follows each `where`.
pub type UserName = Text
  where not it.is_blank() and it.char_count() <= 100, "Enter a name of up to 100 characters."

// Everyone at the station may see all of these rows, so none is private.
pub type State {
  // By user id. Show these to others, and not email addresses.
  pub names: store.Table<Text, UserName> = store.Table(),
  pub circuits: store.Table<Text, Circuit> = store.Table(),  // by id
}

pub State is store.Tables

pub const database = saved_state.Database<State>.new()

// Users sign in with the email address that they were invited by. Their session is in a cookie.
pub const store_options: saved_state.Options = saved_state.Options {
  members: members.Options {
    token_transport: :cookie,
    names: :emails,
    top_role: Role.engineer.rank,  // so that an engineer who leaves can be disabled by another
  },
}

pub State is saved_state.Stored {
  keeps_members = true
  staff_role = Role.engineer.rank  // The lowest rank for an export that takes `Staff`.

  // This runs after every change, whichever mutation, job or sign-up made it. If a rule is broken,
  // nothing is saved.
  fn rules(before: State, after: State, edit tx: saved_state.Tx) {
    State { names, circuits } = after

    only_own_name = names.all_changes(before.names, (member_id, _, _) => member_id == tx.user_id)
    tx.guard_rule(
      "only an engineer can set someone else's name",
      only_own_name or tx.role >= Role.engineer.rank,
    )

    same_list = circuits.all_changes(before.circuits, (_, was, now) => was?.details == now?.details)
    tx.guard_rule("only an engineer lists circuits", same_list or tx.role >= Role.engineer.rank)
  }
}
