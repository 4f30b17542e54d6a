// What the server saves, and the rules that it follows. Rows are held in memory, and each change is
// synced to a log on disk before the reply is sent.
import unicode
import server/members
import server/saved_state
import server/store
import ./circuit { Circuit }
import ./roles { Role }
import ./rules

// A form shows the message that follows each `where`.
pub type UserName = Text
  where not it.is_blank() and it.char_count() <= 100, "Enter a name of up to 100 characters."

pub data CircuitIndexes { name: store.Index<Text>, needs: store.Index<Text> }

pub CircuitIndexes is store.Indexes<Text, Circuit> {
  fn add_keys(edit self, _id: Text, circuit: Circuit) {
    @name.add_unique(unicode.name_key(circuit.details.name))
    if circuit.details.needs is some(prerequisite) { @needs.add(prerequisite) }
  }
}

// Everyone at the station may see all of these rows, so none is private.
pub type State {
  // By user id. Show these to others, and not email addresses.
  pub names: store.Table<Text, UserName> = store.Table(),
  // by id
  pub circuits: store.Table<Text, Circuit, store.InMemory, CircuitIndexes> = store.Table(),
}

pub State is store.Tables

pub const database = saved_state.Database<State>.new()

// Users sign in with the email address that they were invited by. Their session is in a cookie.
pub const store_options: saved_state.Options = saved_state.Options {
  members: members.Options {
    token_transport: :cookie,
    names: :emails,
    top_role: Role.engineer.rank,  // so that an engineer who leaves can be disabled by another
  },
}

pub State is saved_state.Stored {
  keeps_members = true
  staff_role = Role.engineer.rank  // The lowest rank for an export that takes `Staff`.

  // This runs after every change, whichever mutation, job or sign-up made it. If a rule is broken,
  // nothing is saved.
  fn rules(before: State, after: State, edit tx: saved_state.Tx) {
    is_engineer = tx.role >= Role.engineer.rank

    tx.guard_rule(
      "only an engineer can set someone else's name",
      is_engineer or rules.only_own_name_changes(before, after, tx.user_id),
    )

    kept_setup = tx.keeps_rule(
      "only an engineer sets up the station",
      is_engineer or rules.setup_is_unchanged(before, after),
    )
    proved require kept_setup
  }

  // These are also tested on the rows that a new release starts with.
  fn invariants(before: State, after: State, edit checks: saved_state.Checks) {
    kept_prerequisites =
      checks.keeps_rule("a prerequisite exists", rules.prerequisites_exist(before, after))
    proved require kept_prerequisites

    checks.guard_rule("no circuit needs itself", rules.nothing_needs_itself(before, after))
  }
}
