// What the server saves, and the rules that it follows. Rows are held in memory, and each change is
// synced to a log on disk before the reply is sent.
import json { Json }
import unicode
import server/members
import server/saved_state
import server/store
import ./break_under_way
import ./circuit { Circuit, Position }
import ./generator { Generator, Load }
import ./headroom
import ./roles { Role }
import ./rules

// A form shows the message that follows each `where`.
pub type UserName = Text
  where not it.is_blank() and it.char_count() <= 100, "Enter a name of up to 100 characters."

// `began` is when the power failed.
pub data Blackout { id: Text, began: Moment }

pub Blackout is Json

pub data PastBlackout { began: Moment, ended: Moment }

// A step of a short break in the heat, as in step.stet but with circuits' ids.
pub data BreakStep { circuit: Text, to_on: Bool, goal: Text, is_paused: Bool }

pub BreakStep is Json

// These keep a circuit's name as it was, so that the log outlasts a new name or a removal.
pub type Event =
  | declared
  | ended
  | switched_on(circuit: Text)
  | switched_off(circuit: Text)
  | measured(circuit: Text, watts: Int)
  | tripped
  | set_generator(limit: Int, surge_seconds: Int)
  | added(circuit: Text)
  | corrected(circuit: Text)
  | removed(circuit: Text)
  | gave_up(building: Text)
  | took_back(building: Text)
  | undid_switch_off(circuit: Text)

// `running` and `limit` are the generator's, just after the event.
pub data Entry { at: Moment, by: Text, event: Event, running: Int, limit: Int }

pub data CircuitIndexes { name: store.Index<Text>, needs: store.Index<Text> }

pub CircuitIndexes is store.Indexes<Text, Circuit> {
  fn add_keys(edit self, _id: Text, circuit: Circuit) {
    @name.add_unique(unicode.name_key(circuit.details.name))
    if circuit.details.needs is some(prerequisite) { @needs.add(prerequisite) }
  }
}

// Everyone at the station may see all of these rows, so none is private.
pub type State {
  // By user id. Show these to others, and not email addresses.
  pub names: store.Table<Text, UserName> = store.Table(),

  // By user id, the id of the engineer who made their latest password link.
  pub link_makers: store.Table<Text, Text> = store.Table(),

  // By id.
  pub circuits: store.Table<Text, Circuit, store.InMemory, CircuitIndexes> = store.Table(),
  pub generator: Generator? = none,  // none until the engineer has set its limit
  pub blackout: Blackout? = none,  // the one that's under way
  pub past_blackouts: store.Table<Text, PastBlackout> = store.Table(),  // by id

  // The break that the crew have begun. Only break_under_way.stet changes these.
  pub rest_of_break: List<BreakStep> = [],
  pub offs_of_break: List<Text> = [],

  pub given_up: List<Text> = [],  // the keys of those buildings' names

  // By the blackout's id and the entry's.
  pub log: store.Table<(Text, Text), Entry> = store.Table(),
}

pub State is store.Tables

pub fn State.load(self, generator: Generator, now: Moment) -> Load {
  claim result.limit == generator.limit
  claim result.running == headroom.running_load(self)
  claim result.drawn == headroom.drawn_load(self, now)
  claim result.running <= result.drawn

  circuits = @circuits.all().values()
  Load {
    limit: generator.limit,
    running: circuits.sum(circuit => circuit.settled_draw()),
    drawn: circuits.sum(circuit => circuit.draw(now)),
  }
}

// The position of the circuit that this one needs, if it needs one.
pub fn State.prerequisite_position(self, circuit: Circuit) -> Position? {
  prerequisite = try circuit.details.needs
  some(@circuits.get(prerequisite)?.last_switch?.position else :off)
}

pub fn State.heats_given_up(self, circuit: Circuit) -> Bool {
  circuit.details.heats() is some(key) and @given_up.has(key)
}

pub const database = saved_state.Database<State>.new()

// Users sign in with the email address that they were invited by. Their session is in a cookie.
pub const store_options: saved_state.Options = saved_state.Options {
  members: members.Options {
    token_transport: :cookie,
    names: :emails,
    top_role: Role.engineer.rank,  // so that an engineer who leaves can be disabled by another
  },
}

pub State is saved_state.Stored {
  keeps_members = true
  staff_role = Role.engineer.rank  // The lowest rank for an export that takes `Staff`.

  // This runs after every change, just before the rules.
  fn add_to_change(before: State, edit after: State, edit tx: saved_state.Tx) {
    break_under_way.follow_change(before, edit after, tx.now)
  }

  // This runs after every change, whichever mutation, job or sign-up made it. If a rule is broken,
  // nothing is saved.
  fn rules(before: State, after: State, edit tx: saved_state.Tx) {
    is_engineer = tx.role >= Role.engineer.rank

    kept_names = tx.keeps_rule(
      "only an engineer can set someone else's name",
      is_engineer or rules.only_own_name_changes(before, after, tx.user_id),
    )
    proved require kept_names

    kept_setup = tx.keeps_rule(
      "only an engineer sets up the station, and declares or ends a blackout",
      is_engineer or rules.setup_is_unchanged(before, after),
    )
    proved require kept_setup

    kept_deciders = tx.keeps_rule(
      "only an engineer gives up a building or takes it back",
      is_engineer or after.given_up == before.given_up,
    )
    proved require kept_deciders

    kept_switchers = tx.keeps_rule(
      "the crew record nothing",
      tx.role >= Role.technician.rank or rules.nothing_is_recorded(before, after),
    )
    proved require kept_switchers

    kept_surges = tx.keeps_rule(
      "a switch-on that isn't an undo is in a blackout, and its surge fits",
      rules.surges_fit(before, after, tx.now),
    )
    proved require kept_surges

    kept_undos = tx.keeps_rule(
      "a switch-off is only undone by whoever recorded it, within five minutes",
      rules.undos_are_own_and_prompt(before, after, tx.user_id, tx.now),
    )
    proved require kept_undos

    kept_chances = tx.keeps_rule(
      "only a switch-off can be undone, and only until the next switch",
      rules.undo_chances_follow_switch_offs(before, after, tx.user_id),
    )
    proved require kept_chances

    kept_waits = tx.keeps_rule(
      "a circuit only comes on once its prerequisite has finished starting",
      rules.prerequisites_have_started(before, after, tx.now),
    )
    proved require kept_waits

    kept_limit = tx.keeps_rule(
      "no switch-on leaves the generator over its limit",
      rules.stays_within_limit(before, after, tx.now),
    )
    proved require kept_limit

    kept_loads = tx.keeps_rule(
      "a circuit that's on isn't removed",
      rules.no_live_circuit_is_removed(before, after),
    )
    proved require kept_loads

    kept_measurements = tx.keeps_rule(
      "during a blackout, only a measurement changes a measured load",
      rules.measurements_are_kept(before, after),
    )
    proved require kept_measurements

    kept_start = tx.keeps_rule(
      "a blackout begins in the past, and isn't replaced or forgotten",
      rules.blackout_keeps_its_start(before, after, tx.now),
    )
    proved require kept_start

    kept_clocks = tx.keeps_rule(
      "a heater's clock isn't reset during a blackout",
      rules.clocks_run_on(before, after, tx.now),
    )
    proved require kept_clocks

    kept_cold = tx.keeps_rule(
      "a building's cold is kept after a blackout",
      rules.cold_is_kept(before, after, tx.now, is_engineer),
    )
    proved require kept_cold

    kept_log = tx.keeps_rule(
      "the log is only added to, in one's own name",
      rules.log_only_grows(before, after, tx.user_id),
    )
    proved require kept_log

    kept_logging = tx.keeps_rule(
      "a change to a circuit during a blackout is logged",
      rules.changes_are_logged(before, after),
    )
    proved require kept_logging

    kept_entries = tx.keeps_rule(
      "a log entry says what happened, when, and in which blackout",
      rules.entries_are_true(before, after, tx.now),
    )
    proved require kept_entries

    kept_switch_log = tx.keeps_rule(
      "each switch is logged with its circuit and which way it went",
      rules.switches_are_logged(before, after),
    )
    proved require kept_switch_log

    kept_decision_log = tx.keeps_rule(
      "giving up a building and taking it back are logged",
      rules.decisions_are_logged(before, after),
    )
    proved require kept_decision_log
  }

  // These are also tested on the rows that a new release starts with.
  fn invariants(before: State, after: State, edit checks: saved_state.Checks) {
    kept_prerequisites =
      checks.keeps_rule("a prerequisite exists", rules.prerequisites_exist(before, after))
    proved require kept_prerequisites

    kept_order = checks.keeps_rule(
      "a circuit is never on while its prerequisite is off",
      rules.prerequisites_are_on(before, after),
    )
    proved require kept_order

    kept_generator =
      checks.keeps_rule("a blackout has a generator", rules.blackout_has_generator(before, after))
    proved require kept_generator

    kept_switches = checks.keeps_rule(
      "no switch outlasts its blackout",
      rules.switches_end_with_blackout(before, after),
    )
    proved require kept_switches

    kept_chains =
      checks.keeps_rule("no circuit needs itself", rules.nothing_needs_itself(before, after))
    proved require kept_chains

    kept_marks = checks.keeps_rule(
      "a building is only given up in a blackout, and while it has a heater",
      rules.given_up_marks_lapse(before, after),
    )
    proved require kept_marks

    kept_vital_heat = checks.keeps_rule(
      "a given-up building has no vital heater",
      rules.no_vital_heater_is_given_up(before, after),
    )
    proved require kept_vital_heat
  }
}
