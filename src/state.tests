// These tests break each rule on purpose. The mutations never do, so nothing else would notice if a
// rule were weakened or removed.
import ./circuit { Details, LeftCold, Switch, UndoChance, Watts }

fn circuit(name: Str, running: Watts, surge: Watts, needs: Text? = none) -> Circuit {
  Circuit { details: Details { name, building: "Hut", running, surge, needs } }
}

const pump = circuit("Pump", 1_000, 3_000)

fn station() -> State {
  var db = State {}
  db.circuits.insert("pump", pump)
  db.circuits.insert("boiler", circuit("Boiler", 2_000, 4_000, needs: "pump"))
  db
}

fn blackout_state(limit: Watts) -> State {
  var db = station()
  db.generator = Generator { limit }
  db.blackout = Blackout { id: "1", began: Moment.epoch() }
  db
}

// Records a switch without any of the mutation's checks.
fn force_on(edit db: State, id: Str, surge_time: Duration = 30s, chill: Duration = 0s) {
  now = Moment.epoch()
  switch = Switch { id: "2", position: :on(now + surge_time), at: now, by: "ann", chill }
  _ = db.circuits.update(id, row => row.last_switch = switch)
  force_entry(edit db, :switched_on(db.circuits.get(id)?.name() else ""))
}

fn force_off(edit db: State, id: Str, chill: Duration = 0s, at: Moment = Moment.epoch()) {
  switch = Switch { id: "3", position: :off, at, by: "ann", chill }
  _ = db.circuits.update(id, row => row.last_switch = switch)
  force_entry(edit db, :switched_off(db.circuits.get(id)?.name() else ""))
}

fn force_entry(edit db: State, event: Event) {
  db.log.put(("1", "{db.log.size()}"), Entry { ..entry_by("ann"), event })
}

fn force_end(edit db: State, began: Moment = Moment.epoch(), chill: Duration = 0s) {
  for id in db.circuits.keys_in(:all) { force_cold(edit db, id, chill) }

  force_entry(edit db, :ended)
  db.past_blackouts.put("1", PastBlackout { began, ended: Moment.epoch() })
  db.blackout = none
}

fn force_cold(edit db: State, id: Str, chill: Duration) {
  _ = db.circuits.update(id, row => row.left_cold = LeftCold { at: Moment.epoch(), chill })
}

fn entry_by(by: Str) -> Entry {
  Entry { at: Moment.epoch(), by, event: :corrected("Pump"), running: 0, limit: 0 }
}

fn force_both_on(edit db: State) {
  force_on(edit db, "pump")
  force_on(edit db, "boiler")
}

// Returns the name of the rule that stops Ann from making this edit to `before`, or "" if none
// does.
fn broken_rule(role: Role, make_edit: fn(edit State), before: State = station()) -> Text {
  var after = copy before, tx = saved_state.fake_tx("ann", Moment.epoch(), role.rank)
  make_edit(edit after)
  saved_state.run_rules(before, after, edit tx)
  if tx.broken_rule is some(rule) { "{rule.text()}" } else { "" }
}

test "only an engineer can set someone else's name" {
  expect broken_rule(:crew, db => db.names.put("ann", "Ann")) == ""
  expect broken_rule(:engineer, db => db.names.put("bo", "Bo")) == ""
  expect broken_rule(:technician, db => db.names.put("bo", "Bo")).contains("someone else's name")
}

test "only an engineer sets up the station" {
  (id, fan) = (each("fan", "boiler"), circuit("Fan", 100, 300))
  expect broken_rule(:engineer, db => db.circuits.put(id, fan)) == ""
  expect broken_rule(:technician, db => db.circuits.put(id, fan)).contains("sets up")
  expect broken_rule(:technician, db => db.circuits.remove("boiler")).contains("sets up")
  expect broken_rule(:technician, db => db.generator = Generator { limit: 1 }).contains("sets up")
  expect broken_rule(:technician, db => db.blackout = none, before: blackout_state(1))
    .contains("ends")
  past = PastBlackout { began: Moment.epoch(), ended: Moment.epoch() }
  expect broken_rule(:technician, db => db.past_blackouts.put("0", past)).contains("ends")
}

test "a prerequisite exists" {
  fan = circuit("Fan", 100, 300, needs: "gone")
  expect broken_rule(:engineer, db => db.circuits.put("fan", fan)).contains("prerequisite exists")
  expect broken_rule(:engineer, db => db.circuits.remove("pump")).contains("prerequisite exists")
}

test "no circuit needs itself" {
  looped = circuit("Pump", 1_000, 3_000, needs: each("pump", "boiler"))
  expect broken_rule(:engineer, db => db.circuits.put("pump", looped)).contains("needs itself")
  fan = circuit("Fan", 100, 300, needs: "boiler")
  expect broken_rule(:engineer, db => db.circuits.put("fan", fan)) == ""
}

test "a switch-on that isn't an undo is in a blackout, and its surge fits" {
  start = "its surge fits"
  expect broken_rule(:technician, db => force_on(edit db, "pump"), before: blackout_state(3_000))
    == ""
  expect broken_rule(:technician, db => force_on(edit db, "pump"), before: blackout_state(2_999))
    .contains(start)

  var quiet = blackout_state(3_000)
  quiet.blackout = none
  expect broken_rule(:technician, db => force_on(edit db, "pump"), before: quiet).contains(start)
}

test "a surge is counted for its whole time" {
  var before = blackout_state(6_999)
  expect broken_rule(:technician, db => force_on(edit db, "pump", surge_time: 29s), before: before)
    != ""
  force_on(edit before, "pump")
  expect broken_rule(:technician, db => force_on(edit db, "pump", surge_time: 0s), before: before)
    != ""
  expect broken_rule(:technician, db => force_on(edit db, "boiler"), before: before)
    .contains("its surge fits")
}

test "no switch-on leaves the generator over its limit" {
  limit = each(7_000, 6_999)
  var before = blackout_state(limit)
  before.circuits.put("boiler", circuit("Boiler", 2_000, 4_000))
  expect broken_rule(:technician, db => force_both_on(edit db), before: before)
    == if limit == 7_000 { "" } else { "no switch-on leaves the generator over its limit" }
}

test "a circuit only comes on once its prerequisite has finished starting" {
  rule = "finished starting"
  var before = blackout_state(9_000)
  expect broken_rule(:technician, db => force_both_on(edit db), before: before).contains(rule)
  force_on(edit before, "pump", surge_time: 1ms)
  expect broken_rule(:technician, db => force_on(edit db, "boiler"), before: before).contains(rule)
  force_on(edit before, "pump", surge_time: 0s)
  expect broken_rule(:technician, db => force_on(edit db, "boiler"), before: before) == ""
}

test "a circuit is never on while its prerequisite is off" {
  var before = blackout_state(9_000)
  expect broken_rule(:technician, db => force_on(edit db, "boiler"), before: before)
    .contains("prerequisite is off")
  force_both_on(edit before)
  expect broken_rule(:technician, db => force_off(edit db, "pump"), before: before)
    .contains("prerequisite is off")
}

test "a circuit that's on isn't removed" {
  var before = blackout_state(9_000)
  force_both_on(edit before)
  expect broken_rule(:engineer, db => db.circuits.remove("boiler"), before: before)
    == "a circuit that's on isn't removed"
}

// Gives the pump this measured load, and logs `event`.
fn force_load(edit db: State, measured: Watts?, event: Event) {
  db.circuits.put("pump", Circuit { ..pump, measured })
  force_entry(edit db, event)
}

test "during a blackout, only a measurement changes a measured load" {
  var before = blackout_state(9_000)
  before.circuits.put("pump", Circuit { ..pump, measured: 2_000 })
  expect broken_rule(
    :engineer,
    db => force_load(edit db, 900, :measured("Pump", 900)),
    before: before,
  ) == ""

  load: Watts? = each(none, some(900))
  event: Event = each(:corrected("Pump"), :measured("Pump", 901), :measured("Boiler", 900))
  expect broken_rule(:engineer, db => force_load(edit db, load, event), before: before)
    .contains("only a measurement")

  before.blackout = none
  expect broken_rule(:engineer, db => db.circuits.put("pump", pump), before: before) == ""
}

test "a blackout begins in the past, and isn't replaced or forgotten" {
  (rule, now, before) = ("replaced or forgotten", Moment.epoch(), blackout_state(9_000))
  quiet = State { ..blackout_state(9_000), blackout: none }
  earlier = Blackout { id: "1", began: now - 1s }
  later = Blackout { id: "1", began: now + 1s }
  expect broken_rule(:engineer, db => db.blackout = earlier, before: quiet) == ""
  expect broken_rule(:engineer, db => db.blackout = later, before: quiet).contains(rule)

  other = each(some(earlier), some(later), some(Blackout { id: "2", began: now }), none)
  expect broken_rule(:engineer, db => db.blackout = other, before: before).contains(rule)
  expect broken_rule(:engineer, db => force_end(edit db), before: before) == ""
  expect broken_rule(:engineer, db => force_end(edit db, began: now - 1s), before: before)
    .contains(rule)
}

test "a blackout has a generator" {
  expect broken_rule(:engineer, db => db.generator = none, before: blackout_state(9_000))
    == "a blackout has a generator"
}

test "no switch outlasts its blackout" {
  var before = blackout_state(9_000)
  if each(true, false) { force_on(edit before, "pump") } else { force_off(edit before, "pump") }
  expect broken_rule(:engineer, db => force_end(edit db), before: before).contains("outlasts")
  stray = Circuit { ..pump, last_switch: before.circuits.get("pump")?.last_switch }
  expect broken_rule(:engineer, db => db.circuits.put("pump", stray))
    .contains(if stray.is_on() { "isn't an undo is in a blackout" } else { "outlasts" })
}

test "a heater's clock isn't reset during a blackout" {
  // The pump went off an hour ago, when its building had already cooled for 10 minutes.
  (rule, an_hour_ago) = ("clock isn't reset", Moment.epoch() - 1h)
  var before = blackout_state(9_000)
  force_off(edit before, "pump", chill: 10m, at: an_hour_ago)
  expect broken_rule(:technician, db => force_on(edit db, "pump", chill: 70m), before: before) == ""
  expect broken_rule(:technician, db => force_on(edit db, "pump", chill: 69m), before: before)
    .contains(rule)
  expect broken_rule(:engineer, db => db.circuits.put("pump", pump), before: before).contains(rule)

  // A switch that was dated ahead would stop the clock until then.
  at = Moment.epoch() + 1h
  expect broken_rule(
    :engineer,
    db => force_off(edit db, "pump", chill: 70m, at: at),
    before: before,
  ).contains(rule)
}

test "a building's cold is kept after a blackout" {
  (rule, began) = ("cold is kept", Moment.epoch() - 1h)
  var before = blackout_state(9_000)
  before.blackout = Blackout { id: "1", began }
  expect broken_rule(:engineer, db => force_end(edit db, began: began, chill: 1h), before: before)
    == ""
  expect broken_rule(:engineer, db => force_end(edit db, began: began, chill: 59m), before: before)
    .contains(rule)

  force_cold(edit before, "pump", 1h)
  expect broken_rule(:engineer, db => db.circuits.put("pump", pump), before: before).contains(rule)
  before.blackout = none
  expect broken_rule(:technician, db => db.circuits.put("pump", pump), before: before)
    .contains(rule)
  expect broken_rule(:engineer, db => db.circuits.put("pump", pump), before: before) == ""
}

test "the crew record nothing" {
  expect broken_rule(:crew, db => force_on(edit db, "pump"), before: blackout_state(9_000))
    == "the crew record nothing"
  expect broken_rule(:crew, db => force_entry(edit db, :tripped), before: blackout_state(9_000))
    == "the crew record nothing"
  step = BreakStep { circuit: "pump", to_on: true, goal: "pump", is_paused: true }
  expect broken_rule(:crew, db => db.rest_of_break.push(step), before: blackout_state(9_000))
    == "the crew record nothing"
  expect broken_rule(:crew, db => db.offs_of_break.push("pump"), before: blackout_state(9_000))
    == "the crew record nothing"
}

test "the log is only added to, in one's own name" {
  var before = blackout_state(9_000)
  before.log.put(("1", "old"), entry_by("bo"))
  before.past_blackouts.put("0", PastBlackout { began: Moment.epoch(), ended: Moment.epoch() })
  rule = "the log is only added to, in one's own name"
  expect broken_rule(:engineer, db => db.log.put(("1", "new"), entry_by("ann")), before: before)
    == ""
  expect broken_rule(:engineer, db => db.log.put(("1", "new"), entry_by("bo")), before: before)
    == rule
  expect broken_rule(:engineer, db => db.log.put(("1", "old"), entry_by("ann")), before: before)
    == rule
  expect broken_rule(:engineer, db => db.log.remove(("1", "old")), before: before) == rule
  expect broken_rule(:engineer, db => db.past_blackouts.remove("0"), before: before) == rule
}

test "a change to a circuit during a blackout is logged" {
  corrected = circuit("Pump", 900, 3_000)
  expect broken_rule(:engineer, db => db.circuits.put("pump", corrected), before: blackout_state(1))
    .contains("is logged")
}

// Switches the pump the other way, and logs `events` in place of the right entry.
fn misreport(edit db: State, events: [Event]) {
  var switched = copy db
  is_on = db.circuits.get("pump")?.is_on() == true
  if is_on { force_off(edit switched, "pump") } else { force_on(edit switched, "pump") }
  db.circuits.put("pump", switched.circuits.get("pump") else never)
  for event in events { force_entry(edit db, event) }
}

fn rule_against(events: [Event], before: State) -> Text {
  broken_rule(:technician, db => misreport(edit db, events), before: before)
}

test "each switch is logged with its circuit and which way it went" {
  var before = blackout_state(9_000)
  expect rule_against([:switched_on("Pump")], before) == ""
  expect rule_against([:switched_on("Boiler")], before).contains("says what happened")
  expect rule_against([:switched_off("Pump")], before).contains("says what happened")
  expect rule_against([:corrected("Pump")], before).contains("which way it went")

  force_on(edit before, "pump")
  expect rule_against([each(:switched_off("Pump"), :tripped)], before) == ""
  expect rule_against([:switched_off("Boiler")], before).contains("says what happened")
  expect rule_against([:switched_on("Pump")], before).contains("says what happened")
  expect rule_against([:corrected("Pump")], before).contains("which way it went")
}

test "a log entry says what happened, when, and in which blackout" {
  (rule, entry) = ("says what happened", entry_by("ann"))
  var before = blackout_state(9_000)
  force_on(edit before, "pump")
  late = Entry { ..entry_by("ann"), at: Moment.epoch() + 1s }
  expect broken_rule(:engineer, db => db.log.put(("1", "new"), late), before: before).contains(rule)
  expect broken_rule(:engineer, db => db.log.put(("0", "new"), entry), before: before)
    .contains(rule)

  made_up: Event = each(:switched_on("Pump"), :switched_off("Boiler"), :tripped, :declared, :ended)
  expect broken_rule(:engineer, db => force_entry(edit db, made_up), before: before).contains(rule)
}

// The pump heats the hut, and the boiler needs the pump.
fn heated_hut() -> State {
  var db = blackout_state(9_000)
  _ = db.circuits.update("pump", row => row.details.hours_unheated = 1.0)
  db
}

fn force_give_up(edit db: State) {
  db.given_up = ["hut"]
  force_entry(edit db, :gave_up("Hut"))
}

fn force_correction(edit db: State, id: Str, change: fn(edit Details)) {
  _ = db.circuits.update(id, row => change(edit row.details))
  force_entry(edit db, :corrected(id))
}

test "only an engineer gives up a building, in a blackout, and while it has a heater" {
  var before = heated_hut()
  expect broken_rule(:engineer, force_give_up, before: before) == ""
  expect broken_rule(:technician, force_give_up, before: before).contains("only an engineer gives")
  expect broken_rule(:engineer, force_give_up, before: blackout_state(1)).contains("has a heater")

  force_give_up(edit before)
  expect broken_rule(:engineer, db => force_end(edit db), before: before).contains("only given up")
  expect broken_rule(
    :engineer,
    db => force_correction(edit db, "pump", it => it.hours_unheated = none),
    before: before,
  ).contains("has a heater")
}

test "a given-up building has no vital heater" {
  id = each("pump", "boiler")
  var marked = heated_hut(), given_up = heated_hut()
  force_correction(edit marked, id, it => it.is_vital = true)
  force_give_up(edit given_up)
  expect broken_rule(:engineer, force_give_up, before: marked).contains("no vital heater")
  expect broken_rule(
    :engineer,
    db => force_correction(edit db, id, it => it.is_vital = true),
    before: given_up,
  ).contains("no vital heater")
}

test "giving up a building and taking it back are logged, and only if they happened" {
  var before = heated_hut()
  (is_given_up, event): (Bool, Event) =
    (each(true, false), each(:gave_up("Hut"), :took_back("Hut")))
  if is_given_up { force_give_up(edit before) }
  other: List<Text> = if is_given_up { [] } else { ["hut"] }
  expect broken_rule(:engineer, db => db.given_up = other, before: before).contains("are logged")
  expect broken_rule(:engineer, db => force_entry(edit db, event), before: before)
    .contains("says what happened")
}

// The pump was switched off `ago`, long after its surge.
fn pump_off(by: Str = "ann", ago: Duration = 0s, limit: Watts = 1_000) -> State {
  var db = blackout_state(limit)
  last_switch = Switch { id: "3", position: :off, at: Moment.epoch() - ago, by, chill: 0s }
  undo_chance = UndoChance { surge_ends: Moment.epoch() - 1h }
  db.circuits.put("pump", Circuit { ..pump, last_switch, undo_chance })
  db
}

// Undoes that without any of the mutation's checks.
fn force_undo(
  edit db: State,
  surge_ends: Moment = Moment.epoch() - 1h,
  event: Event = :undid_switch_off("Pump"),
) {
  now = Moment.epoch()
  chill = max(0s, now - (db.circuits.get("pump")?.last_switch?.at else now))
  last_switch = Switch { id: "4", position: :on(surge_ends), at: now, by: "ann", chill }
  db.circuits.put("pump", Circuit { ..pump, last_switch })
  force_entry(edit db, event)
}

fn rule_against_undo(before: State) -> Text {
  broken_rule(:engineer, db => force_undo(edit db), before: before)
}

fn force_chance(edit db: State, chance: UndoChance?) {
  _ = db.circuits.update("pump", row => row.undo_chance = chance)
}

test "a switch-off is only undone by whoever recorded it, within five minutes" {
  rule = "by whoever recorded it"
  expect rule_against_undo(pump_off(ago: each(0s, 5m - 1ms))) == ""
  expect rule_against_undo(pump_off(ago: each(5m, -1ms))).contains(rule)
  expect rule_against_undo(pump_off(by: "bo")).contains(rule)
  expect rule_against_undo(blackout_state(9_000)).contains(rule)

  var before = pump_off()
  force_chance(edit before, none)
  expect rule_against_undo(before).contains(rule)
}

test "an undo needs room for its load, and doesn't cut a surge short" {
  expect rule_against_undo(pump_off(limit: 999)).contains("over its limit")
  var before = pump_off(limit: 2_999)
  surge_ends = Moment.epoch() + 1s
  force_chance(edit before, UndoChance { surge_ends })
  expect rule_against_undo(before).contains("by whoever recorded it")
  expect broken_rule(:engineer, db => force_undo(edit db, surge_ends: surge_ends), before: before)
    .contains("over its limit")
}

test "an undo is logged as one, and only if it happened" {
  event: Event = each(:switched_on("Pump"), :undid_switch_off("Boiler"), :corrected("Pump"))
  expect broken_rule(:engineer, db => force_undo(edit db, event: event), before: pump_off())
    .contains("its surge fits")
  expect broken_rule(
    :engineer,
    db => force_entry(edit db, :undid_switch_off("Pump")),
    before: pump_off(),
  ).contains("says what happened")
}

// Takes the pump off, leaves a chance to put it back until `surge_ends`, and logs `event`.
fn force_off_with_chance(
  edit db: State,
  surge_ends: Moment = Moment.epoch() + 30s,
  by: Str = "ann",
  event: Event = :switched_off("Pump"),
) {
  last_switch = Switch { id: "5", position: :off, at: Moment.epoch(), by, chill: 0s }
  db.circuits.put("pump", Circuit { ..pump, last_switch, undo_chance: UndoChance { surge_ends } })
  force_entry(edit db, event)
}

test "only a switch-off gives a chance to undo, which is its own recorder's" {
  rule = "only a switch-off can be undone"
  var before = blackout_state(9_000)
  force_on(edit before, "pump")
  expect broken_rule(:engineer, db => force_off_with_chance(edit db), before: before) == ""
  expect broken_rule(
    :engineer,
    db => match each(0..4) {
      0 => force_off_with_chance(edit db, surge_ends: Moment.epoch())
      1 => force_off_with_chance(edit db, by: "bo")
      2 => force_off_with_chance(edit db, event: :tripped)
      else => force_chance(edit db, UndoChance { surge_ends: Moment.epoch() })
    },
    before: before,
  ).contains(rule)
}

test "the chance to undo ends with the next switch or a trip" {
  before = pump_off(limit: 9_000)
  expect broken_rule(:engineer, db => force_on(edit db, "pump"), before: before)
    .contains("until the next switch")
  expect broken_rule(:engineer, db => force_entry(edit db, :tripped), before: before)
    .contains("says what happened")
}
