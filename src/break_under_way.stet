// A short break that the crew have begun. The circuits alone don't show that a heater is only
// paused, and planning afresh could switch it straight back on, or give its room to another. So the
// guide remembers the break, and keeps to it.
//
// - It begins when one of an advised break's switch-offs is recorded.
// - It goes on as its steps are recorded, in any order.
// - It ends with its last step, a trip or the end of the blackout, if one of its own switch-offs is
//   undone, if the crew turn back, or once `may_go_on` is false.
import unicode
import ../share/risk { risk_window }
import ./breaks
import ./placing
import ./plan
import ./state { BreakStep, Event, State }
import ./station { Station }
import ./step { Step, turn_of }
import ./survey { Survey, time_to_save }
import ./wiring

// `rest` has the steps that are left, and is empty if there's no break. `offs` has the circuits
// whose last switch-offs were steps of it.
pub type Break { rest: List<BreakStep> = [], offs: List<Text> = [] }

// An earlier release may have left the `offs` of a break that's over.
pub fn Break.saved(db: State) -> Break {
  if db.rest_of_break.is_empty() { return Break {} }
  Break { rest: db.rest_of_break, offs: db.offs_of_break }
}

fn Break.is_under_way(self) -> Bool { not @rest.is_empty() }

// All that the guide advises. If it `keeps_to_break`, the steps begin with the rest of that.
pub data Advice { steps: List<Step>, keeps_to_break: Bool }

pub fn Break.advice(self, survey: Survey) -> Advice {
  advise(survey.station, begun: from_saved(@rest, survey))
}

// ## Beginning, going on and ending

// `advised` gives the break that the guide is advising, and is only asked if none is under way.
fn Break.switch_off(edit self, id: Str, advised: fn() -> List<BreakStep>) {
  steps = if @is_under_way() { copy @rest } else { advised() }
  @offs.retain(other => other != id)
  if not steps.any(step => step.circuit == id and not step.to_on) { return }

  @offs.push(id)
  @go_on_with(steps.filter(step => step.to_on or step.circuit != id))
}

// The crew have turned back if this is the last one that's paused, and it comes on ahead of what it
// was paused for.
fn Break.switch_on(edit self, id: Str, is_on: fn(Str) -> Bool) {
  turn = @rest.find_where(step => step.circuit == id) else return
  others = @rest.filter(step => step.circuit != id)
  has_turned_back = @rest[turn].is_paused
    and @rest[..turn].any(step => step.to_on and not step.is_paused)
    and others.all(step => not step.is_paused or is_on(step.circuit))

  if has_turned_back { @end() } else { @go_on_with(others) }
}

fn Break.undo_switch_off(edit self, id: Str) {
  if @offs.has(id) { @end() } else { @go_on_with(@rest.filter(step => step.circuit != id)) }
}

// Forgets a break that the guide has dropped, which might otherwise fit the station again one day.
// This comes before each change, since time alone can end a break, and again after it.
fn Break.review(edit self, survey: Survey) {
  if still_advised(survey.station, from_saved(@rest, survey)).is_empty() { @end() }
}

fn Break.go_on_with(edit self, take rest: List<BreakStep>) {
  if rest.is_empty() { @end() } else { @rest = rest }
}

fn Break.end(edit self) { self = Break {} }

// ## Following the real station

// The store calls this after every change (state.stet), so no mutation has to. It goes by what the
// change has logged.
pub fn follow_change(before: State, edit after: State, now: Moment) {
  event = logged_event(before, after) else return
  next = break_after(event, before, after, now)
  (after.rest_of_break, after.offs_of_break) = (next.rest, next.offs)
}

fn break_after(event: Event, before: State, after: State, now: Moment) -> Break {
  if event is :tripped | :ended { return Break {} }

  var current = Break.saved(before)
  if current.is_under_way() { current.review(Survey(before, now)) }
  match event {
    :switched_off(name) => current.switch_off(id_of(after, name), () => new_break(before, now))
    :switched_on(name) =>
      current.switch_on(id_of(after, name), id => after.circuits.get(id)?.is_on() == true)
    :undid_switch_off(name) => current.undo_switch_off(id_of(after, name))
    else => {}
  }

  if current.is_under_way() { current.review(Survey(after, now)) }
  current
}

// A change logs one at most.
fn logged_event(before: State, after: State) -> Event? {
  // The proof that the crew record nothing needs this, since it can't follow the closure below.
  if after.log.all_changes(before.log, (_, _, _) => false) { return none }

  var event: Event? = none
  _ = after.log.all_changes(before.log, (_, _, entry) => {
    event = entry?.event
    true
  })

  event
}

fn id_of(db: State, name: Str) -> Text {
  (id, _) = db.circuits.find(it => it.name, unicode.name_key(name))
    else panic("a circuit that's switched is on the list")

  id
}

fn new_break(db: State, now: Moment) -> List<BreakStep> {
  // Other changes wait for this one, so it only plans if there could be a break.
  is_any_at_risk = db.circuits.all().values().any(it => {
    not it.is_on() and time_to_save(db, it, now) is some(left) and left <= risk_window
  })

  if not is_any_at_risk { return [] }
  survey = Survey(db, now)
  to_saved(plan.steps(survey.station), survey)
}

// ## Following the outlook's copy

// This drops the steps for circuits that have been removed, which the saved break keeps. So only
// the real crew can turn back ahead of such a step.
pub fn Break.for_outlook(db: State, survey: Survey) -> Break {
  Break { rest: to_saved(from_saved(db.rest_of_break, survey), survey) }
}

// Takes the first step of `advice`, which has just reviewed this break, on the survey's station.
pub fn Break.follow_advice(edit self, edit survey: Survey, advice: Advice) {
  if not advice.keeps_to_break { @end() }
  step = advice.steps[0]
  id = survey.ids.key_at(step.circuit)
  if step.to_on {
    @switch_on(id, other => survey.ids.position(other) is some(i) and survey.station.nodes[i].is_on)
  } else {
    @switch_off(id, () => to_saved(advice.steps, survey))
  }

  survey.station.nodes[step.circuit].is_on = step.to_on
  @review(survey)
}

// ## Circuits by id and by position

// Keeps just the steps of a break.
fn to_saved(steps: [Step], survey: Survey) -> List<BreakStep> {
  steps.filter(step => step.is_break).map(step => BreakStep {
    circuit: survey.ids.key_at(step.circuit),
    to_on: step.to_on,
    goal: survey.ids.key_at(step.goal else panic("a break is for a building")),
    is_paused: step.is_paused,
  })
}

// Leaves out a step whose circuit or goal has been removed.
fn from_saved(steps: [BreakStep], survey: Survey) -> List<Step> {
  steps.filter_map(step => {
    (circuit, goal) = (try survey.ids.position(step.circuit), try survey.ids.position(step.goal))
    some(Step { circuit, to_on: step.to_on, goal, is_break: true, is_paused: step.is_paused })
  })
}

// ## Whether it may go on

// `begun` is what's left of the break.
pub fn advise(station: Station, begun: [Step]) -> Advice {
  // Everyone's board waits for this.
  claim terminates

  rest = still_advised(station, begun)
  if rest.is_empty() {
    return Advice { steps: plan.steps(station), keeps_to_break: false }
  }

  Advice { steps: breaks.followed_by_placing(station, rest), keeps_to_break: true }
}

// The steps of `begun` that the guide still advises, which are none if it drops that break.
fn still_advised(station: Station, begun: [Step]) -> List<Step> {
  if begun.is_empty() { return [] }
  rest = still_needed(station, begun)
  if may_go_on(station, rest) { rest } else { [] }
}

// Leaves out the switch-offs that it no longer needs. If one was for a circuit that has started,
// it's now for the first that still lacks room.
fn still_needed(station: Station, begun: [Step]) -> List<Step> {
  needed = breaks.without_needless_offs(station, begun)
  starts = needed.filter(step => not station.nodes[step.circuit].is_on)
  lacking = station.first_without_room(starts) else return needed
  needed.map(step => {
    has_started = not step.to_on and step.goal is some(goal) and turn_of(needed, goal) is none
    Step { ..step, goal: if has_started { lacking } else { step.goal } }
  })
}

// A slow crew may use up a building's reserve, since turning back would only mean another break.
fn may_go_on(station: Station, begun: [Step]) -> Bool {
  station.spare() >= 0
    and station.can_take(begun)
    and breaks.first_to_run_short(station, begun, 0s) is none
    and not begun.any(step => step.goal is some(goal) and station.nodes[goal].is_given_up)
    and spares_vital_circuits(station, begun)
    and not takes_vital_room(station, begun)
}

// Whether each vital circuit that goes off does so for another, and would have to even with every
// ordinary one off. The marks may have changed since the break was planned.
fn spares_vital_circuits(station: Station, begun: [Step]) -> Bool {
  vital = begun.filter(step => station.nodes[step.circuit].is_vital)
  offs = vital.filter(step => not step.to_on)
  if offs.is_empty() { return true }

  vital_only = station.without_ordinary()
  if breaks.without_needless_offs(vital_only, vital) != vital { return false }
  if not offs.all(step => step.is_for_vital(station.nodes)) { return false }

  // Nor would another order of starting do without the last of them.
  bare = vital_only.after(offs[..offs.size - 1])
  waiting = vital.filter(it => it.to_on and not bare.nodes[it.circuit].is_on).map(it => it.circuit)
  wiring.room_needed(bare.nodes, waiting) > bare.spare()
}

// Whether a break starts an ordinary circuit that would then have to go off for a vital one.
fn takes_vital_room(station: Station, begun: [Step]) -> Bool {
  if not station.nodes.any(it => it.is_vital) { return false }
  afterward = placing.steps(station.after(begun))
  started =
    begun.filter(it => it.to_on and not station.nodes[it.circuit].is_vital).map(it => it.circuit)
  afterward.any(step => started.has(step.circuit) and step.is_for_vital(station.nodes))
}
