// Compares the server with a plain model of SPEC.md and NOTES.md, through generated runs of all
// that people can record. The model shares no code with the server. It has no dates, and ticks
// instead.
import ./board { Board }
import ./circuit { Details, Hours }
import ./testing/desk { Desk }

type Slot = a | b | c | d
type Person = ann | bo
type Small = Int where 1 <= it <= 4

// Two of these are one building, spelled differently.
table Site    | spelling: Str | building: Str {
  hut         | "Hut"         | "hut"
  shouted_hut | "HUT"         | "hut"
  lab         | "Lab"         | "lab"
  store       | "Store"       | "store"
}

table Pause | seconds: Int {
  moment    | 10
  surge     | 30
  minutes   | 150
  short     | 1_200
  long      | 7_200
}

// One in four is marked as vital.
data Listing {
  site: Site,
  running: Small,
  extra_surge: Small,
  needs: Slot?,
  hours: Small?,
  rank: Small,
}

fn Listing.is_marked(self) -> Bool { @rank == 4 }

fn Listing.heats(self, site: Site) -> Bool {
  @hours is not none and @site.building == site.building
}

type Action =
  | save(Slot, Listing)
  | remove(Slot)
  | switch(Slot, to_on: Bool)
  | switch_all_on
  | undo(Slot)
  | hand_over(Person)
  | measure(Slot, Small)
  | trip
  | set_limit(Small)
  | declare(hours_ago: Small)
  | end
  | mark_warm
  | give_up(Site)
  | take_back(Site)
  | wait(Pause)

// Times are in seconds. `cold` is how much of its building's time is used up, and `left_cold` is
// what that was when main power came back. `undo_left` is how much longer `undoer` can undo its
// switch-off.
data Plain {
  listing: Listing,
  running: Int,
  is_measured: Bool = false,
  is_on: Bool = false,
  surge_left: Int = 0,
  cold: Int,
  left_cold: Int = 0,
  undoer: Person = :ann,
  undo_left: Int = 0,
}

fn Plain.surge(self) -> Int { max(@running, @listing.running + @listing.extra_surge) }

// `dark_for` is none while there's no blackout. `mains_for` is how long ago the last one ended.
type Model {
  circuits: Map<Slot, Plain> = Map(),
  limit: Int,
  dark_for: Int? = none,
  mains_for: Int = 0,
  given_up: List<Site> = [],
  person: Person = :ann,
}

fn Model.lit(self) -> List<Plain> { @circuits.values().filter(it => it.is_on) }
fn Model.is_on(self, slot: Slot) -> Bool { @circuits.get(slot)?.is_on == true }

fn Model.drawn(self) -> Int {
  @lit().sum(it => if it.surge_left > 0 { it.surge() } else { it.running })
}

fn Model.fits(self, slot: Slot) -> Bool { @can_carry(slot, @circuits[slot].surge()) }

fn Model.can_carry(self, slot: Slot, watts: Int) -> Bool {
  it = @circuits[slot]
  not it.is_on
    and (it.listing.needs.map(first => @is_on(first) and @circuits[first].surge_left == 0)
      else true)
    and @drawn() + watts <= @limit
}

fn Model.depends_on(self, slot: Slot, other: Slot) -> Bool {
  slot == other or (@circuits[slot].listing.needs is some(next) and @depends_on(next, other))
}

// Whether a marked circuit leads to this one within so many links.
fn Model.is_vital(self, slot: Slot, links: Int = 3) -> Bool {
  own = @circuits[slot].listing
  own.is_marked()
    or (links > 0 and @circuits.any((other, it) => {
      is_linked = it.listing.needs == slot or (own.hours is not none and it.listing.heats(own.site))
      is_linked and @is_vital(other, links: links - 1)
    }))
}

fn Model.is_heated(self, site: Site) -> Bool { @circuits.any((_, it) => it.listing.heats(site)) }
fn Model.is_given_up(self, site: Site) -> Bool { @given_up.any(it => it.building == site.building) }

fn Model.heats_given_up(self, slot: Slot) -> Bool {
  @given_up.any(site => @circuits[slot].listing.heats(site))
}

// Becomes `next`, unless that gives up a vital heater.
fn Model.accept(edit self, take next: Model) -> Bool {
  if next.circuits.any((slot, _) => next.is_vital(slot) and next.heats_given_up(slot)) {
    return false
  }

  self = next
  true
}

fn Model.tick(edit self) {
  @dark_for = @dark_for.map(seconds => seconds + 10)
  @mains_for += 10
  for _, edit it in @circuits {
    it.surge_left = max(0, it.surge_left - 10)
    it.undo_left = max(0, it.undo_left - 10)
    it.cold = max(0, it.cold + if it.is_on or @dark_for is none { -10 } else { 10 })
  }
}

fn Model.save(edit self, slot: Slot, listing: Listing) -> Bool {
  if listing.needs is some(first) {
    if not @circuits.has(first) or @depends_on(first, slot) { return false }
    if @is_on(slot) and not @is_on(first) { return false }
  }

  fresh = Plain { listing, running: listing.running, cold: @dark_for else 0 }
  edit it = @circuits.get_or_insert(slot, fresh)
  if it.listing.running != listing.running and @dark_for is none { it.is_measured = false }
  if not it.is_measured { it.running = listing.running }
  it.listing = listing
  true
}

fn Model.switch(edit self, slot: Slot, to_on: Bool) -> Bool {
  may_stop = @is_on(slot) and not @lit().any(it => it.listing.needs == slot)
  if @dark_for is none or not (if to_on { @fits(slot) } else { may_stop }) { return false }
  edit it = @circuits[slot]
  it = Plain { ..it, is_on: to_on, undoer: @person, undo_left: if to_on { 0 } else { 300 } }
  if to_on { it.surge_left = 30 }
  true
}

fn Model.undo_left(self, slot: Slot) -> Int? {
  it = @circuits[slot]
  if it.undoer == @person and it.undo_left > 0 { it.undo_left } else { none }
}

fn Model.undo(edit self, slot: Slot) -> Bool {
  it = @circuits[slot]
  watts = if it.surge_left > 0 { it.surge() } else { it.running }
  if @undo_left(slot) is none or not @can_carry(slot, watts) { return false }
  @circuits[slot] = Plain { ..it, is_on: true, undo_left: 0 }
  true
}

fn details_of(slot: Slot, listing: Listing, desk: Desk) -> Details {
  Details {
    name: slot.name,
    building: listing.site.spelling,
    running: listing.running,
    surge: listing.running + listing.extra_surge,
    needs: listing.needs.map(first => desk.row(first.name)?.id else "gone"),
    hours_unheated: listing.hours.map(hours => Hours.units(hours * 100)),
    is_vital: listing.is_marked(),
  }
}

// Takes the action in both, and expects the server to accept it just when the model does.
fn act(edit desk: Desk, edit model: Model, action: Action) {
  is_dark = model.dark_for is not none
  match action {
    :save(slot, listing) => {
      details = details_of(slot, listing, desk)
      var next = copy model
      is_valid = next.save(slot, listing)
      expect desk.save(details) == (is_valid and model.accept(next))
    }
    :remove(slot) => if desk.row(slot.name) is some(row) {
      is_free =
        not model.is_on(slot) and not model.circuits.any((_, it) => it.listing.needs == slot)
      expect desk.remove(row) == is_free
      if is_free { _ = model.circuits.swap_remove(slot) }
    }
    :switch(slot, to_on) => if desk.row(slot.name) is some(row) {
      expect desk.switch(row, to_on) == model.switch(slot, to_on)
    }
    :switch_all_on => for slot in Slot.all { act(edit desk, edit model, :switch(slot, true)) }
    :undo(slot) => if desk.row(slot.name) is some(row) { expect desk.undo(row) == model.undo(slot) }
    :hand_over(person) => {
      desk.hand_over(person.name, 10s)
      model.person = person
      model.tick()
    }
    :measure(slot, small) => if desk.row(slot.name) is some(row) {
      expect desk.measure(row, small * 2) == is_dark
      if not is_dark { return }
      model.circuits[slot].running = small * 2
      model.circuits[slot].is_measured = true
    }
    :trip => {
      expect desk.trip() == not model.lit().is_empty()
      if model.lit().is_empty() { return }
      for _, edit it in model.circuits { it = Plain { ..it, is_on: false, undo_left: 0 } }
    }
    :set_limit(small) => {
      expect desk.set_limit(small * 5)
      model.limit = small * 5
    }
    :declare(hours_ago) => {
      expect desk.declare(hours_ago * 60) == not is_dark
      if is_dark { return }
      dark_for = hours_ago * 3_600
      model.dark_for = dark_for

      // The time since the last blackout is gone through again, now that part of it was dark.
      unheated = min(dark_for, model.mains_for)
      heated = model.mains_for - unheated
      for _, edit it in model.circuits {
        it.cold = max(dark_for, max(0, it.left_cold - heated) + unheated)
      }
    }
    :end => {
      expect desk.end() == is_dark
      if not is_dark { return }
      model.dark_for = none
      model.mains_for = 0
      for _, edit it in model.circuits {
        it = Plain { ..it, is_on: false, surge_left: 0, undo_left: 0, left_cold: it.cold }
      }
    }
    :mark_warm => {
      expect desk.mark_warm() == not is_dark
      if is_dark { return }
      for _, edit it in model.circuits {
        it.cold = 0
        it.left_cold = 0
      }
    }
    :give_up(site) => {
      var next = copy model
      next.given_up.push(site)
      is_valid = is_dark and model.is_heated(site) and not model.is_given_up(site)
      expect desk.give_up(site.spelling) == (is_valid and model.accept(next))
    }
    :take_back(site) => {
      expect desk.take_back(site.spelling) == model.is_given_up(site)
      model.given_up.retain(it => it.building != site.building)
    }
    :wait(pause) => {
      desk.wait(1s * pause.seconds)
      for _ in 0..pause.seconds / 10 { model.tick() }
    }
  }

  model.given_up =
    model.given_up.filter(site => model.dark_for is not none and model.is_heated(site))
}

// Each heated building, with the seconds that it has left, or none if all its heaters are on.
fn Model.countdowns(self) -> Map<Text, Int?> {
  var countdowns = Map<Text, Int?>()
  for _, it in @circuits {
    left = (it.listing.hours else continue) * 3_600 - it.cold
    edit least = countdowns.get_or_insert(it.listing.site.building, none)
    if not it.is_on { least = min(left, least else left) }
  }

  countdowns
}

fn compare(board: Board, model: Model) {
  expect (board.blackout is none) == (model.dark_for is none)
  expect board.load.running == model.lit().sum(it => it.running)
  expect board.load.spare() == model.limit - model.drawn()
  expect board.rows.size == model.circuits.size
  for row in board.rows {
    slot = Slot.from_name(row.name) else never
    it = model.circuits[slot]
    expect (row.status is :on | :starting(_)) == it.is_on
    expect (row.status is :offered) == model.fits(slot)
    expect row.undo_until == model.undo_left(slot).map(seconds => board.now + 1s * seconds)
    expect row.running == it.running and row.is_measured == it.is_measured
    expect row.is_vital == model.is_vital(slot) and row.is_given_up == model.heats_given_up(slot)

    // A row gives the countdown that its building would have with this circuit off.
    var without = copy model
    without.circuits[slot].is_on = false
    left = if it.listing.hours is none {
      none
    } else {
      without.countdowns()[it.listing.site.building]
    }

    expect row.freezes_at == left.map(seconds => board.now + 1s * seconds)
  }

  shown = board.buildings.map(it => {
    (it.name.lower_ascii(), it.freezes_at.map(moment => (moment - board.now).seconds()))
  })

  expect Map.of(shown, it => it) == model.countdowns() and shown.size == model.countdowns().size
  expect board.given_up.map(name => name.lower_ascii()).sorted()
    == model.given_up.map(site => Text(site.building)).sorted()
  expect shown == shown.sorted_by(it => it.1 else Int.max_value())
}

type Run = List<Action> where 20 <= it.size <= 60

test "the board agrees with a plain model after all that's recorded" (
  listings: [Listing; 4],
  run: Run,
) {
  set_time_limit(2m)
  play_through(listings, run)
}

// A switch-off, two other records and then an undo.
data Slip { slot: Slot, meanwhile: [Action; 2] }
type Slips = List<Slip> where 4 <= it.size <= 10

test "so it does through many undos, whatever comes before each" (
  listings: [Listing; 4],
  slips: Slips,
) {
  set_time_limit(2m)
  var run = List<Action>()
  for slip in slips {
    run.extend([:switch_all_on, :wait(:moment), :switch(slip.slot, false)])
    run.extend(slip.meanwhile)
    run.push(:undo(slip.slot))
  }

  play_through(listings, run)
}

fn play_through(listings: [Listing], run: [Action]) {
  var desk = Desk(), model = Model { limit: 0 }
  act(edit desk, edit model, :set_limit(3))
  for slot in Slot.all { act(edit desk, edit model, :save(slot, listings[Int(slot)])) }
  act(edit desk, edit model, :declare(1))
  for action in run {
    act(edit desk, edit model, action)
    compare(desk.board(), model)
  }
}
