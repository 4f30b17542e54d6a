import calls { Edit, Seen }
import tasks
import test_tabs { css }
import server/scenarios { TestClient, kill, start, wait }
import ./account { engineer }
import ./blackout
import ./circuit { Details }
import ./log
import ./main { play }
import ./people { technician }
import ./circuits
import ./testing/boards { plan_of }
import ./testing/client {
  add, board_of, end_blackout, give_up, mark, measure, off, on, restore, revise, row_of, set_limit,
  take_back,
}
import ./testing/page { next_step, text_of }
import ./testing/stations { quarters_and_garage, trace_is_on }

with scenarios, test_tabs

fn tank_and_melter() -> TestClient {
  ingrid = engineer()
  set_limit(ingrid, 10_000)
  trace = add(ingrid, "Trace", "Tank", 3_000, 3_000, hours: 4.0)
  _ = add(ingrid, "Melter", "Shed", 2_000, 2_000, needs: trace)
  ingrid.send(Server.blackout.declare(0))
  ingrid
}

const has_vital_heater = "Tank can't be given up, since it has vital heating: Trace."
const is_given_up = "Tank has been given up, and that would make its heating vital: Trace."
const tape = Details { name: "Tape", building: "TANK", running: 1, surge: 1, hours_unheated: 1.0 }

test "a given-up building can't have a vital heater, whichever mark comes first" {
  play(() => {
    ingrid = tank_and_melter()
    mark(ingrid, "Melter")
    expect ingrid.send(give_up(ingrid, "Tank")) fails e and e.message == has_vital_heater
    mark(ingrid, "Melter", is_vital: false)
    ingrid.send(give_up(ingrid, "tank"))
    expect mark(ingrid, "Melter") fails e and e.message == is_given_up
    expect ingrid.send(Server.circuits.add(Details { ..tape, is_vital: true })) fails e
      and e.message == "Tank has been given up, and that would make its heating vital: Trace, Tape."

    // A circuit that heats nothing may be vital there, so long as it doesn't need the heater.
    alarm = add(ingrid, "Alarm", "Tank", 1, 1)
    mark(ingrid, "Alarm")
    melter = row_of(ingrid, "Melter").id
    expect revise(ingrid, alarm, it => it.needs = melter) fails e and e.message == is_given_up
    expect board_of(ingrid).given_up == ["Tank"]
  })
}

test "if the two marks are made at once, just one is accepted" {
  play(() => {
    ingrid = tank_and_melter()
    id = row_of(ingrid, "Melter").id
    saved = ingrid.send(Server.circuits.details_of(id))
    marking = Server.circuits.update(id, Edit.of(saved, Details { ..copy saved, is_vital: true }))
    giving = give_up(ingrid, "Tank")
    simulate(only: [], () => {
      replies = tasks.map_index(2, i => if i == 0 {
        ingrid.post_call(marking)
      } else {
        ingrid.post_call(giving)
      })

      refusals = replies.filter(it => it.status() != 200).map(it => it.text_at("message"))
      trace = row_of(ingrid, "Trace")
      expect trace.is_vital != trace.is_given_up
      expect refusals == [if trace.is_vital { has_vital_heater } else { is_given_up }]
    })
  })
}

test "the mark lapses once the building has no heater left" {
  play(() => {
    ingrid = tank_and_melter()
    ingrid.send(give_up(ingrid, "Tank"))
    id = ingrid.send(Server.circuits.add(tape))
    revise(ingrid, row_of(ingrid, "Trace").id, it => it.building = "Pipes")
    expect board_of(ingrid).given_up == ["TANK"]
    match each(0..3) {
      0 => ingrid.send(Server.circuits.remove(id, Seen.of(tape)))
      1 => revise(ingrid, id, it => it.hours_unheated = none)
      else => revise(ingrid, id, it => it = Details { ..tape, building: "Hut", is_vital: true })
    }

    _ = add(ingrid, "Coil", "Tank", 1, 1, hours: 1.0)
    expect board_of(ingrid).given_up.is_empty()
  })
}

test "only an engineer decides, once, about a heated building in the blackout that she saw" {
  play(() => {
    (ingrid, bo) = (tank_and_melter(), technician("Bo"))
    (giving, taking) = (give_up(ingrid, "Tank"), take_back(ingrid, "Tank"))
    expect bo.send(giving) fails e and e.kind is :forbidden
    expect ingrid.send(give_up(ingrid, "Shed")) fails e and e.message.starts_with("No circuit")
    expect ingrid.send(taking) fails e and e.message == "Tank isn't given up."
    ingrid.send(giving)
    expect ingrid.send(giving) fails e and e.message == "Tank has already been given up."
    expect bo.send(taking) fails e and e.kind is :forbidden

    end_blackout(ingrid)
    if each(true, false) { ingrid.send(Server.blackout.declare(0)) }
    expect ingrid.send(giving) fails e and e.message == "That blackout isn't under way."
    expect board_of(ingrid).given_up.is_empty()
  })
}

// ## The plan

test "a given-up building's heater stays on just while something needs it" {
  play(() => {
    (ingrid, bo) = (tank_and_melter(), technician("Bo"))
    restore(bo, ["Trace", "Melter"])
    ingrid.send(give_up(ingrid, "Tank"))
    expect plan_of(board_of(bo)) == ""
    bo.send(measure(bo, "Melter", 8_000))
    expect plan_of(board_of(bo)) == "off Melter, off Trace"
    bo.send(off(bo, "Melter"))
    expect plan_of(board_of(bo)) == "off Trace"
    bo.send(off(bo, "Trace"))
    expect plan_of(board_of(bo)) == ""
    expect bo.send(on(bo, "Trace")) succeeds
  })
}

test "giving up a building ends a break that's for it, or that has paused its heater" {
  play(() => {
    (bo, ingrid) = (trace_is_on(), engineer())
    wait(61m)
    bo.send(off(bo, "Trace"))
    (building, expected) = each(("Galley", "on Trace"), ("Tank", "on Fan"))
    ingrid.send(give_up(ingrid, building))
    expect plan_of(board_of(bo)) == expected and not board_of(bo).steps[0].is_break
  })
}

// ## On the board

test "the engineer gives up the garage, whose clock runs on, and takes it back" {
  play(() => {
    (ingrid, bo) = (quarters_and_garage(), technician("Bo"))
    ingrid.send(Server.blackout.declare(0))
    bo.send(on(bo, "Stove"))
    wait(2h)
    office = ingrid.open_tab("/")
    office.click("Give up Garage")
    office.click("Cancel")
    expect board_of(bo).given_up.is_empty()
    wait(1s)
    office.click("Give up Garage")
    office.click("Give it up")
    office.close()
    wait(70m)
    kill()
    start([])

    (tab, first) =
      (bo.open_tab("/"), ".freeze-order li:first-child :is(strong, .badge, .countdown)")
    expect text_of(tab, first) == "Garage|given up|Freezing for 10 min"
    expect next_step(tab)
      == "Nothing to switch|All that's wanted is on|Only the heaters of given-up buildings are off."
    expect tab.count(css(".at-risk, .left-off, .freeze-order button")) == 0
    expect not tab.screen().contains("Tell the engineer")

    again = ingrid.open_tab("/")
    again.click("Take back Garage")
    expect text_of(again, first) == "Garage|Freezing for 10 min"
      and plan_of(board_of(bo)) == "off Stove, on Blower"
    lines = bo.send(Server.log.report(none))?.lines else []
    expect lines[2..].map(line => line.what) == ["Gave up Garage", "Took back Garage"]

    ingrid.send(give_up(ingrid, "Garage"))
    end_blackout(ingrid)
    ingrid.send(Server.blackout.declare(0))
    expect board_of(bo).given_up.is_empty()
  })
}

test "the guide says why a given-up building's heater goes off" {
  play(() => {
    ingrid = quarters_and_garage()
    ingrid.send(Server.blackout.declare(0))
    restore(ingrid, ["Blower"])
    ingrid.send(give_up(ingrid, "Garage"))
    tab = ingrid.open_tab("/")
    expect next_step(tab)
      == "Switch off next|Blower|Garage has been given up, and nothing else needs this."
    expect text_of(tab, ".breakers td:first-child :is(strong, .badge)") == "Blower|given up|Stove"
  })
}

test "she's shown both refusals" {
  play(() => {
    ingrid = quarters_and_garage()
    ingrid.send(Server.blackout.declare(0))
    mark(ingrid, "Stove")
    ingrid.send(give_up(ingrid, "Garage"))
    tab = ingrid.open_tab("/")
    tab.click("Give up Quarters")
    tab.click("Give it up")
    expect tab.is_visible("Quarters can't be given up, since it has vital heating: Stove.")
    tab.visit("/circuits/{row_of(ingrid, "Blower").id}")
    tab.click("Vital")
    tab.click("Save")
    expect tab.is_visible(
      "Garage has been given up, and that would make its heating vital: Blower."
    )
  })
}
