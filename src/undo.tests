// A technician taps "Switch off" by mistake, and undoes it.
import calls { ExportCall }
import server/scenarios { TestClient, kill, move_clock, start, wait }
import ./account { engineer }
import ./blackout
import ./main { play }
import ./people { crew, id_of, technician }
import ./testing/client {
  add, board_of, end_blackout, logged, measure, off, on, restore, row_of, trip, undo,
}
import ./testing/stations { fan_and_stove_are_on, in_blackout }

with scenarios

// Expects the call to be refused and to change nothing, and returns why.
fn refusal(client: TestClient, call: ExportCall<()>) -> Text {
  breakers = board_of(client).rows.map(row => row.breaker)
  lines = logged(client)
  reply = client.post_call(call)
  expect reply.status() is 400..=499
  expect board_of(client).rows.map(row => row.breaker) == breakers and logged(client) == lines
  reply.text_at("message")
}

const so_open_fan = "Fan is still recorded as off, so open its breaker."

test "an undo within five minutes needs no room for a surge, and a later one is refused" {
  play(() => {
    bo = fan_and_stove_are_on()
    bo.send(off(bo, "Fan"))
    press = undo(bo, "Fan")
    wait(4m + 50s)
    if each(true, false) {
      bo.send(press)
      load = board_of(bo).load
      expect row_of(bo, "Fan").status is :on and load.running == 8_000 and load.drawn == 8_000
    } else {
      wait(20s)
      expect refusal(bo, press) == "The five minutes for an undo have passed. {so_open_fan}"
    }
  })
}

test "only whoever recorded a switch-off can undo it, once, and even after a restart" {
  play(() => {
    (bo, una, di) = (fan_and_stove_are_on(), technician("Una"), crew("Di"))
    bo.send(off(bo, "Fan"))
    press = undo(bo, "Fan")
    for other in [una, engineer()] {
      expect refusal(other, press) == "Only the person who recorded a switch-off can undo it."
    }

    expect refusal(di, press) == "Only a technician can record that."
    kill()
    start([])
    bo.send(press)
    expect refusal(bo, press) == "Bo has already switched Fan on."
    expect logged(bo)[3..] == ["Bo: Switched off Fan", "Bo: Undid the switch-off of Fan"]
  })
}

test "a technician who has been made crew can't undo their own switch-off" {
  play(() => {
    bo = fan_and_stove_are_on()
    bo.send(off(bo, "Fan"))
    engineer().send(Server.people.set_role(id_of("Bo"), :crew))
    expect refusal(bo, undo(bo, "Fan")) == "Only a technician can record that."
  })
}

test "the building is heated from the undo, and a new switch-off can be undone too" {
  play(() => {
    bo = fan_and_stove_are_on()
    bo.send(off(bo, "Fan"))
    first_press = undo(bo, "Fan")
    wait(4m)
    bo.send(first_press)
    expect board_of(bo).buildings.all(it => it.freezes_at is none)
    wait(1m)
    bo.send(off(bo, "Fan"))

    // The calls themselves take a few milliseconds.
    board = board_of(bo)
    left = (board.buildings[0].freezes_at else never) - board.now
    expect board.buildings[0].name == "Galley" and -100ms < left - (2h + 57m) < 100ms
    expect logged(bo)[3..]
      == ["Bo: Switched off Fan", "Bo: Undid the switch-off of Fan", "Bo: Switched off Fan"]

    wait(4m)
    expect refusal(bo, first_press).starts_with("Fan has been switched since you saw it.")
    bo.send(undo(bo, "Fan"))
  })
}

test "once a circuit is switched again, the chance is whoever's switched it off last" {
  play(() => {
    (bo, una) = (fan_and_stove_are_on(), technician("Una"))
    bo.send(off(bo, "Stove"))
    old_press = undo(bo, "Stove")
    una.send(on(una, "Stove"))
    wait(1m)
    una.send(off(una, "Stove"))
    expect refusal(bo, old_press).starts_with("Stove has been switched since you saw it.")
    expect refusal(bo, undo(bo, "Stove")).starts_with("Only the person who recorded")
    una.send(undo(una, "Stove"))
    expect board_of(bo).load.running == 8_000
  })
}

const nothing_to_undo = "Only a switch-off can be undone, and not once a trip has been reported."

test "a trip ends the chance, and can't itself be undone" {
  play(() => {
    bo = fan_and_stove_are_on()
    bo.send(off(bo, "Fan"))
    old_press = undo(bo, "Fan")
    bo.send(trip(bo))
    for press in [old_press, undo(bo, "Fan"), undo(bo, "Stove")] {
      expect refusal(bo, press) == nothing_to_undo
    }
  })
}

test "so does the end of the blackout, even if another is declared at once" {
  play(() => {
    (bo, ingrid) = (fan_and_stove_are_on(), engineer())
    bo.send(off(bo, "Fan"))
    old_press = undo(bo, "Fan")
    end_blackout(ingrid)
    expect refusal(bo, old_press).starts_with("There's no blackout now")
    ingrid.send(Server.blackout.declare(0))
    expect refusal(bo, old_press).starts_with("Fan has been switched since you saw it.")
    expect refusal(bo, undo(bo, "Fan")) == nothing_to_undo
  })
}

test "a clock that's set back doesn't stretch the five minutes" {
  play(() => {
    bo = fan_and_stove_are_on()
    bo.send(off(bo, "Fan"))
    move_clock(-30m)
    wait(10m)
    expect refusal(bo, undo(bo, "Fan")).starts_with("The server's clock has been set back")
  })
}

test "an undo is refused while its room has gone, to the watt, and the chance remains" {
  play(() => {
    (bo, ingrid) = (fan_and_stove_are_on(), engineer())
    bo.send(off(bo, "Fan"))
    _ = add(ingrid, "Kettle", "Galley", 2_001, 2_001)
    restore(ingrid, ["Kettle"])
    expect refusal(bo, undo(bo, "Fan"))
      == "An undo would put the generator 1 W over its limit. {so_open_fan}"
    ingrid.send(measure(ingrid, "Fan", 1_999))
    bo.send(undo(bo, "Fan"))
    expect board_of(bo).load.spare() == 0
  })
}

test "an undo doesn't take the room that's held for another circuit's surge" {
  play(() => {
    (bo, ingrid) = (fan_and_stove_are_on(), engineer())
    bo.send(off(bo, "Fan"))
    _ = add(ingrid, "Drill", "Garage", 1_000, 2_001)
    ingrid.send(on(ingrid, "Drill"))
    expect refusal(bo, undo(bo, "Fan"))
      == "There's no room for an undo while another circuit is starting. {so_open_fan}"
    wait(31s)
    bo.send(undo(bo, "Fan"))
  })
}

// The garage heater surges to 6,000 W and the lab heater to 4,500 W.
test "a circuit that was switched off while it was starting still counts at its surge" {
  play(() => {
    ingrid = in_blackout()
    ingrid.send(on(ingrid, "Garage heater"))
    starting = row_of(ingrid, "Garage heater").status
    wait(5s)
    ingrid.send(off(ingrid, "Garage heater"))
    wait(5s)
    if each(true, false) {
      ingrid.send(undo(ingrid, "Garage heater"))
      expect row_of(ingrid, "Garage heater").status == starting
      expect ingrid.send(on(ingrid, "Lab heater")) fails e and e.message.contains("still starting")
    } else {
      ingrid.send(on(ingrid, "Lab heater"))
      expect refusal(ingrid, undo(ingrid, "Garage heater")).starts_with("There's no room")
      wait(21s)
      ingrid.send(undo(ingrid, "Garage heater"))
    }
  })
}

test "an undo needs its prerequisite to be on and to have finished starting" {
  play(() => {
    ingrid = in_blackout()
    restore(ingrid, ["Pump", "Boiler"])
    for name in ["Boiler", "Pump"] { ingrid.send(off(ingrid, name)) }
    expect refusal(ingrid, undo(ingrid, "Boiler")).starts_with("It needs Pump, which is off.")
    if each(true, false) {
      ingrid.send(undo(ingrid, "Pump"))
    } else {
      ingrid.send(on(ingrid, "Pump"))
      expect refusal(ingrid, undo(ingrid, "Boiler")).contains("Pump, which is still starting.")
      wait(31s)
    }

    ingrid.send(undo(ingrid, "Boiler"))
    expect board_of(ingrid).load.drawn == 4_000
  })
}
