import calls { Edit }
import tasks
import server/scenarios { anonymous, kill, start, wait }
import ./account { engineer }
import ./circuits { Listed }
import ./generator { Generator }
import ./main { play }
import ./people { crew, technician }
import ./blackout
import ./board
import ./testing/client {
  add, board_of, end_blackout, measure, off, on, restore, revise, row_of, set_limit, trip,
}
import ./testing/stations { in_blackout }

with scenarios

test "a circuit waits for its prerequisite, which then has to stay on" {
  play(() => {
    (_, bo) = (in_blackout(), technician("Bo"))
    expect bo.send(on(bo, "Boiler")) fails e
      and e.message == "Leave Boiler off. It needs Pump first."
    restore(bo, ["Pump", "Boiler"])
    expect bo.send(off(bo, "Pump")) fails e
      and e.message == "Pump is still needed. First switch off Boiler."
    bo.send(off(bo, "Boiler"))
    bo.send(off(bo, "Pump"))
    expect board_of(bo).load.spare() == 10_000
  })
}

test "a circuit waits until its prerequisite has finished starting" {
  play(() => {
    (ingrid, bo) = (engineer(), technician("Bo"))
    set_limit(ingrid, 10_000)
    pump = add(ingrid, "Pump", "Power house", 1_000, 3_000)
    _ = add(ingrid, "Boiler", "Quarters", 4_000, 5_000, needs: pump, hours: 4.0)
    _ = add(ingrid, "Radio", "Comms hut", 500, 500)
    ingrid.send(Server.blackout.declare(0))
    ingrid.send(on(ingrid, "Pump"))
    wait(29s)
    board = board_of(bo)
    expect board.steps.map(step => board.rows[step.circuit].name) == ["Boiler", "Radio"]
    expect row_of(bo, "Radio").status is :offered and row_of(bo, "Boiler").status is not :offered
    expect bo.send(on(bo, "Boiler")) fails e
      and e.message == "Leave Boiler off. It's waiting for Pump to finish starting."
    wait(1s)
    expect row_of(bo, "Boiler").status is :offered
    bo.send(on(bo, "Boiler"))
  })
}

test "a surge has to fit on top of the running load, to the watt" {
  play(() => {
    ingrid = in_blackout()
    restore(ingrid, ["Lab heater"])
    set_limit(ingrid, 9_999)
    expect row_of(ingrid, "Garage heater").status == :blocked(:no_room(1))
    expect ingrid.send(on(ingrid, "Garage heater")) fails e
      and e.message.ends_with("Its surge would put the generator 1 W over its limit.")
    set_limit(ingrid, 10_000)
    expect row_of(ingrid, "Garage heater").status is :offered
    ingrid.send(on(ingrid, "Garage heater"))
  })
}

test "a surge is counted until it has passed, even through a restart" {
  play(() => {
    ingrid = in_blackout()
    ingrid.send(on(ingrid, "Garage heater"))
    kill()
    start([])
    wait(25s)
    expect board_of(ingrid).load.spare() == 4_000
    expect ingrid.send(on(ingrid, "Lab heater")) fails e and e.message.contains("still starting")
    wait(5s)
    expect board_of(ingrid).load.spare() == 6_500
    ingrid.send(on(ingrid, "Lab heater"))
  })
}

test "a surge is counted for as long as the engineer has said" {
  play(() => {
    ingrid = in_blackout()
    slower = Edit.of(
      some(Generator { limit: 10_000 }),
      some(Generator { limit: 10_000, surge_seconds: 90 }),
    )
    _ = ingrid.send(Server.blackout.set_generator(slower))
    ingrid.send(on(ingrid, "Pump"))
    wait(89s)
    expect board_of(ingrid).load.drawn == 3_000
    wait(1s)
    expect board_of(ingrid).load.drawn == 1_000
  })
}

// These two heaters could run together, but their surges come to more than the limit.
test "of two technicians who act at once, only one gets the last of the headroom" {
  play(() => {
    _ = in_blackout()
    people = [technician("Bo"), technician("Cy")]
    presses = [on(people[0], "Garage heater"), on(people[1], "Lab heater")]
    simulate(only: [], () => {
      replies = tasks.map_index(2, i => people[i].post_call(presses[i]))
      expect replies.count(reply => reply.status() == 200) == 1
      expect board_of(people[0]).load.drawn is 4_500 | 6_000
    })
  })
}

test "the second technician to switch a circuit is told who already has" {
  play(() => {
    (_, bo, cy) = (in_blackout(), technician("Bo"), technician("Cy"))
    late_press = on(cy, "Pump")
    bo.send(on(bo, "Pump"))
    expect cy.send(late_press) fails e and e.message == "Bo has already switched Pump on."
    expect cy.send(off(cy, "Radio")) fails e and e.message == "Radio is already off."
  })
}

test "a press that arrives late can't undo a newer one" {
  play(() => {
    ingrid = in_blackout()
    restore(ingrid, ["Radio"])
    late_press = off(ingrid, "Radio")
    ingrid.send(off(ingrid, "Radio"))
    restore(ingrid, ["Radio"])
    expect ingrid.send(late_press) fails e and e.message.contains("switched since you saw it")
  })
}

test "a press counts only in the blackout that it was made in" {
  play(() => {
    ingrid = in_blackout()
    late_press = on(ingrid, "Radio")
    end_blackout(ingrid)
    expect ingrid.send(late_press) fails e and e.message.starts_with("There's no blackout now")
    ingrid.send(Server.blackout.declare(0))
    expect ingrid.send(late_press) fails e and e.code == "changed_elsewhere"
  })
}

test "a switch is saved once, even if the server crashes or its disk fails" {
  play(() => {
    ingrid = in_blackout()
    (same_call, press) = (ingrid.with_header("idempotency-key", "k1"), on(ingrid, "Radio"))
    _ = simulate(() => same_call.post_call(press))
    same_call.send(press)
    expect board_of(ingrid).load.running == 500
  })
}

test "a circuit that's on can't be removed, or made to need one that's off" {
  play(() => {
    ingrid = in_blackout()
    restore(ingrid, ["Radio"])
    (radio, pump) = (row_of(ingrid, "Radio").id, row_of(ingrid, "Pump").id)
    seen = Seen.of(ingrid.send(Server.circuits.details_of(radio)))
    expect ingrid.send(Server.circuits.remove(radio, seen)) fails e
      and e.message == "It can't be removed while it's on."
    expect revise(ingrid, radio, details => details.needs = pump) fails e
      and e.message.contains("can't need one that's off")
  })
}

test "the crew can watch but not switch, and a stranger can do neither" {
  play(() => {
    (ingrid, di) = (in_blackout(), crew("Di"))
    restore(ingrid, ["Radio"])
    for press in [on(di, "Pump"), off(di, "Radio"), measure(di, "Radio", 400), trip(di)] {
      expect di.send(press) fails e and e.message == "Only a technician can record that."
      expect anonymous().send(press) fails e and e.kind is :signed_out
    }

    expect anonymous().send(Server.board.current()) fails e and e.kind is :signed_out
  })
}

test "a measured load decides what fits, whether it's higher or lower than the estimate" {
  play(() => {
    ingrid = in_blackout()
    restore(ingrid, ["Lab heater"])
    ingrid.send(measure(ingrid, "Lab heater", 4_200))
    expect ingrid.send(on(ingrid, "Garage heater")) fails e and e.message.contains("200 W over")
    ingrid.send(measure(ingrid, "Lab heater", 3_000))
    restore(ingrid, ["Pump", "Garage heater"])
    expect board_of(ingrid).load.spare() == 2_500
  })
}

test "a circuit that was measured above its surge needs that much room to start" {
  play(() => {
    ingrid = in_blackout()
    ingrid.send(measure(ingrid, "Radio", 10_001))
    expect ingrid.send(on(ingrid, "Radio")) fails e and e.message.contains("1 W over")
  })
}

test "a measurement outlasts its blackout, until the engineer changes the estimate" {
  play(() => {
    ingrid = in_blackout()
    ingrid.send(measure(ingrid, "Pump", 1_200))
    end_blackout(ingrid)
    expect ingrid.send(measure(ingrid, "Pump", 1_300)) fails e and e.kind is :invalid
    revise(ingrid, row_of(ingrid, "Pump").id, details => details.surge = 3_100)
    expect row_of(ingrid, "Pump").running == 1_200
    revise(ingrid, row_of(ingrid, "Pump").id, details => details.running = 1_500)
    expect row_of(ingrid, "Pump").running == 1_500
  })
}

test "during a blackout, a corrected estimate doesn't hide a measured load" {
  play(() => {
    ingrid = engineer()
    set_limit(ingrid, 10_000)
    heater = add(ingrid, "Heater", "Lab", 4_000, 4_000)
    _ = add(ingrid, "Melter", "Water plant", 5_000, 5_000)
    ingrid.send(Server.blackout.declare(0))
    restore(ingrid, ["Heater"])
    ingrid.send(measure(ingrid, "Heater", 9_000))
    revise(ingrid, heater, details => details.running = 3_900)
    expect board_of(ingrid).load.running == 9_000 and board_of(ingrid).load.spare() == 1_000
    expect row_of(ingrid, "Melter").status == :blocked(:no_room(4_000))
    expect ingrid.send(on(ingrid, "Melter")) fails e and e.message.contains("4,000 W over")

    end_blackout(ingrid)
    expect ingrid.send(Server.circuits.list())[0]
      is Listed { running: 9_000, is_measured: true, .. }
    revise(ingrid, heater, details => details.running = 3_800)
    expect ingrid.send(Server.circuits.list())[0]
      is Listed { running: 3_800, is_measured: false, .. }
  })
}

test "a measurement that arrives late doesn't replace a newer one" {
  play(() => {
    ingrid = in_blackout()
    late = measure(ingrid, "Pump", 900)
    ingrid.send(measure(ingrid, "Pump", 1_400))
    expect ingrid.send(late) fails e
      and e.message == "Someone has just changed this load to 1,400 W."
  })
}

test "a second report of one trip doesn't mark off what has been restored since" {
  play(() => {
    (ingrid, bo) = (in_blackout(), technician("Bo"))
    restore(bo, ["Pump"])
    second_report = trip(bo)
    ingrid.send(trip(ingrid))
    expect bo.send(second_report) fails e
      and e.message == "Every circuit is already recorded as off."
    restore(ingrid, ["Pump"])
    expect bo.send(second_report) fails e and e.code == "changed_elsewhere"
  })
}
