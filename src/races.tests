// A technician switches the boiler on, or undoes a switch-off, just as someone else records
// something that rules it out. Either may come first, and the replies, the log and the board have
// to agree on which did.
import calls { Edit, ExportCall }
import tasks
import server/scenarios { TestClient }
import ./blackout
import ./generator { Generator }
import ./log
import ./main { play }
import ./people { technician }
import ./testing/client { board_of, measure, off, on, restore, trip, undo }
import ./testing/stations { in_blackout }

with scenarios

// `refusals` are the messages that were sent, and `logged` is what the race added to the log.
data Outcome { refusals: List<Text>, logged: List<Text>, running: Int, spare: Int }

// The pump and the lab heater run at 5,000 W, so the boiler's surge fits to the watt.
fn race<T: Copy + Owned>(rival_call: fn(TestClient) -> ExportCall<T>, check: fn(Outcome)) {
  race_with(bo => on(bo, "Boiler"), rival_call, check)
}

fn race_with<T: Copy + Owned>(
  bos_call: fn(TestClient) -> ExportCall<()>,
  rival_call: fn(TestClient) -> ExportCall<T>,
  check: fn(Outcome),
) {
  play(() => {
    (ingrid, bo) = (in_blackout(), technician("Bo"))
    restore(ingrid, ["Pump", "Lab heater"])
    (press, rival) = (bos_call(bo), rival_call(ingrid))
    earlier = (bo.send(Server.log.report(none))?.lines else []).size
    simulate(only: [], () => {
      replies =
        tasks.map_index(2, i => if i == 0 { bo.post_call(press) } else { ingrid.post_call(rival) })
      lines = bo.send(Server.log.report(none))?.lines else []
      load = board_of(bo).load
      check(Outcome {
        refusals: replies.filter(it => it.status() != 200).map(it => it.text_at("message")),
        logged: lines[earlier..].map(line => line.what),
        running: load.running,
        spare: load.spare(),
      })
    })
  })
}

const switched = "Switched on Boiler"
const no_room = "Leave Boiler off. Its surge would put the generator 1 W over its limit."
const no_pump = "Leave Boiler off. It needs Pump first."

test "a switch-on against a measurement" {
  measured = "Measured Lab heater at 4,001 W"
  race(
    ingrid => measure(ingrid, "Lab heater", 4_001),
    outcome => if outcome.logged.has(switched) {
      expect outcome
        == Outcome { refusals: [], logged: [switched, measured], running: 8_001, spare: -1 }
    } else {
      expect outcome
        == Outcome { refusals: [no_room], logged: [measured], running: 5_001, spare: 4_999 }
    },
  )
}

test "a switch-on against a lowered limit" {
  change = Edit.of(some(Generator { limit: 10_000 }), some(Generator { limit: 9_999 }))
  lowered = "Set the limit to 9,999 W, with 30 s for a surge"
  race(
    _ => Server.blackout.set_generator(change),
    outcome => if outcome.logged.has(switched) {
      expect outcome
        == Outcome { refusals: [], logged: [switched, lowered], running: 8_000, spare: -1 }
    } else {
      expect outcome
        == Outcome { refusals: [no_room], logged: [lowered], running: 5_000, spare: 4_999 }
    },
  )
}

test "a switch-on against a trip" {
  overtaken = "Someone has switched a circuit since you saw the board. Check it, and try again."
  tripped = "Reported that the generator tripped"
  race(
    ingrid => trip(ingrid),
    outcome => if outcome.logged.has(switched) {
      expect outcome
        == Outcome { refusals: [overtaken], logged: [switched], running: 8_000, spare: 0 }
    } else {
      expect outcome
        == Outcome { refusals: [no_pump], logged: [tripped], running: 0, spare: 10_000 }
    },
  )
}

test "a switch-on against its prerequisite's switch-off" {
  (needed, stopped) = ("Pump is still needed. First switch off Boiler.", "Switched off Pump")
  race(
    ingrid => off(ingrid, "Pump"),
    outcome => if outcome.logged.has(switched) {
      expect outcome == Outcome { refusals: [needed], logged: [switched], running: 8_000, spare: 0 }
    } else {
      expect outcome
        == Outcome { refusals: [no_pump], logged: [stopped], running: 4_000, spare: 6_000 }
    },
  )
}

test "a switch-on against the end of the blackout" {
  (too_late, ended) = ("There's no blackout now, so nothing was recorded.", "Ended the blackout")
  race(
    ingrid => Server.blackout.end(board_of(ingrid).blackout?.id else ""),
    outcome => if outcome.logged.has(switched) {
      expect outcome
        == Outcome { refusals: [], logged: [switched, ended], running: 0, spare: 10_000 }
    } else {
      expect outcome == Outcome { refusals: [too_late], logged: [ended], running: 0, spare: 10_000 }
    },
  )
}

const undone = "Undid the switch-off of Lab heater"

fn slip_and_undo(bo: TestClient) -> ExportCall<()> {
  bo.send(off(bo, "Lab heater"))
  undo(bo, "Lab heater")
}

// Beside the pump, there's room for the lab heater or for the garage heater's surge.
test "an undo against a switch-on that wants its room" {
  started = "Switched on Garage heater"
  too_large = "Leave Garage heater off. Its surge would put the generator 1,000 W over its limit."
  taken = "There's no room for an undo while another circuit is starting. Lab heater is still recorded as off, so open its breaker."
  race_with(
    bo => slip_and_undo(bo),
    ingrid => on(ingrid, "Garage heater"),
    outcome => if outcome.logged.has(undone) {
      expect outcome
        == Outcome { refusals: [too_large], logged: [undone], running: 5_000, spare: 5_000 }
    } else {
      expect outcome
        == Outcome { refusals: [taken], logged: [started], running: 4_500, spare: 3_000 }
    },
  )
}

test "an undo against a trip" {
  overtaken = "Someone has switched a circuit since you saw the board. Check it, and try again."
  too_late = "Only a switch-off can be undone, and not once a trip has been reported."
  tripped = "Reported that the generator tripped"
  race_with(
    bo => slip_and_undo(bo),
    ingrid => trip(ingrid),
    outcome => if outcome.logged.has(undone) {
      expect outcome
        == Outcome { refusals: [overtaken], logged: [undone], running: 5_000, spare: 5_000 }
    } else {
      expect outcome
        == Outcome { refusals: [too_late], logged: [tripped], running: 0, spare: 10_000 }
    },
  )
}

test "an undo against the same undo from another device" {
  twice = "Bo has already switched Lab heater on."
  play(() => {
    (ingrid, bo) = (in_blackout(), technician("Bo"))
    restore(ingrid, ["Lab heater"])
    press = slip_and_undo(bo)
    simulate(only: [], () => {
      replies = tasks.map_index(2, _ => bo.post_call(press))
      expect replies.filter(it => it.status() != 200).map(it => it.text_at("message")) == [twice]
      expect (bo.send(Server.log.report(none))?.lines else []).count(it => it.what == undone) == 1
    })
  })
}
