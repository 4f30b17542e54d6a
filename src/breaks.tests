// The guide advises a short break in other heat, if that's the only way to start a large surge.
import calls { Edit }
import test_tabs
import server/scenarios { kill, start, wait }
import ./account { engineer }
import ./main { play }
import ./people { crew }
import ./testing/boards { is_any_freezing, plan_of }
import ./testing/client {
  add, board_of, follow_guide, mark, measure, off, on, restore, set_limit, trip, undo,
}
import ./testing/page { next_step, text_of }
import ./testing/stations { trace_is_on }

with scenarios, test_tabs

test "a short break in the tank's heat saves the galley" {
  play(() => {
    bo = trace_is_on()
    wait(59m)
    expect plan_of(board_of(bo)).is_empty()
    wait(2m)
    expect plan_of(board_of(bo)) == "off Trace, on Fan, on Trace"

    made = follow_guide(bo, 4h, step_time: 20s, rest_time: 10m, board => {
      expect not is_any_freezing(board)
    })

    expect made == ["off Trace", "on Fan", "on Trace"] and board_of(bo).load.running == 5_000
  })
}

test "there's no break if the trace wouldn't fit again, or the tank would be under five minutes" {
  play(() => {
    bo = match each(0..3) {
      0 => trace_is_on(fan_running: 8_000)
      1 => trace_is_on(tank_hours: 0.05)
      else => trace_is_on(tank_hours: 0.09)
    }

    wait(61m)
    expect plan_of(board_of(bo)).is_empty()
    expect next_step(bo.open_tab("/")).ends_with("to heat Galley. Tell the engineer.")
  })
}

// Six minutes, less two steps of 30 s.
test "five minutes left at its turn is enough" {
  play(() => {
    bo = trace_is_on(tank_hours: 0.1)
    wait(61m)
    expect plan_of(board_of(bo)) == "off Trace, on Fan, on Trace"
  })
}

test "the guide says that it's a short break, and leads a technician through it" {
  play(() => {
    bo = trace_is_on()
    wait(61m)
    tab = bo.open_tab("/")
    expect next_step(tab)
      == "Switch off next|Trace|This is a short break, to let Fan start. Galley freezes in 1 h 58 min."
    expect text_of(tab, ".steps strong") == "Fan|Trace"
    tab.click("Record Trace as off")
    wait(1s)
    expect next_step(tab)
      == "Restore next|Fan|Galley freezes in 1 h 58 min. This is part of a short break."
    tab.click("Record Fan as on")
    wait(33s)
    expect next_step(tab)
      == "Restore next|Trace|Tank freezes in 44 min. This is part of a short break."
    tab.click("Record Trace as on")
    expect next_step(tab) == "Nothing to switch|Every circuit is on"
  })
}

// The shed is more urgent than the tank, and its stove would fit in the trace's place.
test "a paused heater gets its room back, even after a restart or another technician's switch" {
  play(() => {
    (bo, ingrid) = (trace_is_on(), engineer())
    _ = add(ingrid, "Stove", "Shed", 8_000, 8_000, hours: each(1.0, 1.02))
    _ = add(ingrid, "Radio", "Hut", 100, 100)
    bo.send(on(bo, "Radio"))
    wait(61m)
    bo.send(off(bo, "Trace"))
    if each(true, false) {
      kill()
      start([])
    } else {
      ingrid.send(off(ingrid, "Radio"))
    }

    expect plan_of(board_of(bo)).starts_with("on Fan, on Trace")
    bo.send(on(bo, "Fan"))
    wait(31s)
    expect plan_of(board_of(bo)).starts_with("on Trace")
  })
}

// Each of these two buildings has just the five minutes to spare, if the crew keep to time.
test "a slow crew aren't turned back, until a paused heater's building would run out" {
  play(() => {
    (bo, ingrid) = (trace_is_on(tank_hours: 0.1), engineer())
    _ = add(ingrid, "Tape", "Pipes", 2_000, 2_000, hours: 0.12)
    bo.send(on(bo, "Tape"))
    wait(61m)
    expect plan_of(board_of(bo)) == "off Tape, off Trace, on Fan, on Trace, on Tape"
    bo.send(off(bo, "Tape"))
    wait(5m + 30s)
    expect plan_of(board_of(bo)) == "off Trace, on Fan, on Trace, on Tape"
    wait(20s)
    expect plan_of(board_of(bo)) == "on Tape"
  })
}

// The rules would refuse a change of theirs that touched the saved break.
test "the crew can still change their names once time has ended a break" {
  play(() => {
    (bo, di) = (trace_is_on(), crew("Di"))
    wait(61m)
    bo.send(off(bo, "Trace"))
    wait(50m)
    expect plan_of(board_of(bo)) == "on Fan, on Trace" and not board_of(bo).steps[0].is_break
    expect di.send(Server.account.rename(Edit.of("Di", "Diana"))) succeeds
  })
}

test "a trip, or a load that no longer fits, ends a break" {
  play(() => {
    bo = trace_is_on()
    wait(61m)
    bo.send(off(bo, "Trace"))
    if each(true, false) {
      bo.send(measure(bo, "Fan", 8_000))
      expect plan_of(board_of(bo)) == "on Trace"
    } else {
      bo.send(on(bo, "Fan"))
      bo.send(trip(bo))
      expect plan_of(board_of(bo)) == "on Fan, on Trace"
    }

    expect not board_of(bo).steps.any(step => step.is_break)
  })
}

test "a break is planned afresh if a new vital mark rules out a step, and otherwise goes on" {
  play(() => {
    (bo, ingrid) = (trace_is_on(), engineer())
    _ = add(ingrid, "Tape", "Pipes", 2_000, 2_000, hours: 0.8)
    _ = add(ingrid, "Radio", "Hut", 4_000, 4_000)
    bo.send(on(bo, "Tape"))
    wait(61m)
    bo.send(off(bo, "Tape"))
    (name, expected) = each(
      ("Tape", "off Trace, on Fan, on Trace, on Tape"),
      ("Trace", "on Tape, on Radio"),
      ("Radio", "on Tape, on Radio"),
    )

    mark(ingrid, name)
    expect plan_of(board_of(bo)) == expected
  })
}

test "a break is planned afresh if its switch-off is undone" {
  play(() => {
    bo = trace_is_on()
    wait(61m)
    expect plan_of(board_of(bo)) == "off Trace, on Fan, on Trace"
    bo.send(off(bo, "Trace"))
    wait(10s)
    bo.send(undo(bo, "Trace"))
    expect plan_of(board_of(bo)) == "off Trace, on Fan, on Trace"
  })
}

// The radio goes off for good, and the rest of the break could still be taken beside it.
test "so is one whose undone step wasn't a pause" {
  play(() => {
    (bo, ingrid) = (trace_is_on(), engineer())
    _ = add(ingrid, "Radio", "Hut", 1_500, 1_500)
    bo.send(on(bo, "Radio"))
    wait(61m)
    expect plan_of(board_of(bo)).starts_with("off Radio, off Trace, on Fan, on Trace")
    bo.send(off(bo, "Radio"))
    set_limit(ingrid, 12_000)
    expect plan_of(board_of(bo)) == "on Fan, on Radio" and board_of(bo).steps[0].is_break
    bo.send(undo(bo, "Radio"))
    expect plan_of(board_of(bo)) == "off Radio, on Fan"
  })
}

// Planning afresh would give the trace's room to the stove, since the shed is more urgent.
test "a break goes on if the switch-off that's undone wasn't one of its steps" {
  play(() => {
    (bo, ingrid) = (trace_is_on(), engineer())
    _ = add(ingrid, "Stove", "Shed", 8_000, 8_000, hours: 1.0)
    _ = add(ingrid, "Radio", "Hut", 100, 100)
    bo.send(on(bo, "Radio"))
    wait(61m)
    for name in each(["Radio", "Trace"], ["Trace", "Radio"]) { bo.send(off(bo, name)) }
    bo.send(undo(bo, "Radio"))
    expect plan_of(board_of(bo)).starts_with("on Fan, on Trace")

    bo.send(on(bo, "Fan"))
    wait(31s)
    bo.send(off(bo, "Fan"))
    bo.send(undo(bo, "Fan"))
    expect plan_of(board_of(bo)).starts_with("on Trace") and board_of(bo).steps[0].is_break
  })
}

// The radio goes off for the fan's break. The stove is added later, and takes a break of its own.
test "nor does undoing a step of an earlier break end the one that's under way" {
  play(() => {
    (bo, ingrid) = (trace_is_on(), engineer())
    _ = add(ingrid, "Radio", "Hut", 1_500, 1_500)
    bo.send(on(bo, "Radio"))
    wait(61m)
    for name in ["Radio", "Trace"] { bo.send(off(bo, name)) }
    restore(bo, ["Fan", "Trace"])
    _ = add(ingrid, "Stove", "Shed", 1_000, 6_000, hours: 2.5)
    expect plan_of(board_of(bo)).starts_with("off Trace, on Stove, on Trace")
    bo.send(off(bo, "Trace"))
    bo.send(undo(bo, "Radio"))
    expect plan_of(board_of(bo)) == "on Stove, on Trace"
    expect board_of(bo).steps.all(step => step.is_break)
  })
}
