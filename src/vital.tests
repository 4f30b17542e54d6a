import test_tabs { css }
import server/scenarios { TestClient, wait }
import ./account { engineer }
import ./blackout
import ./circuit { Watts }
import ./main { play }
import ./people { crew, technician }
import ./sample
import ./testing/boards { plan_of }
import ./testing/client { add, board_of, mark, off, on, restore, set_limit }
import ./testing/desk { Desk }
import ./testing/page { next_step, text_of }
import ./testing/stations { trace_is_on }

with scenarios, test_tabs

fn quarters_and_tank() -> TestClient {
  ingrid = engineer()
  set_limit(ingrid, 10_000)
  pump = add(ingrid, "Pump", "Power house", 1_000, 1_000)
  _ = add(ingrid, "Boiler", "Quarters", 3_000, 3_000, needs: pump, hours: 4.0)
  _ = add(ingrid, "Stove", "quarters", 2_000, 2_000, hours: 6.0)
  _ = add(ingrid, "Lights", "Quarters", 500, 500)
  _ = add(ingrid, "Trace", "Tank", 3_000, 3_000, hours: 0.5)
  ingrid.send(Server.blackout.declare(0))
  ingrid
}

test "the engineer marks a circuit on its form, and the list and the board show all that count" {
  play(() => {
    tab = quarters_and_tank().open_tab("/circuits")
    tab.click("Boiler")
    tab.click("Vital")
    tab.click("Save")
    expect text_of(tab, "tbody td:first-child")
      == "Boiler vital|Lights|Pump counts as vital|Stove counts as vital|Trace"
    expect text_of(crew("Di").open_tab("/"), ".breakers td:first-child :is(strong, .badge)")
      == "Boiler|vital|Lights|Pump|vital|Stove|vital|Trace"

    tab.click("Pump")
    expect not tab.is_checked("Vital")
    tab.click("Cancel")
    tab.click("Boiler")
    tab.click("Vital")
    tab.click("Save")
    expect tab.count(css("tbody .badge")) == 0
  })
}

test "nothing in the sample is vital, and only an engineer can change that" {
  play(() => {
    (ingrid, bo) = (engineer(), technician("Bo"))
    ingrid.send(Server.sample.load())
    expect mark(bo, "HF radio") fails e and e.kind is :forbidden
    expect not board_of(bo).rows.any(row => row.is_vital)

    mark(ingrid, "Quarters boiler")
    expect board_of(bo).rows.filter(row => row.is_vital).map(row => row.name)
      == ["Fuel pump", "Glycol pump", "Quarters boiler"]
  })
}

// ## The plan

fn radio_and_fan(fan_watts: Watts) -> TestClient {
  ingrid = engineer()
  set_limit(ingrid, 10_000)
  _ = add(ingrid, "Radio", "Hut", 2_000, 2_000)
  _ = add(ingrid, "Fan", "Lab", fan_watts, fan_watts, hours: 3.0)
  mark(ingrid, "Radio")
  ingrid.send(Server.blackout.declare(0))
  ingrid
}

test "a vital radio gets its room and keeps it, though the lab then freezes" {
  play(() => {
    (ingrid, bo) = (radio_and_fan(9_000), technician("Bo"))
    expect plan_of(board_of(bo)) == "on Radio"
    bo.send(on(bo, "Fan"))
    expect plan_of(board_of(bo)) == "off Fan, on Radio"
    tab = bo.open_tab("/")
    expect next_step(tab) == "Switch off next|Fan|This makes room for Radio. Radio is vital."
    tab.close()
    bo.send(off(bo, "Fan"))
    bo.send(on(bo, "Radio"))

    wait(170m)
    expect plan_of(board_of(bo)) == ""
    expect next_step(bo.open_tab("/")).ends_with("to heat Lab. Tell the engineer.")
    mark(ingrid, "Radio", is_vital: false)
    expect plan_of(board_of(bo)) == "off Radio, on Fan"
  })
}

test "if there's room for both, the lab's heat still starts first" {
  play(() => {
    expect plan_of(board_of(radio_and_fan(8_000))) == "on Fan, on Radio"
  })
}

test "in an overload the vital circuits go last, and the board names one that has no room" {
  play(() => {
    ingrid = quarters_and_tank()
    mark(ingrid, "Boiler")
    restore(ingrid, ["Trace", "Pump", "Boiler", "Stove", "Lights"])
    wait(1h)
    set_limit(ingrid, 6_000)
    expect plan_of(board_of(ingrid)) == "off Lights, off Trace"
    set_limit(ingrid, 4_000)
    expect plan_of(board_of(ingrid)) == "off Lights, off Trace, off Stove"
    tab = crew("Di").open_tab("/")
    expect tab.count(css(".vital-warning")) == 0

    for name in ["Lights", "Trace", "Stove"] { ingrid.send(off(ingrid, name)) }
    tab.reload()
    expect plan_of(board_of(ingrid)) == ""
    expect text_of(tab, ".vital-warning")
      == "Stove is vital, but there's no room for it. Tell the engineer."
  })
}

test "the board names them while it has other steps, and before a blackout too" {
  play(() => {
    ingrid = engineer()
    set_limit(ingrid, 9_000)
    ingrid.send(Server.sample.load())
    mark(ingrid, "Quarters boiler")
    if each(true, false) { ingrid.send(Server.blackout.declare(0)) }
    tab = ingrid.open_tab("/")
    expect text_of(tab, ".steps li:has(.badge) strong") == "Fuel pump"
    expect text_of(tab, ".vital-warning")
      == "Glycol pump and Quarters boiler are vital, but there's no room for them. Tell the engineer."
  })
}

test "a vital heater is only paused for another vital one" {
  play(() => {
    (bo, ingrid, is_fan_vital) = (trace_is_on(), engineer(), each(true, false))
    mark(ingrid, "Trace")
    mark(ingrid, "Fan", is_vital: is_fan_vital)
    wait(59m)
    expect plan_of(board_of(bo)) == ""
    wait(2m)
    expect plan_of(board_of(bo)) == if is_fan_vital { "off Trace, on Fan, on Trace" } else { "" }
  })
}

test "an ordinary heater goes off at once for a vital surge, and then comes back" {
  play(() => {
    bo = trace_is_on()
    mark(engineer(), "Fan")
    wait(1m)
    expect plan_of(board_of(bo)) == "off Trace, on Fan, on Trace"
    bo.send(off(bo, "Trace"))
    expect plan_of(board_of(bo)) == "on Fan, on Trace"
    restore(bo, ["Fan"])
    expect plan_of(board_of(bo)) == "on Trace"
    restore(bo, ["Trace"])
    expect plan_of(board_of(bo)) == ""
  })
}

test "for two days on too small a generator, the sample's vital circuits never go off" {
  set_time_limit(2m)
  var desk = Desk()
  marked = ["Quarters boiler", "Medical heater", "HF radio"]
  expect desk.set_limit(20_000) and desk.load_sample()
  for name in marked { expect desk.mark(name) }
  expect desk.declare(0)

  made = desk.follow_guide(48h, 2m, shown => {
    for it in shown.buildings.filter(it => it.name is "Living quarters" | "Medical bay") {
      expect it.freezes_at.map(moment => moment > shown.now) else true
    }
  })

  for name in marked[..] + ["Fuel pump", "Glycol pump"] {
    expect made.filter(it => it.ends_with(name)) == ["on {name}"]
  }
}
