// A building isn't left to freeze behind other steps while its heater is on offer.
import ./breaks { plan_of }
import ./circuit { Details, Hours, Watts }
import ./desk { Desk }

pub fn heater(name: Str, building: Str, running: Watts, surge: Watts, hours: Hours) -> Details {
  Details { name, building, running, surge, hours_unheated: hours }
}

// The limit is 10,000 W, and the circuits that are `on` are recorded at once.
pub fn in_blackout(circuits: [Details], on: [Text], minutes_ago: Int = 0) -> Desk {
  var desk = Desk()
  expect desk.set_limit(10_000)
  for details in circuits { expect desk.save(details) }
  expect desk.declare(minutes_ago)
  for name in on { expect desk.switch(desk.row(name) else never, to_on: true) }

  desk
}

pub fn advice(desk: Desk) -> Text { plan_of(desk.board()).join(", ") }

pub fn check_nothing_freezes(start: Desk) {
  expect start.outlook().freezes.is_empty()
  var desk = copy start
  _ = desk.follow_guide(3h, 30s, board => {
    expect board.buildings.all(it => it.freezes_at.map(moment => moment > board.now) else true)
  })
}

fn with_eight_lights(heaters: [Details]) -> Desk {
  lights =
    List.filled_by(8, i => Details { name: "{i + 1}", building: "Hall", running: 750, surge: 750 })
  in_blackout(heaters + lights, on: lights.map(it => it.name))
}

const seven_off = "off 1, off 2, off 3, off 4, off 5, off 6, off 7"

test "a tank with under three minutes doesn't wait while room is made for the quarters" {
  trace = Details { ..heater("Trace", "Tank", 1_000, 1_000, 1.0), is_vital: each(false, true) }
  var desk = with_eight_lights([trace, heater("Boiler", "Quarters", 4_000, 9_000, 1.2)])
  desk.wait(57m + 10s)
  expect advice(desk).starts_with("on Trace, {seven_off}, off 8, on Boiler")
  check_nothing_freezes(desk)
}

test "but it does if the quarters would then run out" {
  boiler = Details { ..heater("Boiler", "Quarters", 4_000, 9_000, 1.0), is_vital: true }
  var desk = with_eight_lights([heater("Trace", "Tank", 2_000, 2_000, 1.0), boiler])
  desk.wait(56m + 15s)
  expect advice(desk).starts_with("{seven_off}, on Boiler, on Trace")
}

// The clinic's fan takes a break of nine steps.
fn clinic_and(ordinary: [Details]) -> Desk {
  traces = ["A", "B", "C", "D"].map(name => heater(name, "Tank {name}", 1_500, 1_500, 1.5))
  vital = (traces[..] + [heater("Fan", "Clinic", 2_000, 9_000, 3.0)]).map(it => Details {
    ..it,
    is_vital: true,
  })

  in_blackout(vital + ordinary, on: traces.map(it => it.name), minutes_ago: 61)
}

const break_for_fan = "off D, off C, off B, off A, on Fan, on A, on B, on C, on D"

test "an ordinary hut with two minutes doesn't wait for a break for a vital building" {
  desk = clinic_and([heater("Stove", "Hut", 500, 500, 1.05)])
  expect advice(desk) == "on Stove, {break_for_fan}"
  check_nothing_freezes(desk)
}
