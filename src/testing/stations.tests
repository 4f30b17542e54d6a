// The stations that scenes share.
import server/scenarios { TestClient, wait }
import ../account { engineer }
import ../blackout
import ../circuit { Hours, Watts }
import ../people { technician }
import ./client { add, on, restore, set_limit }

// The generator carries 10,000 W. Returns the engineer.
//
//   Circuit         Running  Surge  Needs  Can go unheated
//   Radio               500    500
//   Garage heater     3,500  6,000         12 h
//   Lab heater        4,000  4,500          6 h
//   Pump              1,000  3,000
//   Boiler            3,000  5,000  Pump    3 h (Quarters)
pub fn small_station() -> TestClient {
  ingrid = engineer()
  set_limit(ingrid, 10_000)
  _ = add(ingrid, "Radio", "Comms hut", 500, 500)
  _ = add(ingrid, "Garage heater", "Garage", 3_500, 6_000, hours: 12.0)
  _ = add(ingrid, "Lab heater", "Lab", 4_000, 4_500, hours: 6.0)
  pump = add(ingrid, "Pump", "Power house", 1_000, 3_000)
  _ = add(ingrid, "Boiler", "Quarters", 3_000, 5_000, needs: pump, hours: 3.0)
  ingrid
}

// The small station, once a blackout has been declared.
pub fn in_blackout(minutes_ago: Int = 0) -> TestClient {
  ingrid = small_station()
  ingrid.send(Server.blackout.declare(minutes_ago))
  ingrid
}

// The fan's surge and the stove come to 15,000 W. Returns the engineer.
pub fn galley_and_quarters(minutes_ago: Int = 0) -> TestClient {
  ingrid = engineer()
  set_limit(ingrid, 10_000)
  _ = add(ingrid, "Fan", "Galley", 2_000, 9_000, hours: 3.0)
  _ = add(ingrid, "Stove", "Quarters", 6_000, 6_000, hours: 4.0)
  ingrid.send(Server.blackout.declare(minutes_ago))
  ingrid
}

// In that station, the fan's surge has no room while the stove is on. Returns Bo, an hour after he
// switched both on.
pub fn fan_and_stove_are_on() -> TestClient {
  (bo, _) = (technician("Bo"), galley_and_quarters())
  restore(bo, ["Fan", "Stove"])
  wait(1h)
  bo
}

// The tank can never spare an hour, and the fan's surge has no room while its trace is on.
pub fn trace_is_on(tank_hours: Hours = 0.75, fan_running: Watts = 2_000) -> TestClient {
  ingrid = engineer()
  set_limit(ingrid, 10_000)
  _ = add(ingrid, "Trace", "Tank", 3_000, 3_000, hours: tank_hours)
  _ = add(ingrid, "Fan", "Galley", fan_running, 9_000, hours: 3.0)
  bo = technician("Bo")
  ingrid.send(Server.blackout.declare(0))
  bo.send(on(bo, "Trace"))
  bo
}

// The generator can heat one or the other.
pub fn quarters_and_garage() -> TestClient {
  ingrid = engineer()
  set_limit(ingrid, 10_000)
  _ = add(ingrid, "Stove", "Quarters", 6_000, 6_000, hours: 1.0)
  _ = add(ingrid, "Blower", "Garage", 6_000, 6_000, hours: 3.0)
  ingrid
}
