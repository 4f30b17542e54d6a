import calls { Seen }
import test_tabs { css }
import server/scenarios { TestClient, wait }
import ./main { play }
import ./people { crew, technician }
import ./blackout
import ./circuits
import ./testing/client { add, end_blackout, measure, off, on, restore, revise, set_limit, trip }
import ./testing/page { text_of }
import ./testing/stations { in_blackout, small_station }

with scenarios

fn lines_of(client: TestClient, id: Text? = none) -> List<Text> {
  lines = client.send(Server.log.report(id))?.lines else []
  lines.map(line => "{line.who}: {line.what} ({line.running} of {line.limit})")
}

test "the log has all that was recorded in a blackout, and nothing that was refused" {
  play(() => {
    (ingrid, bo) = (in_blackout(), technician("Bo"))
    expect bo.send(on(bo, "Boiler")) fails _
    restore(bo, ["Pump", "Radio"])
    bo.send(measure(bo, "Pump", 1_100))
    bo.send(off(bo, "Radio"))
    set_limit(ingrid, 8_000)
    lamp = add(ingrid, "Lamp", "Lab", 60, 60)
    revise(ingrid, lamp, details => details.name = "Torch")
    ingrid.send(
      Server.circuits.remove(lamp, Seen.of(ingrid.send(Server.circuits.details_of(lamp))))
    )
    bo.send(trip(bo))
    end_blackout(ingrid)
    set_limit(ingrid, 7_000)

    expect lines_of(bo) == [
      "Station engineer: Declared the blackout (0 of 10000)",
      "Bo: Switched on Pump (1000 of 10000)",
      "Bo: Switched on Radio (1500 of 10000)",
      "Bo: Measured Pump at 1,100 W (1600 of 10000)",
      "Bo: Switched off Radio (1100 of 10000)",
      "Station engineer: Set the limit to 8,000 W, with 30 s for a surge (1100 of 8000)",
      "Station engineer: Added Lamp to the list (1100 of 8000)",
      "Station engineer: Corrected Torch (1100 of 8000)",
      "Station engineer: Removed Torch from the list (1100 of 8000)",
      "Bo: Reported that the generator tripped (0 of 8000)",
      "Station engineer: Ended the blackout (0 of 8000)",
    ]
  })
}

test "each blackout has a log of its own" {
  play(() => {
    ingrid = in_blackout()
    restore(ingrid, ["Pump"])
    end_blackout(ingrid)
    ingrid.send(Server.blackout.declare(0))
    [current, first] = ingrid.send(Server.log.periods()) else never
    expect current.ended is none and first.ended is not none
    expect lines_of(ingrid).size == 1 and lines_of(ingrid, id: first.id).size == 3
    expect lines_of(ingrid, id: "made up") fails e and e.kind is :not_found
  })
}

test "the crew read the log, its totals and its chart" with test_tabs {
  play(() => {
    ingrid = in_blackout(minutes_ago: 10)
    wait(15m + 1s)
    ingrid.send(on(ingrid, "Lab heater"))
    wait(25m + 2s)
    ingrid.send(measure(ingrid, "Lab heater", 12_500))
    wait(25m + 1s)
    ingrid.send(off(ingrid, "Lab heater"))
    wait(25m)
    end_blackout(ingrid)

    tab = crew("Di").open_tab("/log")
    expect text_of(tab, ".stats dd") == "1 h 40 min|12,500 W"
    expect text_of(tab, "tbody td:last-child") == "0 W|0 W|overload 12,500 W|4,000 W|0 W"
    expect tab.texts(css("tbody td:first-child"))[1] == "Switched off Lab heater"
    expect tab.attribute(css("path.load"), "d")
      == "M0,200 H250 V136 H500 V0 H750 V200 H1000 V200 H1000"
    expect tab.attribute(css("path.limit"), "d")?.starts_with("M0,40 H250 V40") == true
  })
}

test "the log opens at the latest blackout, and an earlier one can be chosen" with test_tabs {
  play(() => {
    ingrid = small_station()
    expect ingrid.open_tab("/log").is_visible("There hasn't been a blackout yet.")
    ingrid.send(Server.blackout.declare(90))
    end_blackout(ingrid)
    ingrid.send(Server.blackout.declare(5))

    tab = ingrid.open_tab("/log")
    expect text_of(tab, ".stats div:first-child > *") == "So far|5 min"
    tab.type("Blackout", ingrid.send(Server.log.periods())[1].id)
    expect text_of(tab, ".stats div:first-child > *") == "Lasted|1 h 30 min"
  })
}
