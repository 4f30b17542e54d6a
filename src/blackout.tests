import test_tabs
import server/scenarios
import ./account { engineer }
import ./main { play }
import ./people { technician }
import ./testing/client { board_of, end_blackout, restore, set_limit }
import ./testing/stations { in_blackout, small_station }

with scenarios

test "a blackout needs a generator, and there's one at a time" {
  play(() => {
    ingrid = engineer()
    expect ingrid.send(Server.blackout.declare(0)) fails e and e.message.contains("limit first")
    set_limit(ingrid, 10_000)
    ingrid.send(Server.blackout.declare(0))
    expect ingrid.send(Server.blackout.declare(0)) fails e and e.message.contains("already been")
  })
}

test "the next blackout starts with everything off, and an old screen can't end it" {
  play(() => {
    ingrid = in_blackout()
    restore(ingrid, ["Pump", "Boiler"])
    late_end = Server.blackout.end(board_of(ingrid).blackout?.id else "")
    end_blackout(ingrid)
    ingrid.send(Server.blackout.declare(0))
    expect board_of(ingrid).load.spare() == 10_000
    expect ingrid.send(late_end) fails e and e.message == "That blackout has already ended."
  })
}

test "only an engineer sets the limit, and declares or ends a blackout" {
  play(() => {
    (ingrid, bo) = (small_station(), technician("Bo"))
    expect set_limit(bo, 50_000) fails e and e.kind is :forbidden
    expect bo.send(Server.blackout.declare(0)) fails e and e.kind is :forbidden
    ingrid.send(Server.blackout.declare(0))
    expect end_blackout(bo) fails e and e.kind is :forbidden
  })
}

test "the engineer sets the generator's limit, and others only read it" with test_tabs {
  play(() => {
    tab = engineer().open_tab("/circuits")
    tab.click("Set the limit")
    tab.type("Limit", "12000")
    tab.click("Save")
    expect tab.is_visible("A circuit counts at its surge for 30 seconds.")
    tab.click("Set the limit")
    tab.type("Surge time", "45")
    tab.click("Save")

    bo = technician("Bo").open_tab("/circuits")
    expect bo.is_visible("The generator carries up to 12,000 W")
    expect bo.is_visible("A circuit counts at its surge for 45 seconds.")
    expect not bo.is_visible("Set the limit")
  })
}
