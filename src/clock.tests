// The server's clock may be set back, as when its machine restarts in the dark.
import test_tabs { BrowserTab, css }
import server/scenarios { becomes_true, kill, move_clock, start, wait }
import ./blackout
import ./main { play }
import ./people { crew, technician }
import ./testing/client { end_blackout, off, on, restore }
import ./testing/page { text_of }
import ./testing/stations { in_blackout }

with scenarios, test_tabs

fn warns(tab: BrowserTab) -> Bool {
  tab.has_text(css("main"), "The server's clock is wrong")
    and tab.has_text(css("main"), "may show too much time")
}

// The times in the comments are for a blackout that's declared at 12:00.
test "the board warns while the clock is more than a minute behind the log" {
  play(() => {
    (bo, di, _) = (technician("Bo"), crew("Di"), in_blackout(minutes_ago: 170))
    tab = di.open_tab("/")
    expect not warns(tab)
    move_clock(-5h)  // 07:00
    if each(true, false) {
      kill()
      start([])
    }

    expect becomes_true(10s, () => warns(tab))
    tab.close()
    wait(1m)
    bo.send(on(bo, "Radio"))
    expect warns(di.open_tab("/")) and warns(bo.open_tab("/"))

    move_clock(4h + 57m)  // 11:58
    later = di.open_tab("/")
    expect warns(later)
    wait(90s)
    expect not warns(later)
  })
}

test "a clock that's set back half a minute gives no warning" {
  play(() => {
    (di, _) = (crew("Di"), in_blackout(minutes_ago: 170))
    move_clock(-30s)
    expect not warns(di.open_tab("/"))
  })
}

test "an earlier blackout's log gives no warning" {
  play(() => {
    ingrid = in_blackout()
    end_blackout(ingrid)
    move_clock(-5h)
    expect not warns(ingrid.open_tab("/"))
    ingrid.send(Server.blackout.declare(0))
    expect not warns(ingrid.open_tab("/"))
  })
}

// The server can't tell whether the pump's surge had passed before the clock went back.
test "a prerequisite that the clock has put back to starting can be recorded afresh" {
  play(() => {
    ingrid = in_blackout()
    restore(ingrid, ["Pump"])
    move_clock(-5h)
    expect ingrid.send(on(ingrid, "Boiler")) fails e and e.message.contains("waiting for Pump")
    ingrid.send(off(ingrid, "Pump"))
    restore(ingrid, ["Pump", "Boiler"])
  })
}

test "the heading gives no length while the clock is earlier than the blackout's start" {
  play(() => {
    (di, _) = (crew("Di"), in_blackout(minutes_ago: 2))
    tab = di.open_tab("/")
    move_clock(-4h)
    expect becomes_true(5s, () => warns(tab))
    wait(1s)
    expect text_of(tab, "h1") == "Blackout"
    move_clock(4h)
    wait(3s)
    expect text_of(tab, "h1") == "Blackout for 2 min" and not warns(tab)
  })
}

test "nor does the log, during that blackout or after it" {
  play(() => {
    ingrid = in_blackout(minutes_ago: 2)
    tab = ingrid.open_tab("/log")
    expect text_of(tab, ".stats dd") == "2 min|0 W"
    move_clock(-4h)
    if each(true, false) { end_blackout(ingrid) }
    expect becomes_true(5s, () => text_of(tab, ".stats dd") == "Unknown|0 W")
  })
}
