// The page tells a technician when to close a breaker. That's only safe while the server still
// counts the circuit at its surge, since after that it gives the room to others.
import test_tabs { BrowserTab, css }
import server/scenarios { wait }
import ./main { play }
import ./people { technician }
import ./station { board_of, end_blackout, in_blackout, off, on, row_of, set_limit, trip }

with scenarios, test_tabs

fn says_to_close(tab: BrowserTab) -> Bool { tab.has_text(css("body"), "Close its breaker") }

fn says_to_leave_open(tab: BrowserTab) -> Bool {
  tab.has_text(css("body"), "Leave the breaker of Pump open.")
}

// These two surges come to 10,500 W.
test "a technician whose reply comes after the surge time isn't told to close the breaker" {
  play(() => {
    (ingrid, tab) = (in_blackout(), technician("Bo").open_tab("/"))
    tab.set_network(:lost_reply(1))
    tab.click("Switch on Garage heater")
    tab.set_network(:offline)
    wait(35s)
    ingrid.send(on(ingrid, "Lab heater"))
    tab.set_network(:ok)
    for _ in 0..30 {
      wait(1s)
      expect not says_to_close(tab)
    }

    expect tab.has_text(css("body"), "Leave the breaker of Garage heater open.")
  })
}

// A toast's own timer stops while the pointer is on it, and it appears over the table's buttons.
test "the go-ahead doesn't outlast the surge time under a resting pointer" {
  play(() => {
    tab = in_blackout().open_tab("/")
    tab.click("Switch on Pump")
    tab.hover("Dismiss")
    wait(5s)
    expect says_to_close(tab)
    wait(25s)
    expect not says_to_close(tab)
  })
}

type Meanwhile = nothing | trip | switch_off | lower_limit | end

test "whatever delays a reply, the page only says to close a breaker while its room is held" {
  set_time_limit(5m)
  (outage, meanwhile): (Duration, Meanwhile) = each(
    (0s, :nothing),
    (10s, :nothing),
    (22s, :nothing),
    (28s, :nothing),
    (90s, :nothing),
    (5s, :trip),
    (5s, :switch_off),
    (5s, :lower_limit),
    (5s, :end),
  )

  play(() => {
    (ingrid, tab) = (in_blackout(), technician("Bo").open_tab("/"))
    tab.set_network(each(:lost_reply(1), :late_reply(1m)))
    tab.click(each("Switch on Pump", "Record Pump as on"))
    tab.set_network(:offline)
    wait(outage)
    match meanwhile {
      :nothing => {}
      :trip => ingrid.send(trip(ingrid))
      :switch_off => ingrid.send(off(ingrid, "Pump"))
      :lower_limit => set_limit(ingrid, 2_999)
      :end => end_blackout(ingrid)
    }

    tab.set_network(:ok)
    var was_told_to_close = false
    for _ in 0..35 {
      wait(1s)
      if not says_to_close(tab) { continue }
      was_told_to_close = true
      expect row_of(ingrid, "Pump").status is :starting(_) and board_of(ingrid).load.spare() >= 0
    }

    // The technician is always told one or the other.
    expect was_told_to_close != says_to_leave_open(tab)
    if meanwhile is :nothing and outage <= 10s { expect was_told_to_close }
  })
}

test "a trip withdraws a go-ahead that's showing" {
  play(() => {
    (ingrid, tab) = (in_blackout(), technician("Bo").open_tab("/"))
    tab.click("Switch on Pump")
    expect says_to_close(tab)
    wait(1s)
    ingrid.send(trip(ingrid))
    wait(5s)
    expect not says_to_close(tab) and says_to_leave_open(tab)
  })
}
