// The page tells a technician when to close a breaker. That's only safe while the server still
// counts the circuit at its surge, since after that it gives the room to others.
import test_tabs { BrowserTab, css }
import server/scenarios { wait }
import ./main { play }
import ./people { technician }
import ./station { in_blackout, on }

with scenarios, test_tabs

fn says_to_close(tab: BrowserTab) -> Bool { tab.has_text(css("body"), "Close its breaker") }

// These two surges come to 10,500 W.
test "a technician whose reply comes after the surge time isn't told to close the breaker" {
  play(() => {
    (ingrid, tab) = (in_blackout(), technician("Bo").open_tab("/"))
    tab.set_network(:lost_reply(1))
    tab.click("Switch on Garage heater")
    tab.set_network(:offline)
    wait(35s)
    ingrid.send(on(ingrid, "Lab heater"))
    tab.set_network(:ok)
    for _ in 0..30 {
      wait(1s)
      expect not says_to_close(tab)
    }

    expect tab.has_text(css("body"), "Leave the breaker of Garage heater open.")
  })
}
