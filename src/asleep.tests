// While a phone is asleep its page doesn't run and its timers stand still, but the time of day
// moves on.
import test_tabs { BrowserTab, css }
import server/scenarios { TestClient, move_clock, wait }
import ./account { engineer }
import ./blackout
import ./board { text_of }
import ./main { play }
import ./people { technician }
import ./station { add, on, set_limit }

with scenarios, test_tabs

// This moves the server's date and the page's, and no timer.
fn sleep_for(time: Duration) { move_clock(time) }

// The fan's surge and the stove come to 15,000 W. Returns the engineer.
pub fn galley_and_quarters(minutes_ago: Int = 0) -> TestClient {
  ingrid = engineer()
  set_limit(ingrid, 10_000)
  _ = add(ingrid, "Fan", "Galley", 2_000, 9_000, hours: 3.0)
  _ = add(ingrid, "Stove", "Quarters", 6_000, 6_000, hours: 4.0)
  ingrid.send(Server.blackout.declare(minutes_ago))
  ingrid
}

// The seconds that each go-ahead on the page gives.
fn go_aheads(tab: BrowserTab) -> List<Int> {
  said = text_of(tab, "body").split_text("Close its breaker now, within ").list()
  said[1..].map(rest => rest.cut(' ').0.to_int() else never)
}

fn galley(tab: BrowserTab) -> Text { text_of(tab, ".freeze-order li:first-child .countdown") }

test "a phone that slept while the room went to someone else doesn't say to close the breaker" {
  play(() => {
    (_, una, phone) = (galley_and_quarters(), technician("Una"), technician("Bo").open_tab("/"))
    phone.click("Switch on Fan")
    wait(2s)
    expect go_aheads(phone) == [29]
    phone.set_network(each(:ok, :offline))
    sleep_for(40s)
    una.send(on(una, "Stove"))
    wait(2s)
    expect go_aheads(phone).is_empty()
  })
}

test "after a shorter sleep, a go-ahead gives no more seconds than are left" {
  play(() => {
    (_, phone) = (galley_and_quarters(), technician("Bo").open_tab("/"))
    phone.click("Switch on Fan")
    wait(2s)
    sleep_for(20s)
    wait(2s)
    expect go_aheads(phone).all(seconds => seconds <= 6)
  })
}

test "out of reach of the server, the countdowns include a sleep" {
  play(() => {
    bo = technician("Bo")
    _ = galley_and_quarters(minutes_ago: 177)
    phone = bo.open_tab("/")
    wait(5s)
    expect galley(phone) == "2 min left"
    phone.set_network(:offline)
    sleep_for(4m)
    wait(2s)
    expect galley(phone) == "Freezing for 1 min"
  })
}
