// While a phone is asleep its page doesn't run and its timers stand still, but the time of day
// moves on.
import test_tabs { BrowserTab, css }
import server/scenarios { move_clock, wait }
import ../share/words
import ./main { play }
import ./people { technician }
import ./testing/client { board_of, on, row_of, trip }
import ./testing/page { text_of }
import ./testing/stations { galley_and_quarters }

with scenarios, test_tabs

// This moves the server's date and the page's, and no timer.
fn sleep_for(time: Duration) { move_clock(time) }

// The seconds that each go-ahead on the page gives.
fn go_aheads(tab: BrowserTab) -> List<Int> {
  said = text_of(tab, "body").split_text("Close its breaker now, within ").list()
  said[1..].map(rest => rest.cut(' ').0.to_int() else never)
}

fn galley(tab: BrowserTab) -> Text { text_of(tab, ".freeze-order li:first-child .countdown") }

test "a phone that slept while the room went to someone else doesn't say to close the breaker" {
  play(() => {
    (_, una, phone) = (galley_and_quarters(), technician("Una"), technician("Bo").open_tab("/"))
    phone.click("Switch on Fan")
    wait(2s)
    expect go_aheads(phone) == [29]
    phone.set_network(each(:ok, :offline))
    sleep_for(40s)
    una.send(on(una, "Stove"))
    wait(2s)
    expect go_aheads(phone).is_empty()
  })
}

test "after a shorter sleep, a go-ahead gives no more seconds than are left" {
  play(() => {
    (_, phone) = (galley_and_quarters(), technician("Bo").open_tab("/"))
    phone.click("Switch on Fan")
    wait(2s)
    sleep_for(20s)
    wait(2s)
    expect go_aheads(phone).all(seconds => seconds <= 6)
  })
}

test "one that hasn't faded yet counts down, and is still withdrawn by a trip during a sleep" {
  play(() => {
    (ingrid, phone) = (galley_and_quarters(), technician("Bo").open_tab("/"))
    phone.click("Switch on Fan")
    sleep_for(5s)
    wait(2s)
    expect go_aheads(phone) == [22]
    wait(2s)
    expect go_aheads(phone) == [20]

    ingrid.send(trip(ingrid))
    sleep_for(40s)
    wait(2s)
    expect go_aheads(phone).is_empty()
    expect phone.has_text(css("body"), "Leave the breaker of Fan open.")
  })
}

test "out of reach of the server, the countdowns include a sleep" {
  play(() => {
    bo = technician("Bo")
    _ = galley_and_quarters(minutes_ago: 177)
    phone = bo.open_tab("/")
    wait(5s)
    expect galley(phone) == "2 min left"
    phone.set_network(:offline)
    sleep_for(4m)
    wait(2s)
    expect galley(phone) == "Freezing for 1 min"
  })
}

// ## Any sleep

// The phone sleeps twice, at different points of the go-ahead and of the page's own ticks.
test "whenever a phone sleeps, its go-ahead gives no time that the server isn't holding" {
  set_time_limit(5m)
  (awake, asleep) = each((0s, 3s), (300ms, 1500ms), (2s, 8s), (5s, 20s), (11s, 17s), (2s, 9h))
  play(() => {
    (ingrid, phone) = (galley_and_quarters(), technician("Bo").open_tab("/"))
    phone.click("Switch on Fan")
    :starting(until) = row_of(ingrid, "Fan").status else never

    // A toast's own timer stops under the pointer.
    match each(0..3) {
      0 => phone.set_network(:offline)
      1 => phone.hover("Dismiss")
      else => phone.click("Log")
    }

    for _ in 0..2 {
      wait(awake)
      sleep_for(asleep)
      wait(2s)
      for _ in 0..5 {
        left = until - board_of(ingrid).now
        expect go_aheads(phone).all(seconds => 0s < 1s * seconds <= left)
        wait(400ms)
      }
    }
  })
}

// What the page has to go by when it wakes.
type News = the_server | nothing | old_screen | old_reply

test "whatever a phone hears after a sleep, its countdowns are the server's" {
  set_time_limit(5m)
  news = each(News.all)

  // After five minutes, Back waits for the server instead of showing the old screen.
  asleep = each(40s, 4m, if news is :old_screen { 270s } else { 9h })
  play(() => {
    (bo, ingrid) = (technician("Bo"), galley_and_quarters(minutes_ago: 177))
    phone = bo.open_tab("/")
    wait(30s)
    match news {
      :the_server => {}
      :nothing => phone.set_network(:offline)
      :old_screen => {
        phone.click("Log")
        phone.set_network(:offline)
      }
      :old_reply => {
        phone.set_network(:late_reply(7s), only: "/_calls/live")
        wait(4s)
      }
    }

    sleep_for(asleep)
    if news is :old_screen { phone.back() }
    wait(2s)
    for _ in 0..12 {
      board = board_of(ingrid)
      left = (board.buildings[0].freezes_at else never) - board.now
      expect galley(phone).contains(words.duration(max(left, -left)))
      expect galley(phone).starts_with("Freezing") == (left <= 0s)
      wait(500ms)
    }
  })
}
