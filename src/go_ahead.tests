// The page tells a technician when to close a breaker. That's only safe while the server still
// counts the circuit at its surge, since after that it gives the room to others.
import calls { Edit }
import test_tabs { BrowserTab }
import server/scenarios { TestClient, wait }
import ./account
import ./blackout
import ./main { play }
import ./people { technician }
import ./testing/client {
  board_of, end_blackout, logged, measure, off, on, restore, revise, row_of, set_limit, trip,
}
import ./testing/page { says, spare }
import ./testing/stations { galley_and_quarters, in_blackout }

with scenarios, test_tabs

fn says_to_close(tab: BrowserTab) -> Bool { says(tab, "Close its breaker") }

fn says_to_leave_open(tab: BrowserTab) -> Bool { says(tab, "Leave the breaker of Pump open.") }

// These two surges come to 10,500 W.
test "a technician whose reply comes after the surge time isn't told to close the breaker" {
  play(() => {
    (ingrid, tab) = (in_blackout(), technician("Bo").open_tab("/"))
    tab.set_network(:lost_reply(1))
    tab.click("Switch on Garage heater")
    tab.set_network(:offline)
    wait(35s)
    ingrid.send(on(ingrid, "Lab heater"))
    tab.set_network(:ok)
    for _ in 0..30 {
      wait(1s)
      expect not says_to_close(tab)
    }

    expect says(tab, "Leave the breaker of Garage heater open.")
  })
}

// A toast's own timer stops while the pointer is on it, and it appears over the table's buttons.
test "the go-ahead doesn't outlast the surge time under a resting pointer" {
  play(() => {
    tab = in_blackout().open_tab("/")
    tab.click("Switch on Pump")
    tab.hover("Dismiss")
    wait(5s)
    expect says_to_close(tab)
    wait(25s)
    expect not says_to_close(tab)
  })
}

type Meanwhile = nothing | trip | switch_off | lower_limit | end

fn interrupt(ingrid: TestClient, meanwhile: Meanwhile) {
  match meanwhile {
    :nothing => {}
    :trip => ingrid.send(trip(ingrid))
    :switch_off => ingrid.send(off(ingrid, "Pump"))
    :lower_limit => set_limit(ingrid, 2_999)
    :end => end_blackout(ingrid)
  }
}

test "whatever delays a reply, the page only says to close a breaker while its room is held" {
  set_time_limit(5m)
  (outage, meanwhile): (Duration, Meanwhile) = each(
    (0s, :nothing),
    (10s, :nothing),
    (22s, :nothing),
    (28s, :nothing),
    (90s, :nothing),
    (5s, :trip),
    (5s, :switch_off),
    (5s, :lower_limit),
    (5s, :end),
  )

  play(() => {
    (ingrid, tab) = (in_blackout(), technician("Bo").open_tab("/"))
    tab.set_network(each(:lost_reply(1), :late_reply(1m)))
    tab.click(each("Switch on Pump", "Record Pump as on"))
    tab.set_network(:offline)
    wait(outage)
    interrupt(ingrid, meanwhile)
    tab.set_network(:ok)
    var was_told_to_close = false
    for _ in 0..35 {
      wait(1s)
      if not says_to_close(tab) { continue }
      was_told_to_close = true
      expect row_of(ingrid, "Pump").status is :starting(_) and board_of(ingrid).load.spare() >= 0
    }

    // The technician is always told one or the other.
    expect was_told_to_close != says_to_leave_open(tab)
    if meanwhile is :nothing and outage <= 10s { expect was_told_to_close }
  })
}

test "a go-ahead that's showing is withdrawn, unless its surge still fits" {
  play(() => {
    (ingrid, tab) = (in_blackout(), technician("Bo").open_tab("/"))
    tab.click("Switch on Pump")
    expect says_to_close(tab)
    wait(1s)
    meanwhile = each(Meanwhile.all)
    set_limit(ingrid, 3_000)
    interrupt(ingrid, meanwhile)
    wait(5s)
    expect says_to_close(tab) == (meanwhile is :nothing)
    expect says_to_leave_open(tab) == (meanwhile is not :nothing)
  })
}

// The radio runs at 500 W, and the pump surges to 3,000 W.
table Record        | takes_room: Bool {
  trip              | true
  pump_off          | true
  end               | true
  limit_under_surge | true
  measurement       | true
  correction        | true
  limit_at_surge    | false
  radio_off         | false
  another_on        | false
}

fn make(ingrid: TestClient, record: Record) {
  match record {
    :trip => ingrid.send(trip(ingrid))
    :pump_off => ingrid.send(off(ingrid, "Pump"))
    :end => end_blackout(ingrid)
    :limit_under_surge => set_limit(ingrid, 3_499)
    :measurement => ingrid.send(measure(ingrid, "Radio", 7_001))
    :correction => revise(ingrid, row_of(ingrid, "Pump").id, it => it.surge = 9_501)
    :limit_at_surge => set_limit(ingrid, 3_500)
    :radio_off => ingrid.send(off(ingrid, "Radio"))
    :another_on => ingrid.send(on(ingrid, "Lab heater"))
  }
}

fn shows_room_for_pump(tab: BrowserTab) -> Bool {
  tab.is_visible("Pump is starting") and spare(tab).ends_with("spare")
}

// After 15 s the toast has faded, but a technician may still be on the way to the breaker.
test "whatever is recorded, the go-ahead lasts only while the board shows its room" {
  set_time_limit(5m)
  (record, delay) = (each(Record.all), each(1s, 15s))
  play(() => {
    ingrid = in_blackout()
    restore(ingrid, ["Radio"])
    tab = technician("Bo").open_tab("/")
    tab.click("Switch on Pump")
    wait(delay)
    make(ingrid, record)
    for _ in 0..20 {
      wait(100ms)
      expect shows_room_for_pump(tab) == not says_to_leave_open(tab)
      expect says_to_close(tab) == (delay == 1s and shows_room_for_pump(tab))
    }

    expect says_to_leave_open(tab) == record.takes_room
    if not record.takes_room { return }

    // It doesn't return with the room.
    set_limit(ingrid, 20_000)
    if record is :end { ingrid.send(Server.blackout.declare(0)) }
    if row_of(ingrid, "Pump").status is :offered { ingrid.send(on(ingrid, "Pump")) }
    wait(2s)
    expect shows_room_for_pump(tab) and not says_to_close(tab) and says_to_leave_open(tab)
  })
}

test "a go-ahead is withdrawn on any screen, even by someone who has the same name" {
  play(() => {
    (ingrid, tab) = (in_blackout(), technician("Bo").open_tab("/"))
    _ = ingrid.send(Server.account.rename(Edit.of("Station engineer", "Bo")))
    tab.click("Switch on Pump")
    tab.click(each("Board", "Log"))
    wait(1s)
    expect says_to_close(tab)
    ingrid.send(off(ingrid, "Pump"))
    wait(3s)
    expect not says_to_close(tab) and says_to_leave_open(tab)
  })
}

type OwnAct = ok | dismiss | switch_off | switch_off_elsewhere | trip

test "a technician who has dismissed the go-ahead, or recorded the circuit as off, isn't warned" {
  play(() => {
    (ingrid, bo) = (in_blackout(), technician("Bo"))
    tab = bo.open_tab("/")
    tab.click("Switch on Pump")
    wait(1s)
    match each(OwnAct.all) {
      :ok => tab.click("OK")
      :dismiss => tab.click("Dismiss")
      :switch_off => tab.click("Switch off Pump")
      :switch_off_elsewhere => bo.send(off(bo, "Pump"))
      :trip => bo.send(trip(bo))
    }

    wait(2s)
    expect not says_to_close(tab)
    end_blackout(ingrid)
    wait(3s)
    expect not says_to_leave_open(tab)
  })
}

// ## Earlier warnings

fn warns_of(tab: BrowserTab, name: Str) -> Bool { says(tab, "Leave the breaker of {name} open.") }

fn says_to_close_for(tab: BrowserTab, name: Str) -> Bool {
  says(tab, "{name} is recorded as on. Close its breaker now")
}

test "a new go-ahead removes the warning about its own circuit, and no other" {
  play(() => {
    (_, una, tab) = (galley_and_quarters(), technician("Una"), technician("Bo").open_tab("/"))
    tab.click("Switch on Fan")
    wait(2s)
    una.send(trip(una))
    wait(1m)
    expect warns_of(tab, "Fan") and not says_to_close(tab)
    name = each("Fan", "Stove")
    tab.click("Switch on {name}")
    wait(1s)
    expect says_to_close(tab) and warns_of(tab, "Fan") == (name == "Stove")
  })
}

test "withdrawing one go-ahead leaves another circuit's alone" {
  play(() => {
    (ingrid, tab) = (galley_and_quarters(), technician("Bo").open_tab("/"))
    set_limit(ingrid, 15_000)
    tab.click("Switch on Fan")
    wait(1s)
    tab.click("Switch on Stove")
    expect says_to_close_for(tab, "Fan") and says_to_close_for(tab, "Stove")
    wait(1s)
    ingrid.send(off(ingrid, "Fan"))
    wait(2s)
    expect warns_of(tab, "Fan") and not says_to_close_for(tab, "Fan")
    expect says_to_close_for(tab, "Stove") and not warns_of(tab, "Stove")
  })
}

test "a warning stays on every screen until it's dismissed, which isn't logged" {
  play(() => {
    (ingrid, tab) = (galley_and_quarters(), technician("Bo").open_tab("/"))
    tab.click("Switch on Fan")
    wait(2s)
    ingrid.send(trip(ingrid))
    wait(10m)
    tab.click("Log")
    expect warns_of(tab, "Fan")
    lines = logged(ingrid)
    tab.click("Got it")
    wait(1s)
    expect not warns_of(tab, "Fan") and logged(ingrid) == lines
  })
}

// How a press ends: its go-ahead runs its course, is withdrawn, or is never given.
type Outcome = kept | withdrawn | refused

fn press(tab: BrowserTab, ingrid: TestClient, name: Str, outcome: Outcome) {
  if outcome is :refused { tab.set_network(:lost_reply(1)) }
  tab.click("Switch on {name}")
  if outcome is :refused {
    ingrid.send(off(ingrid, name))
    wait(4s)
    return
  }

  wait(1s)
  expect says_to_close_for(tab, name) and not warns_of(tab, name)
  if outcome is :kept { wait(31s) }
  ingrid.send(off(ingrid, name))
  wait(2s)
}

test "in any run of presses, the page warns of just the circuits whose last go-ahead failed" (
  presses: List<(Bool, Outcome)>,
) {
  set_time_limit(5m)
  play(() => {
    (ingrid, tab) = (galley_and_quarters(), technician("Bo").open_tab("/"))
    var last: Map<Text, Outcome> = Map.of(["Fan", "Stove"], name => (Text(name), Outcome.kept))
    for (is_fan, outcome) in presses[..min(presses.size, 5)] {
      name = if is_fan { "Fan" } else { "Stove" }
      press(tab, ingrid, name, outcome)
      last[name] = outcome
      for circuit, ending in last { expect warns_of(tab, circuit) == (ending is not :kept) }
      expect not says_to_close(tab)
    }
  })
}
