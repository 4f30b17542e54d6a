// These follow the plan on the board. testing/stations.tests has the figures that they're worked
// out from.
import test_tabs { BrowserTab, css }
import server/scenarios { becomes_true, wait }
import ./account { engineer }
import ./main { play }
import ./people { crew, technician }
import ./sample
import ./blackout
import ./testing/client { add, measure, on, restore, revise, row_of, set_limit }
import ./testing/page { next_step, spare, text_of }
import ./testing/stations { in_blackout }

with scenarios, test_tabs

fn later_steps(tab: BrowserTab) -> Text { text_of(tab, ".steps strong") }

test "a technician follows the guide until no more will fit" {
  play(() => {
    (_, tab) = (in_blackout(), technician("Bo").open_tab("/"))
    expect next_step(tab)
      == "Restore next|Pump|Boiler needs it first. Quarters freezes in 2 h 59 min."
    expect later_steps(tab) == "Boiler|Lab heater|Radio"
    expect tab.is_visible("There's no room for Garage heater.")
    expect text_of(tab, ".action small")
      == "It surges to 3,000 W. Record it first, then close the breaker."
    tab.click("Record Pump as on")
    expect next_step(tab) == "Restore next|Boiler|Quarters freezes in 2 h 59 min."
    expect tab.is_visible("Wait 30 s for Pump to finish starting.")
    expect tab.count(css(".next button")) == 0 and not tab.is_visible("Switch on Boiler")
    expect tab.is_visible("Off, waiting for Pump")
    wait(10s + 500ms)
    expect tab.is_visible("Wait 20 s for Pump to finish starting.")
    wait(23s)
    tab.click("Record Boiler as on")

    // The pump and the boiler's surge come to 6,000 W, which leaves too little for the lab's.
    expect next_step(tab) == "Restore next|Lab heater|Lab freezes in 5 h 59 min."
    expect tab.is_visible("Wait up to 30 s for the last surge to pass.")
    expect tab.count(css(".next button")) == 0
    wait(33s)
    tab.click("Record Lab heater as on")
    wait(1s)
    expect next_step(tab) == "Restore next|Radio|No heating depends on it, but there's room."
    tab.click("Record Radio as on")
    wait(33s)
    expect text_of(tab, ".next strong") == "No more will fit" and spare(tab) == "1,500 W spare"
  })
}

test "as a building nears freezing, the guide takes heat from one that can spare it" {
  play(() => {
    ingrid = in_blackout()
    restore(ingrid, ["Pump", "Boiler", "Lab heater", "Radio"])
    wait(10h + 30m)
    tab = ingrid.open_tab("/")

    // The garage's surge is 4,500 W short. The radio and the lab free that, and the boiler stays
    // on.
    expect next_step(tab)
      == "Switch off next|Radio|This makes room for Garage heater. Garage freezes in 1 h 27 min."
    expect later_steps(tab) == "Switch off Lab heater|Garage heater"
    for press in ["Radio as off", "Lab heater as off", "Garage heater as on"] {
      tab.click("Record {press}")
      wait(1s)
    }

    expect text_of(tab, ".next strong") == "Radio"
      and tab.is_visible("There's no room for Lab heater.")
  })
}

test "in an overload, the guide says what to switch off" {
  play(() => {
    ingrid = in_blackout()
    restore(ingrid, ["Pump", "Boiler", "Lab heater", "Radio"])
    tab = crew("Di").open_tab("/")
    ingrid.send(measure(ingrid, "Boiler", 4_900))
    expect becomes_true(
      3s,
      () => next_step(tab).starts_with("Switch off next|Radio|The generator is over"),
    )
    set_limit(ingrid, 9_000)
    expect becomes_true(3s, () => text_of(tab, ".next strong") == "Lab heater")
    expect text_of(tab, ".action small") == "That frees 4,000 W."
    expect tab.count(css(".next button")) == 0
  })
}

test "the guide says so when it can't save a building" {
  play(() => {
    ingrid = in_blackout(minutes_ago: 200)
    set_limit(ingrid, 4_500)
    restore(ingrid, ["Lab heater", "Radio"])
    tab = ingrid.open_tab("/")
    expect next_step(tab).ends_with("would make room to heat Quarters. Tell the engineer.")

    set_limit(ingrid, 6_000)
    tab.reload()
    expect next_step(tab)
      == "Switch off next|Radio|This makes room for Boiler. Quarters is freezing now."
  })
}

test "the plan goes by a measured load, even one that's above the listed surge" {
  play(() => {
    ingrid = in_blackout()
    ingrid.send(measure(ingrid, "Radio", 2_001))
    tab = ingrid.open_tab("/")
    expect later_steps(tab) == "Boiler|Lab heater"
    expect text_of(tab, ".breakers tbody tr:last-child td:nth-child(n+3):nth-child(-n+4)")
      == "measured 2,001 W|2,001 W"
  })
}

test "the guide says when every circuit is on" {
  play(() => {
    ingrid = in_blackout()
    set_limit(ingrid, 20_000)
    restore(ingrid, ["Pump", "Boiler", "Lab heater", "Garage heater", "Radio"])
    tab = ingrid.open_tab("/")
    expect next_step(tab) == "Nothing to switch|Every circuit is on"
      and tab.count(css(".left-off")) == 0
  })
}

test "before a blackout, the board rehearses the plan, and offers no switches" {
  play(() => {
    ingrid = engineer()
    ingrid.send(Server.sample.load())
    tab = ingrid.open_tab("/")

    // The five heaters and pumps before the galley's run at 16,800 W, so its 11,000 W just fits.
    expect tab.texts(css(".steps strong")) == [
      "Pipe heat trace", "Medical heater", "Fuel pump", "Glycol pump", "Quarters boiler",
      "Galley air handler", "Comms heater", "Lab heater", "HF radio", "Corridor lights",
    ]
    expect tab.is_visible("Galley freezes in 7 h. It goes early, while there's room for the surge.")
    expect tab.is_visible("There's no room for Garage heater and Snow melter.")
    expect tab.texts(css("main button")) == ["Declare a blackout", "Show the outlook"]
  })
}

test "the guide doesn't give a building more time than its other heater leaves it" {
  play(() => {
    ingrid = engineer()
    set_limit(ingrid, 1_000)
    _ = add(ingrid, "Stove", "Hut", 2_000, 2_000, hours: 1.0)
    _ = add(ingrid, "Floor", "Hut", 200, 200, hours: 8.0)
    ingrid.send(Server.blackout.declare(0))
    expect next_step(ingrid.open_tab("/")) == "Restore next|Floor|Hut freezes in 59 min."
  })
}

// The heater will run at 3,500 W, but surges to 6,000 W.
test "when only a surge is over the limit, the guide says to leave that breaker open" {
  play(() => {
    ingrid = in_blackout()
    ingrid.send(on(ingrid, "Garage heater"))
    set_limit(ingrid, 4_000)
    tab = ingrid.open_tab("/")
    expect spare(tab) == "2,000 W over the limit"
    expect next_step(tab)
      == "Leave open|Garage heater|The generator has no room for the surge. If a breaker is still open, leave it so, and record it as off. Otherwise wait up to 30 s."
    wait(33s)
    expect text_of(tab, ".next :is(h2, strong)") == "Restore next|Radio"
  })
}

type Cause = limit | measurement | correction

// The lab heater runs at 4,000 W, and the garage's takes the other 6,000 W while it starts.
test "whatever causes an overload, the guide deals with it for just as long as the gauge shows it" {
  set_time_limit(3m)
  play(() => {
    ingrid = in_blackout()
    restore(ingrid, ["Lab heater"])
    ingrid.send(on(ingrid, "Garage heater"))
    excess = each(0, 1, 2_500, 2_501)
    match each(Cause.all) {
      :limit => set_limit(ingrid, 10_000 - excess)
      :measurement => ingrid.send(measure(ingrid, "Lab heater", 4_000 + excess))
      :correction => revise(ingrid, row_of(ingrid, "Garage heater").id, it => it.surge += excess)
    }

    tab = ingrid.open_tab("/")
    for _ in 0..2 {
      is_over = spare(tab).ends_with("over the limit")
      advice = next_step(tab)
      expect is_over == (advice.starts_with("Leave open") or advice.contains("is overloaded"))
      wait(33s)
    }
  })
}
