// These read the board as people see it. testing/stations.tests has the figures that they're worked
// out from.
import test_tabs { BrowserTab, css }
import server/scenarios { becomes_true, wait }
import ./account { engineer }
import ./main { play }
import ./people { crew, id_of, technician }
import ./testing/client { board_of, measure, on, restore, row_of }
import ./testing/page { spare, text_of }
import ./testing/stations { galley_and_quarters, in_blackout, small_station }

with scenarios, test_tabs

// By name: Boiler, Garage heater, Lab heater, Pump and Radio.
fn states(tab: BrowserTab) -> List<Text> { tab.texts(css(".breakers .status")) }

test "a new station's board says what's missing" {
  play(() => {
    expect engineer().open_tab("/").is_visible("Set up the station")
    tab = crew("Di").open_tab("/")
    expect tab.is_visible("The station isn't set up yet")
      and not tab.is_visible("Set up the station")
  })
}

test "the engineer declares a blackout and ends it, and everyone's board follows" {
  play(() => {
    (office, bo) = (small_station().open_tab("/"), technician("Bo").open_tab("/"))
    expect bo.is_visible("Main power is on") and not bo.is_visible("Declare a blackout")
    office.click("Declare a blackout")
    office.type("Minutes ago", "-5")
    office.click("Declare it")
    expect office.is_visible("Enter from 0 to 10,080 minutes, which is a week.")
    office.type("Minutes ago", "75")
    office.click("Declare it")
    expect becomes_true(3s, () => bo.is_visible("Blackout for 1 h 15 min"))
    expect spare(bo) == "10,000 W spare" and not bo.is_visible("End the blackout")

    office.click("End the blackout")
    office.click("End it")
    expect becomes_true(3s, () => bo.is_visible("Main power is on"))
  })
}

test "a technician switches circuits, and the board shows what each leaves room for" {
  play(() => {
    (_, tab) = (in_blackout(), technician("Bo").open_tab("/"))
    expect not tab.is_visible("Switch on Boiler")
    expect text_of(tab, "tbody td:nth-child(3)") == "3,000 W|3,500 W|4,000 W|1,000 W|500 W"
    expect text_of(tab, "tbody td:nth-child(4)") == "5,000 W|6,000 W|4,500 W|3,000 W|500 W"
    expect states(tab)[1] == "Off, fits but isn't in the plan"
    tab.click("Switch on Garage heater")
    expect text_of(tab, ".starting > *") == "Garage heater is starting|Bo, 30 s"
    expect tab.is_visible("Garage heater is recorded as on. Close its breaker now, within 29 s.")
    expect spare(tab) == "4,000 W spare"
    expect text_of(tab, ".legend dd") == "3,500 W|2,500 W|10,000 W"
    expect tab.attribute(css(".bar .running"), "style") == "width: 35%;"
    expect tab.attribute(css(".bar .held"), "style") == "width: 25%;"
    expect states(tab) == [
      "Off, needs Pump",
      "Starting, 30 s",
      "Off, waiting for a surge",
      "Off, and can start",
      "Off, and can start",
    ]

    wait(33s)
    expect spare(tab) == "6,500 W spare" and tab.count(css(".starting")) == 0
    tab.click("Switch on Lab heater")
    wait(33s)
    expect states(tab) == ["Off, needs Pump", "On", "On", "Off, 500 W short", "Off, and can start"]
    tab.click("Switch off Garage heater")
    expect spare(tab) == "6,000 W spare"
  })
}

test "the crew see the spare watts change, and have no buttons" {
  play(() => {
    (ingrid, tab) = (in_blackout(), crew("Di").open_tab("/"))
    restore(ingrid, ["Radio", "Pump"])
    expect becomes_true(3s, () => spare(tab) == "8,500 W spare")
    expect tab.count(css("main tbody button")) == 0
      and not tab.is_visible("Report a generator trip")
  })
}

test "a technician whose press is overtaken is told to leave the circuit off" {
  play(() => {
    (_, bo, cy) = (in_blackout(), technician("Bo"), technician("Cy").open_tab("/"))
    cy.set_network(:late_request(1s))
    cy.click("Switch on Lab heater")
    bo.send(on(bo, "Garage heater"))
    refusal = "Leave Lab heater off. Another circuit is still starting, and both surges won't fit."
    expect becomes_true(5s, () => cy.is_visible(refusal))
    expect not cy.has_text(css("body"), "Close its breaker now") and spare(cy) == "4,000 W spare"
  })
}

test "a switch is recorded once, whatever the network does" {
  play(() => {
    ingrid = in_blackout()
    tab = ingrid.open_tab("/")
    tab.set_network(each(:lost_request(1), :lost_reply(1), :repeat(5s)))
    tab.click("Switch on Pump")
    expect becomes_true(10s, () => tab.has_text(css("body"), "Close its breaker now"))
    wait(40s)
    expect board_of(ingrid).load.drawn == 1_000 and not tab.has_text(css("body"), "already")
  })
}

test "the clock goes on while the server can't be reached" {
  play(() => {
    tab = in_blackout(minutes_ago: 10).open_tab("/")
    tab.set_network(:offline)
    wait(125s)
    expect tab.is_visible("Blackout for 12 min")
  })
}

test "a technician types a measured load, and is asked about one that's far off" {
  play(() => {
    restore(in_blackout(), ["Lab heater"])
    tab = technician("Bo").open_tab("/")
    tab.click("Measure Lab heater")
    tab.type("Measured load", each("44", "44000"))
    tab.click("Save")
    expect tab.is_visible("That's far from the 4,000 W that Lab heater counts as now.")
    tab.press("escape")
    tab.type("Measured load", "4400")
    wait(1s)
    tab.click("Save")
    expect spare(tab) == "5,600 W spare" and tab.is_visible("measured 4,400 W")
    tab.click("Circuits")
    expect tab.is_visible("measured 4,400 W")
  })
}

test "the page only asks about a load that's under half or over twice the one that it replaces" {
  (typed, shown, is_asked) = each(
    ("1000", "1,000 W", false),
    ("4000", "4,000 W", false),
    ("999", "999 W", true),
    ("4001", "4,001 W", true),
  )

  play(() => {
    (ingrid, tab) = (galley_and_quarters(), technician("Bo").open_tab("/"))
    tab.click("Measure Fan")
    tab.type("Measured load", typed)
    tab.click("Save")
    expect tab.is_visible("Is {shown} right?") == is_asked
    expect row_of(ingrid, "Fan").is_measured == not is_asked
    if is_asked { tab.click("It's right") }
    expect row_of(ingrid, "Fan").running == typed.to_int()
  })
}

test "a measurement can show an overload, and then nothing is offered" {
  play(() => {
    ingrid = in_blackout()
    restore(ingrid, ["Garage heater", "Lab heater"])
    ingrid.send(measure(ingrid, "Lab heater", 9_000))
    tab = ingrid.open_tab("/")
    expect spare(tab) == "2,500 W over the limit" and tab.count(css(".offer")) == 0
    expect tab.attribute(css(".bar .excess"), "style") == "width: 20%;"
  })
}

test "when the generator trips, everything is off and the buildings cool from where they were" {
  play(() => {
    restore(in_blackout(minutes_ago: 60), ["Radio", "Pump", "Boiler"])
    wait(20m)
    tab = technician("Bo").open_tab("/")
    tab.click("Report a generator trip")
    tab.click("It has tripped")
    expect spare(tab) == "10,000 W spare" and not tab.is_visible("Report a generator trip")
    expect text_of(tab, ".countdown") == "2 h 19 min left|4 h 38 min left|10 h 38 min left"
  })
}

test "someone who is made a technician mid-blackout gets the buttons at once" {
  play(() => {
    (ingrid, tab) = (in_blackout(), crew("Di").open_tab("/"))
    ingrid.send(Server.people.set_role(id_of("Di"), :technician))
    expect becomes_true(
      5s,
      () => tab.is_visible("Switch on Pump") and tab.is_visible("Record Pump as on"),
    )
  })
}
