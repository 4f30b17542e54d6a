import test_tabs { BrowserTab, css }
import server/scenarios { kill, start, wait }
import ./circuit { Details, Hours, Switch }
import ./main { play }
import ./people { crew }
import ./blackout
import ./testing/client { add, end_blackout, off, on, restore }
import ./testing/page { text_of }
import ./testing/stations { in_blackout, small_station }

const began = Moment.epoch()

fn saved_heater(name: Str, building: Str, hours: Hours, is_on: Bool = false) -> Circuit {
  details = Details { name, building, running: 1, surge: 1, hours_unheated: hours }
  switch = Switch { id: "1", position: :on(began), at: began + 1h, by: "bo", chill: 1h }
  Circuit { details, last_switch: if is_on { switch } else { none } }
}

test "heat wins back the cold minute for minute, and no further than warm" {
  stove = saved_heater("Stove", "Hut", 3.0, is_on: true)
  expect time_left(stove, began, began + 80m) == 140m
  expect time_left(stove, began, began + 9_000h) == 3h
}

test "a clock that's set back doesn't warm a building" {
  expect time_left(saved_heater("Stove", "Hut", 3.0), began, began - 5h) == 3h
  expect time_left(saved_heater("Stove", "Hut", 3.0, is_on: true), began, began - 5h) == 2h
}

test "a building with several heaters goes by the first that will run out" {
  circuits = [
    saved_heater("Floor", "Hut", 8.0),
    saved_heater("Stove", "HUT ", 2.0, is_on: true),
    saved_heater("Pipes", "hut", 5.0),
  ]
  expect buildings(circuits, began, began + 1h)
    == [Building { name: "hut", freezes_at: began + 5h, warmth: 80, circuit: "Pipes" }]
}

// ## On the board

fn countdowns(tab: BrowserTab) -> Text { text_of(tab, ".freeze-order :is(strong, .countdown)") }

test "everyone sees which buildings freeze first" with scenarios, test_tabs {
  play(() => {
    ingrid = in_blackout(minutes_ago: 89)
    wait(30s)
    tab = crew("Di").open_tab("/")
    expect countdowns(tab) == "Quarters|1 h 30 min left|Lab|4 h 30 min left|Garage|10 h 30 min left"
    expect text_of(tab, ".at-risk strong") == "Quarters"
    expect tab.has_text(css(".at-risk"), "Boiler is off") and tab.has_text(css(".at-risk"), "10:31")
    expect tab.attribute(css(".at-risk .warmth span"), "style") == "width: 50%;"

    restore(ingrid, ["Pump", "Boiler"])
    expect countdowns(tab) == "Lab|4 h 29 min left|Garage|10 h 29 min left|Quarters|Heated"
    expect text_of(tab, ".heated small") == "Warming up again"
    tab.close()
    wait(2h)
    expect text_of(ingrid.open_tab("/"), ".heated small") == "Fully warm"
  })
}

test "a heater's clock goes on from where its heat left it, even through a restart"
    with scenarios, test_tabs {
  play(() => {
    ingrid = in_blackout(minutes_ago: 240)
    ingrid.send(on(ingrid, "Lab heater"))
    wait(1h)
    ingrid.send(off(ingrid, "Lab heater"))
    kill()
    start([])
    wait(10m + 30s)
    expect countdowns(ingrid.open_tab("/"))
      == "Quarters|Freezing for 2 h 10 min|Lab|2 h 49 min left|Garage|6 h 49 min left"
  })
}

test "before a blackout, each building has all of its time" with scenarios, test_tabs {
  play(() => {
    ingrid = small_station()
    _ = add(ingrid, "Trace", "Water plant", 10, 10, hours: 0.75)
    tab = ingrid.open_tab("/")
    wait(95s)
    expect text_of(tab, ".countdown") == "45 min|3 h|6 h|12 h"
    expect tab.attribute(css("li:nth-child(3) .warmth span"), "style") == "width: 50%;"
    expect tab.is_visible("Heated by Boiler") and tab.count(css(".at-risk")) == 0
  })
}

// The quarters had 10 minutes left, and win back 5 while main power is on.
test "if main power fails again, the buildings are as cold as it left them"
    with scenarios, test_tabs {
  play(() => {
    ingrid = in_blackout(minutes_ago: 170)
    end_blackout(ingrid)
    wait(5m + 30s)
    ingrid.send(Server.blackout.declare(0))
    expect countdowns(ingrid.open_tab("/"))
      == "Quarters|15 min left|Lab|3 h 15 min left|Garage|9 h 15 min left"
  })
}

test "between blackouts the buildings are warming up, unless the engineer says that they're warm"
    with scenarios, test_tabs {
  play(() => {
    ingrid = in_blackout(minutes_ago: 240)
    end_blackout(ingrid)
    wait(30s)
    (office, di) = (ingrid.open_tab("/"), crew("Di"))
    expect text_of(office, ".countdown") == "under 1 min|2 h|8 h"
    expect office.count(css(".freeze-order small", text: "Warming up again")) == 3
    expect not di.open_tab("/").is_visible("Mark the buildings as warm")
    expect di.send(Server.blackout.mark_warm()) fails e and e.kind is :forbidden

    office.click("Mark the buildings as warm")
    office.click("They're warm")
    expect text_of(office, ".countdown") == "3 h|6 h|12 h"
    expect not office.is_visible("Mark the buildings as warm")
  })
}
