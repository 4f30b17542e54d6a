import test_tabs { BrowserTab, css }
import server/scenarios { becomes_true, wait }
import ./blackout
import ./board { Board }
import ./circuit { Details, Hours }
import ./log
import ./main { play }
import ./people { crew }
import ./testing/client { add, board_of, end_blackout, give_up, logged, mark, restore, set_limit }
import ./testing/desk { Desk, heater }
import ./testing/page { text_of }
import ./testing/stations { galley_and_quarters, quarters_and_garage }

fn fates(outlook: Outlook) -> List<(Text, Duration, Bool)> {
  outlook.freezes.map(it => (copy it.building, it.at - outlook.at, it.is_given_up))
}

test "with three of the sample's buildings given up, eight switches save the rest" {
  set_time_limit(2m)
  var desk = Desk()
  expect desk.set_limit(20_000) and desk.load_sample() and desk.declare(0)
  for name in ["Galley", "Science lab", "Vehicle garage"] { expect desk.give_up(name) }

  outlook = desk.outlook()
  expect outlook.switches == 8
  expect fates(outlook)
    == [("Galley", 7h, true), ("Science lab", 10h, true), ("Vehicle garage", 18h, true)]
  expect desk.follow_guide(48h, 2m, _ => {}).size == 8 and desk.board().load.running == 19_600
}

test "it looks just 48 hours ahead" {
  var desk = Desk()
  expect desk.set_limit(1)
  expect desk.outlook().switches == 0 and desk.outlook().freezes.is_empty()
  expect desk.save(heater("Hut", "Hut", 2, 2, 48.0))
    and desk.save(heater("Shed", "Shed", 2, 2, 48.01))
  expect fates(desk.outlook()) == [("Hut", 48h, false)]
}

test "it declines a station with no generator, or with more than 50 circuits" {
  set_time_limit(2m)
  var desk = Desk()
  expect desk.outlook() fails calls.CallError(e) and e.message.contains("hasn't been set")
  expect desk.set_limit(100)
  for i in 0..50 { expect desk.save(heater("{i}", "{i}", 1, 1, 9.0)) }
  expect desk.outlook().switches == 50
  expect desk.save(heater("50", "50", 1, 1, 9.0))
  expect desk.outlook() fails calls.CallError(e) and e.message.contains("too large")
}

// ## On the board

fn findings(tab: BrowserTab) -> Text { text_of(tab, ".outlook :is(strong, span, .alert)") }

fn standing(shown: Board) -> Text {
  breakers = shown.rows.map(row => row.breaker.revision)
  deadlines = shown.buildings.filter_map(it => it.freezes_at.map(at => "{at}"))
  (breakers + deadlines + shown.given_up).join(" ")
}

test "anyone can ask for the outlook, which changes nothing" with scenarios, test_tabs {
  play(() => {
    (ingrid, di) = (quarters_and_garage(), crew("Di"))
    tab = di.open_tab("/")
    tab.click("Show the outlook")
    expect findings(tab).ends_with(" switches|Garage|Freezes in 3 h|Quarters|Freezes in 4 h")
    note = text_of(tab, ".outlook .muted")
    expect note.starts_with("This was worked out on Mar 1, 2027, 9:00")
    expect note.ends_with(
      "the power failed then. It's an estimate, for a crew who never fall behind."
    )

    ingrid.send(Server.blackout.declare(0))
    restore(ingrid, ["Stove"])
    ingrid.send(give_up(ingrid, "Garage"))
    expect becomes_true(3s, () => findings(tab) == "")
    (before, lines) = (standing(board_of(di)), di.send(Server.log.report(none))?.lines)
    wait(2s)
    tab.click("Show the outlook")
    expect findings(tab) == "0 switches|Garage|given up|Freezes in 2 h 59 min"
    expect tab.has_text(css(".outlook small"), "12:00")
    expect standing(board_of(di)) == before and di.send(Server.log.report(none))?.lines == lines
  })
}

test "an outlook outlasts a correction, but not its blackout" with scenarios, test_tabs {
  play(() => {
    (ingrid, tab) = (galley_and_quarters(), crew("Di").open_tab("/"))
    tab.click("Show the outlook")
    expect findings(tab) == "2 switches|No building would freeze."
    mark(ingrid, "Fan")
    expect logged(ingrid).last() == "Station engineer: Corrected Fan"
    wait(3s)
    expect findings(tab) == "2 switches|No building would freeze."
    end_blackout(ingrid)
    expect becomes_true(3s, () => findings(tab) == "" and tab.is_visible("Show the outlook"))
  })
}

test "it says which are already freezing, or that none would" with scenarios, test_tabs {
  play(() => {
    ingrid = quarters_and_garage()
    set_limit(ingrid, 12_000)
    (minutes_ago, expected) =
      each((59, "No building would freeze."), (61, "Quarters|Already freezing"))
    ingrid.send(Server.blackout.declare(minutes_ago))
    tab = ingrid.open_tab("/")
    tab.click("Show the outlook")
    expect findings(tab) == "2 switches|{expected}"

    restore(ingrid, ["Stove"])
    expect findings(tab) == "2 switches|{expected}"
    tab.click("Update the outlook")
    expect findings(tab) == "1 switch|No building would freeze."
  })
}

test "an outlook that's left on the screen counts down" with scenarios, test_tabs {
  play(() => {
    ingrid = quarters_and_garage()
    set_limit(ingrid, 1)
    ingrid.send(Server.blackout.declare(59))
    tab = ingrid.open_tab("/")
    tab.click("Show the outlook")
    wait(90s)
    expect findings(tab) == "0 switches|Quarters|Was due to freeze|Garage|Freezes in 1 h 59 min"
  })
}

test "a switch doesn't wait for an outlook that the same page has asked for"
    with scenarios, test_tabs {
  play(() => {
    ingrid = quarters_and_garage()
    ingrid.send(Server.blackout.declare(0))
    tab = ingrid.open_tab("/")
    asked = board_of(ingrid).now
    tab.set_network(:late_request(5s), only: "/_calls/outlook/")
    tab.click("Show the outlook")
    tab.set_network(:ok)
    expect findings(tab) == ""
    tab.click("Record Stove as on")
    expect tab.has_text(css("body"), "Close its breaker now") and board_of(ingrid).now - asked < 1s
    wait(6s)
    expect findings(tab).contains("Garage")
  })
}

test "the board says so when the station is too large" with scenarios, test_tabs {
  set_time_limit(2m)
  play(() => {
    ingrid = quarters_and_garage()
    for i in 0..49 { _ = add(ingrid, "Lamp {i}", "Hut", 1, 1) }
    tab = ingrid.open_tab("/")
    tab.click("Show the outlook")
    expect tab.is_visible(
      "This station is too large for the outlook, which takes up to 50 circuits."
    )
  })
}

// ## Against a crew who record each switch

type Small = Int where 0 <= it <= 11
type Mark = plain | on | also_on | vital | given_up

data Drawn {
  needs: Small?,
  running: Small,
  extra: Small,
  building: Small,
  periods: Small?,
  mark: Mark,
}

type DrawnStation = List<Drawn> where 2 <= it.size <= 5

// It may be overdue, in the middle of a break, or still starting a circuit.
fn partway_through(station: [Drawn], limit: Int, lateness: Int) -> Desk {
  var desk = Desk()
  expect desk.set_limit(limit, surge_seconds: 120) and desk.declare(lateness * 10)
  for i, it in station {
    needs = if i > 0 and it.needs is some(earlier) { desk.row("{earlier % i}")?.id } else { none }
    expect desk.save(Details {
      name: "{i}",
      building: "Hut {it.building}",
      running: it.running / 2 + 1,
      surge: it.running / 2 + 1 + it.extra,
      needs,
      hours_unheated: it.periods.map(n => Hours.units(25 * (n + 1))),
      is_vital: it.mark is :vital,
    })
  }

  for i, it in station {
    if it.mark is :given_up { _ = desk.give_up("Hut {it.building}") }
    if it.mark is :on | :also_on and desk.switch(desk.row("{i}") else never, to_on: true) {
      desk.wait(2m)
    }
  }

  _ = desk.follow_guide(1s, 1s, _ => {})
  desk
}

test "the outlook is just what a crew who follow the board would see" (
  station: DrawnStation,
  limit: Small,
  lateness: Small,
) {
  set_time_limit(4m)
  var desk = partway_through(station, 8 + limit, lateness)
  outlook = desk.outlook()
  end = outlook.at + 48h
  var switches = 0, frozen = Map<Text, Moment>()
  for it in desk.board().buildings {
    if it.freezes_at is some(at) and at <= outlook.at { frozen[it.name] = at }
  }

  expect outlook.freezes.filter(it => it.is_already).map(it => it.building) == frozen.keys()
  loop {
    shown = desk.board()
    if shown.now >= end { break }
    surge_ends =
      shown.rows.filter_map(it => if it.status is :starting(until) { some(until) } else { none })
    var next = min(surge_ends.min() else end, shown.now + 5m)
    if shown.steps.first() is some(step) and desk.switch(shown.rows[step.circuit], step.to_on) {
      switches += 1
      next = min(end, shown.now + 2m)
    }

    for it in desk.board().buildings {
      if it.freezes_at is some(at) and at <= next {
        _ = frozen.get_or_insert(it.name, max(at, shown.now))
      }
    }

    desk.wait(next - shown.now)
  }

  expect outlook.switches == switches and outlook.freezes.size == frozen.size
  expect Map.of(outlook.freezes, it => (copy it.building, it.at)) == frozen
  expect outlook.freezes.map(it => it.at) == frozen.values().sorted()
  expect outlook.freezes.all(it => it.is_given_up == desk.board().given_up.has(it.building))
}
