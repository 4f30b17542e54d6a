import test_tabs { BrowserTab, css, role }
import server/scenarios { becomes_true }
import ./account { engineer }
import ./main { play }
import ./people { technician }
import ./testing/client { end_blackout, measure, revise, row_of }
import ./testing/stations { in_blackout }

const pump = Details { name: "Pump", building: "Power house", running: 800, surge: 2_400 }

fn boiler(needs: Text?) -> Details {
  Details {
    name: "Boiler",
    building: "Quarters",
    running: 4_000,
    surge: 6_500,
    needs,
    hours_unheated: 2.5,
  }
}

fn fill_in(tab: BrowserTab, name: Str, running: Str, surge: Str) {
  tab.type("Name", name)
  tab.type("Building", "Quarters")
  tab.type("Running load", running)
  tab.type("Starting surge", surge)
}

test "the engineer lists a circuit, and everyone sees it" with scenarios, test_tabs {
  play(() => {
    tab = engineer().open_tab("/circuits")
    expect tab.is_visible("No circuits are listed yet.")
    _ = engineer().send(Server.circuits.add(pump))
    tab.click("Add a circuit")
    fill_in(tab, "Boiler", "4000", "6500")
    tab.type("Circuit that it needs first", "Pump")
    tab.type("Hours unheated", "2.5")
    tab.click("Add")

    bo = technician("Bo").open_tab("/circuits")
    expect bo.texts(css("tbody td")).chunks(6).map(cells => cells.join("|")) == [
      "Boiler|Quarters|4,000 W|6,500 W|Pump|2 h 30 min",
      "Pump|Power house|800 W|2,400 W||No heating",
    ]
    expect not bo.is_visible("Add a circuit") and bo.count(css("tbody a")) == 0
    bo.visit("/circuits/new")
    expect bo.is_visible("Only an engineer can change the circuits.")
  })
}

test "a mistake is explained, and what was typed stays" with scenarios, test_tabs {
  play(() => {
    _ = engineer().send(Server.circuits.add(pump))
    tab = engineer().open_tab("/circuits/new")
    fill_in(tab, "Boiler", "0", "100")
    tab.click("Add")
    expect tab.is_visible("Enter whole watts, from 1 to 10,000,000.")
    fill_in(tab, "Boiler", "4000", "100")
    tab.click("Add")
    expect tab.is_visible("The surge includes the running load, so it can't be less.")
    fill_in(tab, " PUMP", "4000", "4000")
    tab.click("Add")
    expect tab.is_visible("Another circuit has that name.") and tab.value("Running load") == "4000"
  })
}

test "the engineer corrects a circuit, and then removes it" with scenarios, test_tabs {
  play(() => {
    ingrid = engineer()
    id = ingrid.send(Server.circuits.add(boiler(ingrid.send(Server.circuits.add(pump)))))
    tab = ingrid.open_tab("/circuits")
    tab.click("Boiler")
    expect tab.value("Circuit that it needs first") == "Pump"
    tab.type("Circuit that it needs first", "")
    tab.type("Building", "pow")
    tab.click(role(:option, "Power house"))
    tab.click("Save")
    expect ingrid.send(Server.circuits.details_of(id))
      == Details { ..boiler(none), building: "Power house" }

    tab.click("Boiler")
    tab.click("Remove")
    tab.click("Remove it")
    expect tab.texts(css("tbody a")) == ["Pump"]
  })
}

test "the form says whether a new estimate will discard a measurement" with scenarios, test_tabs {
  play(() => {
    ingrid = in_blackout()
    ingrid.send(measure(ingrid, "Pump", 1_200))
    tab = ingrid.open_tab("/circuits/{row_of(ingrid, "Pump").id}")
    expect tab.texts(css("form .alert")) == [
      "It was measured at 1,200 W. During a blackout, that still counts if you change the running load. Only another measurement replaces it.",
    ]

    end_blackout(ingrid)
    discards =
      "It was measured at 1,200 W. Changing the running load will discard that measurement."
    expect becomes_true(3s, () => tab.is_visible(discards))
  })
}

test "a prerequisite can't be missing, removed or part of a loop" with scenarios {
  play(() => {
    ingrid = engineer()
    expect ingrid.send(Server.circuits.add(boiler("gone"))) fails e and e.kind is :invalid

    pump_id = ingrid.send(Server.circuits.add(pump))
    boiler_id = ingrid.send(Server.circuits.add(boiler(pump_id)))
    fan_id = ingrid.send(Server.circuits.add(Details { ..boiler(boiler_id), name: "Fan" }))
    expect ingrid.send(Server.circuits.remove(pump_id, Seen.of(pump))) fails e
      and e.message == "It can't be removed while it's needed by Boiler."
    for needs in [copy pump_id, boiler_id, fan_id] {
      expect revise(ingrid, pump_id, details => details.needs = needs) fails e
        and e.message.contains("That would make a loop")
    }
  })
}

test "one chain of prerequisites may take in every circuit, in any order" with scenarios {
  play(() => {
    ingrid = engineer()
    ids = ["A", "B", "C", "D"].map(name => ingrid.send(Server.circuits.add(Details {
      ..pump,
      name,
    })))

    for i in [1, 2, 0] {
      revise(ingrid, ids[i], details => details.needs = ids[i + 1])
    }

    _ = ingrid.send(Server.circuits.add(boiler(ids[0])))
    expect ingrid.send(Server.circuits.list()).map(row => row.needs else "")
      == ["B", "C", "D", "", "A"]
  })
}

test "a screen that's out of date can't overwrite or remove a corrected circuit" with scenarios {
  play(() => {
    ingrid = engineer()
    id = ingrid.send(Server.circuits.add(pump))
    revise(ingrid, id, details => details.surge = 3_000)
    late_save = Server.circuits.update(id, Edit.of(pump, Details { ..pump, running: 700 }))
    expect ingrid.send(late_save) fails e and e.code == "changed_elsewhere"
    expect ingrid.send(Server.circuits.remove(id, Seen.of(pump))) fails e
      and e.code == "changed_elsewhere"
  })
}

test "only an engineer changes the list" with scenarios {
  play(() => {
    (bo, id) = (technician("Bo"), engineer().send(Server.circuits.add(pump)))
    expect bo.send(Server.circuits.add(boiler(none))) fails e
      and e.message == "Only an engineer can do that."
    expect revise(bo, id, details => details.surge = 900) fails e and e.kind is :forbidden
    expect bo.send(Server.circuits.remove(id, Seen.of(pump))) fails e and e.kind is :forbidden
  })
}
