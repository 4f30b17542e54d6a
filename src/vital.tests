import test_tabs { css }
import server/scenarios { TestClient }
import ./account { engineer }
import ./blackout
import ./board { text_of }
import ./main { play }
import ./people { crew, technician }
import ./sample
import ./station { add, board_of, mark, set_limit }

with scenarios, test_tabs

fn quarters_and_tank() -> TestClient {
  ingrid = engineer()
  set_limit(ingrid, 10_000)
  pump = add(ingrid, "Pump", "Power house", 1_000, 1_000)
  _ = add(ingrid, "Boiler", "Quarters", 3_000, 3_000, needs: pump, hours: 4.0)
  _ = add(ingrid, "Stove", "quarters", 2_000, 2_000, hours: 6.0)
  _ = add(ingrid, "Lights", "Quarters", 500, 500)
  _ = add(ingrid, "Trace", "Tank", 3_000, 3_000, hours: 0.5)
  ingrid.send(Server.blackout.declare(0))
  ingrid
}

test "the engineer marks a circuit on its form, and the list and the board show all that count" {
  play(() => {
    tab = quarters_and_tank().open_tab("/circuits")
    tab.click("Boiler")
    tab.click("Vital")
    tab.click("Save")
    expect text_of(tab, "tbody td:first-child")
      == "Boiler vital|Lights|Pump counts as vital|Stove counts as vital|Trace"
    expect text_of(crew("Di").open_tab("/"), ".breakers td:first-child :is(strong, .badge)")
      == "Boiler|vital|Lights|Pump|vital|Stove|vital|Trace"

    tab.click("Pump")
    expect not tab.is_checked("Vital")
    tab.click("Cancel")
    tab.click("Boiler")
    tab.click("Vital")
    tab.click("Save")
    expect tab.count(css("tbody .badge")) == 0
  })
}

test "nothing in the sample is vital, and only an engineer can change that" {
  play(() => {
    (ingrid, bo) = (engineer(), technician("Bo"))
    ingrid.send(Server.sample.load())
    expect mark(bo, "HF radio") fails e and e.kind is :forbidden
    expect not board_of(bo).rows.any(row => row.is_vital)

    mark(ingrid, "Quarters boiler")
    expect board_of(bo).rows.filter(row => row.is_vital).map(row => row.name)
      == ["Fuel pump", "Glycol pump", "Quarters boiler"]
  })
}
