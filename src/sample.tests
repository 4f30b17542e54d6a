import test_tabs { css }
import server/scenarios { wait }
import ./account { engineer }
import ./main { play }
import ./people { technician }
import ./blackout
import ./testing/boards { is_any_freezing }
import ./testing/client { board_of, follow_guide, row_of, set_limit }
import ./testing/page { next_step, says, spare, text_of }

test "the engineer loads the sample, but only into an empty list" with scenarios, test_tabs {
  play(() => {
    ingrid = engineer()
    expect technician("Bo").send(Server.sample.load()) fails e and e.kind is :forbidden
    tab = ingrid.open_tab("/circuits")
    tab.click("Try a sample station")
    expect tab.count(css("tbody tr")) == 12
      and tab.is_visible("The generator carries up to 28,000 W")
    expect row_of(ingrid, "Quarters boiler").needs == "Glycol pump"
    expect ingrid.send(Server.sample.load()) fails e and e.kind is :invalid
  })
}

test "the first steps of a blackout are as README.md tells them" with scenarios, test_tabs {
  play(() => {
    tab = engineer().open_tab("/circuits")
    tab.click("Try a sample station")
    tab.click("Board")
    tab.click("Declare a blackout")
    tab.click("Declare it")
    wait(2s)
    expect spare(tab) == "28,000 W spare"
    expect next_step(tab) == "Restore next|Pipe heat trace|Water plant freezes in 1 h 29 min."
    tab.click("Record Pipe heat trace as on")
    expect says(tab, "Close its breaker now")
    expect spare(tab) == "23,000 W spare" and text_of(tab, ".next strong") == "Medical heater"
    wait(33s)
    expect spare(tab) == "23,800 W spare"
  })
}

test "the sample doesn't replace a real limit" with scenarios {
  play(() => {
    ingrid = engineer()
    set_limit(ingrid, 9_000)
    ingrid.send(Server.sample.load())
    expect board_of(ingrid).load.limit == 9_000
  })
}

test "made-up circuits can't go into a real blackout" with scenarios {
  play(() => {
    ingrid = engineer()
    set_limit(ingrid, 9_000)
    ingrid.send(Server.blackout.declare(0))
    expect ingrid.send(Server.sample.load()) fails e and e.message.contains("in a blackout")
  })
}

// The generator can't heat every building at once, so this takes the guide's swaps.
test "a crew that follows the guide for two days lets nothing freeze" with scenarios {
  set_time_limit(2m)
  play(() => {
    ingrid = engineer()
    ingrid.send(Server.sample.load())
    ingrid.send(Server.blackout.declare(30))
    _ = follow_guide(ingrid, 48h, step_time: 1m, rest_time: 20m, board => {
      expect board.load.spare() >= 0 and not is_any_freezing(board)

      // Each surge has passed by the time that they look again, so they never have to wait.
      if board.steps.first() is some(step) {
        expect board.rows[step.circuit].status is not :blocked(_)
      }
    })
  })
}
