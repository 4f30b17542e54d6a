import test_tabs { css }
import server/scenarios
import ./account { engineer }
import ./main { play }
import ./people { technician }

const boiler = Details {
  name: "Boiler",
  building: "Quarters",
  running: 4_000,
  surge: 6_500,
  hours_unheated: 2.5,
}

test "everyone sees a circuit that the engineer has listed" with scenarios, test_tabs {
  play(() => {
    _ = engineer().send(Server.circuits.add(boiler))
    tab = technician("bo").open_tab("/")
    expect tab.texts(css("tbody td")) == ["Boiler", "Quarters", "4,000 W", "6,500 W", "2 h 30 min"]
  })
}

test "only an engineer lists a circuit" with scenarios {
  play(() => {
    expect technician("bo").send(Server.circuits.add(boiler)) fails e
      and e.message == "Only an engineer can do that."
  })
}
