// The Undo button on the board. testing/stations.tests has the figures.
import test_tabs { BrowserTab, css }
import server/scenarios { becomes_true, kill, start, wait }
import ./account { engineer }
import ./main { play }
import ./people { crew, technician }
import ./blackout
import ./sample
import ./testing/client { board_of, end_blackout, logged, off, on, row_of, set_limit, trip }
import ./testing/page { next_step, says, text_of }
import ./testing/stations { fan_and_stove_are_on, in_blackout }

with scenarios, test_tabs

const undo_fan = "Undo the switch-off of Fan"
const confirm = "It was never opened"

fn undo_buttons(tab: BrowserTab) -> Int { tab.count(css("button", text: "Undo")) }

test "on the sample, an undo puts the boiler back on at once, though its surge wouldn't fit" {
  play(() => {
    (ingrid, bo) = (engineer(), technician("Bo"))
    ingrid.send(Server.sample.load())
    ingrid.send(Server.blackout.declare(0))
    for _ in 0..20 {
      board = board_of(bo)
      if board.steps.first() is some(step) { bo.send(on(bo, board.rows[step.circuit].name)) }
      wait(1m)
    }

    tab = bo.open_tab("/")
    expect text_of(tab, ".legend dd") == "27,900 W|0 W|28,000 W" and undo_buttons(tab) == 0
    tab.click("Switch off Quarters boiler")
    expect text_of(tab, ".legend dd") == "21,400 W|0 W|28,000 W"
    expect next_step(tab).starts_with("Restore next|Snow melter|")
    wait(1m)
    tab.click("Undo the switch-off of Quarters boiler")
    tab.click(confirm)
    expect text_of(tab, ".legend dd") == "27,900 W|0 W|28,000 W" and undo_buttons(tab) == 0
    expect tab.texts(css(".heated strong")).has("Living quarters")
    expect next_step(tab).starts_with("Nothing to switch") and board_of(bo).steps.is_empty()
  })
}

test "an undone circuit shows as on, and nobody is told to close its breaker" {
  play(() => {
    tab = fan_and_stove_are_on().open_tab("/")
    tab.click("Switch off Fan")
    wait(4m + 50s)
    tab.click(undo_fan)
    tab.click(confirm)
    expect text_of(tab, ".breakers .status") == "On|On"
    expect text_of(tab, ".legend dd") == "8,000 W|0 W|10,000 W"
    expect says(tab, "The switch-off of Fan is undone.")
    for _ in 0..5 {
      expect not says(tab, "breaker")
      wait(1s)
    }

    tab.click("Log")
    expect tab.texts(css("tbody tr:first-child td"))[..2] == ["Undid the switch-off of Fan", "Bo"]
  })
}

test "the button goes after five minutes, even if the server can't be reached" {
  play(() => {
    tab = fan_and_stove_are_on().open_tab("/")
    tab.click("Switch off Fan")
    tab.set_network(each(:ok, :offline), optional: true)
    wait(4m + 50s)
    expect undo_buttons(tab) == 1
    wait(20s)
    expect undo_buttons(tab) == 0
  })
}

test "only Bo has the button, which works on his phone after a restart, once he confirms" {
  play(() => {
    bo = fan_and_stove_are_on()
    bo.send(off(bo, "Fan"))
    for other in [technician("Una"), engineer(), crew("Di")] {
      expect undo_buttons(other.open_tab("/")) == 0
    }

    kill()
    start([])
    phone = bo.open_tab("/", browser: "phone")
    phone.click(undo_fan)
    expect phone.is_visible("Was the breaker of Fan never opened?")
    phone.click("Cancel")
    wait(3s)
    expect row_of(bo, "Fan").status is :blocked(_) and logged(bo).size == 4

    phone.click(undo_fan)
    phone.set_network(each(:repeat(5s), :lost_reply(1)))
    phone.click(confirm)
    wait(10s)
    expect text_of(phone, ".breakers .status") == "On|On" and not says(phone, "already")
    expect logged(bo)[4..] == ["Bo: Undid the switch-off of Fan"]
  })
}

test "after a trip, no circuit has the button" {
  play(() => {
    tab = fan_and_stove_are_on().open_tab("/")
    tab.click("Switch off Fan")
    expect undo_buttons(tab) == 1
    tab.click("Report a generator trip")
    tab.click("It has tripped")
    expect undo_buttons(tab) == 0
  })
}

table Meanwhile | reason: Str {
  wait          | "The five minutes for an undo have passed."
  trip          | "not once a trip has been reported."
  end           | "There's no blackout now"
  lower_limit   | "An undo would put the generator 1 W over its limit."
  another_off   | "Fan has been switched since you saw it."
}

test "an undo that's overtaken on its way says why it was refused, though its button has gone" {
  meanwhile = each(Meanwhile.all)
  play(() => {
    (bo, ingrid) = (fan_and_stove_are_on(), engineer())
    tab = bo.open_tab("/")
    tab.click("Switch off Fan")
    if meanwhile is :wait { wait(4m + 57s) }
    tab.click(undo_fan)
    tab.set_network(:offline)
    tab.click(confirm)
    match meanwhile {
      :wait => {}
      :trip => ingrid.send(trip(ingrid))
      :end => end_blackout(ingrid)
      :lower_limit => set_limit(ingrid, 7_999)
      :another_off => {
        set_limit(ingrid, 20_000)
        bo.send(on(bo, "Fan"))
        bo.send(off(bo, "Fan"))
      }
    }

    wait(5s)
    tab.set_network(:ok)
    expect becomes_true(10s, () => says(tab, meanwhile.reason))
    expect not says(tab, "is undone")
    expect not logged(bo).any(line => line.contains("Undid"))
  })
}

test "undoing a switch-off doesn't bring back the go-ahead that it ended" {
  play(() => {
    tab = in_blackout().open_tab("/")
    tab.click("Switch on Pump")
    wait(2s)
    tab.click("Switch off Pump")
    wait(2s)
    tab.click("Undo the switch-off of Pump")
    tab.click(confirm)
    wait(2s)
    expect tab.is_visible("Pump is starting") and not says(tab, "breaker")
  })
}

test "a question that's left open can't undo a later switch-off" {
  play(() => {
    bo = fan_and_stove_are_on()
    tab = bo.open_tab("/")
    tab.click("Switch off Stove")
    tab.click("Undo the switch-off of Stove")
    tab.set_network(:offline)
    bo.send(on(bo, "Stove"))
    bo.send(off(bo, "Stove"))
    tab.set_network(:ok)
    wait(10s)
    tab.click(confirm)
    expect says(tab, "Stove has been switched since you saw it.")
  })
}

// The stove's row has Measure and Switch on too.
test "on a phone, the button is large enough for a glove, and all of the row's buttons fit" {
  set_time_limit(3m)
  play(() => {
    phone = fan_and_stove_are_on().open_tab("/")
    phone.resize(360, 740)
    phone.tap("Switch off Stove")
    button = phone.bounding_box("Undo the switch-off of Stove")
    expect button.height >= 44.0 and button.width >= 88.0
    for box in phone.bounding_boxes(css(".breakers tbody button")) {
      expect box.x >= 0.0 and box.x + box.width <= 360.0
    }

    // A tap that comes within half a second of another may be dropped.
    for target in ["Undo the switch-off of Stove", confirm] {
      wait(1s)
      phone.tap(target)
    }

    expect text_of(phone, ".breakers .status") == "On|On"
  })
}
