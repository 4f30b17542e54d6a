// The guide doesn't follow a break that's over, or a part of one that isn't needed.
import ./desk { Desk }
import ./rescue { advice, check_nothing_freezes, heater, in_blackout }

fn record(edit desk: Desk, name: Str, to_on: Bool) {
  expect desk.switch(desk.row(name) else never, to_on)
}

test "the guide doesn't go back to a break that a lowered limit ended" {
  var desk = in_blackout(
    [
      heater("Trace", "Tank", 3_000, 3_000, 0.75),
      heater("Fan", "Galley", 2_000, 9_000, 3.0),
      heater("Boiler", "Quarters", 2_000, 10_500, 2.5),
    ],
    on: ["Trace"],
  )

  desk.wait(61m)
  record(edit desk, "Trace", to_on: false)
  expect desk.set_limit(8_000)
  record(edit desk, "Trace", to_on: true)
  desk.wait(88m + 10s)
  expect desk.set_limit(14_000)
  expect advice(desk) == "on Boiler, on Fan"
  check_nothing_freezes(desk)
}

fn b_is_paused() -> Desk {
  var desk = in_blackout(
    [
      heater("A", "Tank A", 2_000, 2_000, 0.75),
      heater("B", "Tank B", 2_000, 2_000, 0.75),
      heater("Fan", "Galley", 2_000, 9_000, 3.0),
    ],
    on: ["A", "B"],
  )

  desk.wait(61m)
  expect advice(desk) == "off B, off A, on Fan, on A, on B"
  record(edit desk, "B", to_on: false)
  desk
}

test "a break skips a switch-off that it no longer needs, and what was paused still comes back" {
  var desk = b_is_paused()
  expect desk.measure(desk.row("A") else never, 1_000)
  expect advice(desk) == "on Fan, on B"
  record(edit desk, "Fan", to_on: true)
  expect advice(desk) == "on B" and desk.board().steps[0].is_break
}

test "taking a building back doesn't bring back the break that was for it" {
  var desk = b_is_paused()
  expect desk.give_up("Galley")
  record(edit desk, "B", to_on: true)
  desk.wait(3h)
  expect desk.set_limit(20_000) and desk.take_back("Galley")
  expect advice(desk) == "on Fan" and not desk.board().steps[0].is_break
}

test "a crew who do nothing for twenty minutes still finish the break" {
  var desk = b_is_paused()
  desk.wait(20m)
  expect advice(desk) == "off A, on Fan, on A, on B"
}
