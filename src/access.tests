import server/access_test { Customer }
import server/scenarios { Reply, TestClient, anonymous, as_user }
import server/two_worlds
import ./account { engineer }
import ./main { play }
import ./people { crew, id_of, technician }
import ./blackout
import ./sample
import ./testing/client {
  add, board_of, end_blackout, give_up, measure, off, on, revise, set_limit, take_back, trip, undo,
}

// Everyone at the station works on the same data, so this is about roles, and about people who have
// signed out or left. It finds each export by itself.
test "each route refuses the people who may not use it" with scenarios {
  set_time_limit(5m)
  access_test.run(play, set_up_users, [:shared("/*")])
}

// These list what a role may use after `except`, so that a route that's added later is refused too.
const not_for_crew = """
  /_calls/* except /_calls/account/* /_calls/session /_calls/sign_out /_calls/board/* /_calls/log/*
  /_calls/circuits/list /_calls/circuits/details_of /_calls/blackout/generator_of_station
  /_calls/outlook/work_out
  """

const not_for_technicians = "{not_for_crew} /_calls/switching/*"

// This is called for each of two sets of users, on one server.
fn set_up_users(name: Str) -> Customer {
  (ingrid, tech, watcher) = (engineer(), technician("tech-{name}"), crew("crew-{name}"))
  (signed_out, leaver) = (technician("old-{name}"), technician("left-{name}"))
  expect signed_out.post("/_calls/sign_out", "").status() == 204
  pump = add(ingrid, "Pump {name}", "Hut", 100, 100, hours: 5.0)
  revise(ingrid, add(ingrid, "Fan {name}", "Hut", 100, 100), details => details.needs = pump)

  // The test may sign the technician out before it has found requests that these routes accept.
  set_limit(ingrid, 10_000)
  ingrid.send(Server.blackout.declare(0))
  tech.send(on(tech, "Pump {name}"))
  tech.send(measure(tech, "Pump {name}", 90))
  tech.send(off(tech, "Pump {name}"))
  tech.send(undo(tech, "Pump {name}"))
  tech.send(off(tech, "Pump {name}"))
  tech.send(on(tech, "Pump {name}"))
  tech.send(trip(tech))
  ingrid.send(give_up(ingrid, "Hut"))
  ingrid.send(take_back(ingrid, "Hut"))
  end_blackout(ingrid)
  Customer {
    people: [copy tech, copy watcher],
    staff: [copy ingrid],
    staff_only: ["/_calls/people/*"],
    refused: [
      (signed_out, "/_calls/account/me"),
      (watcher, not_for_crew),
      (tech, not_for_technicians),
    ],
    leavers: [(leaver, ingrid.new_call(Server.people.set_disabled(id_of("left-{name}"), true)))],
  }
}

// This plays a scene twice, changing only a secret, and fails if any route then sends an outsider
// something different.
test "only an engineer can tell what someone's email address is" with scenarios {
  set_time_limit(5m)
  two_worlds.run(play, worlds => {
    (ingrid, bo) = (engineer(), technician("Bo"))
    _ = worlds.secretly_either(
      owner: ingrid,
      outsiders: [bo, anonymous()],
      () => ingrid.post_call(Server.people.invite("Ann", "ann@example.com", :crew)),
      () => ingrid.post_call(Server.people.invite("Ann", "amy@example.com", :crew)),
    )
    record_one_of_everything(ingrid, bo, [copy bo, anonymous()])
  })
}

// Returns the reply that signs her in.
fn ann_joins(ingrid: TestClient, email: Str) -> Reply {
  code = ingrid.send(Server.people.invite("Ann", email, :engineer))
  anonymous().send(Server.account.choose_password(code, "known only to Ann"))
  anonymous().post_call(Server.account.sign_in(email, "known only to Ann"))
}

// The board, the log and some refusals name whoever acted, so here the secret is her address.
test "nothing that someone records gives their email address away" with scenarios {
  set_time_limit(5m)
  two_worlds.run(
    play,
    worlds => {
      (ingrid, bo, di) = (engineer(), technician("Bo"), crew("Di"))
      outsiders = [copy bo, di, anonymous()]
      ann = as_user("Ann").with_login(
        worlds.secretly_either(
          owner: ingrid,
          outsiders: outsiders,
          () => ann_joins(ingrid, "ann@example.com"),
          () => ann_joins(ingrid, "amy@example.com"),
        )
      )

      record_one_of_everything(ann, bo, outsiders)

      // two_worlds would send Ann's own password here, which is meant to sign her in.
      expect anonymous().send(Server.account.sign_in("ann@example.com", "a wrong guess")) fails _
    },
    except: ["POST /_calls/account/sign_in"],
  )
}

// two_worlds can't make up the arguments for these calls, so the outsiders send each one here.
// Those that are out of date draw the refusals that say who got there first.
fn record_one_of_everything(actor: TestClient, bo: TestClient, outsiders: [TestClient]) {
  actor.send(Server.sample.load())
  actor.send(Server.blackout.declare(0))
  late_presses = [on(bo, "HF radio"), off(bo, "Fuel pump"), measure(bo, "HF radio", 500), trip(bo)]
  for name in ["HF radio", "Fuel pump"] { actor.send(on(actor, name)) }
  actor.send(off(actor, "Fuel pump"))
  late_undo = undo(bo, "Fuel pump")
  for outsider in outsiders { expect outsider.send(late_undo) fails _ }
  actor.send(late_undo)
  for outsider in outsiders { expect outsider.send(late_undo) fails _ }
  actor.send(off(actor, "Fuel pump"))
  actor.send(measure(actor, "HF radio", 700))
  actor.send(give_up(actor, "Galley"))
  engineers_calls = [
    give_up(bo, "Science lab"),
    take_back(bo, "Galley"),
    Server.sample.load(),
    Server.blackout.declare(0),
    Server.blackout.mark_warm(),
    Server.blackout.end(board_of(bo).blackout?.id else ""),
  ]
  for outsider in outsiders {
    for call in late_presses[..] + engineers_calls { expect outsider.send(call) fails _ }
  }

  expect set_limit(bo, 30_000) fails _
  set_limit(actor, 30_000)
  actor.send(take_back(actor, "Galley"))
  bo.send(off(bo, "HF radio"))
  bo.send(undo(bo, "HF radio"))
  bo.send(off(bo, "HF radio"))
  bo.send(on(bo, "HF radio"))
  bo.send(measure(bo, "HF radio", 500))
  bo.send(trip(bo))
  actor.send(on(actor, "Fuel pump"))
  actor.send(trip(actor))
  end_blackout(actor)
  actor.send(Server.blackout.declare(0))
  actor.send(on(actor, "Fuel pump"))
}
