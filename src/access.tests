import server/access_test { Customer }
import server/scenarios { anonymous }
import server/two_worlds
import ./account { engineer }
import ./main { play }
import ./people { crew, id_of, technician }

// Everyone at the station works on the same data, so this is about roles, and about people who have
// signed out or left. It finds each export by itself.
test "each route refuses the people who may not use it" with scenarios {
  set_time_limit(5m)
  access_test.run(play, set_up_users, [:shared("/*")])
}

// These list what a role may use after `except`, so that a route that's added later is refused too.
const not_for_crew = """
  /_calls/* except /_calls/account/* /_calls/session /_calls/sign_out /_calls/board/* /_calls/log/*
  /_calls/circuits/list /_calls/circuits/details_of /_calls/blackout/generator_of_station
  """

const not_for_technicians = "{not_for_crew} /_calls/switching/*"

// This is called for each of two sets of users, on one server.
fn set_up_users(name: Str) -> Customer {
  (ingrid, tech, watcher) = (engineer(), technician("tech-{name}"), crew("crew-{name}"))
  (signed_out, leaver) = (technician("old-{name}"), technician("left-{name}"))
  expect signed_out.post("/_calls/sign_out", "").status() == 204
  Customer {
    people: [copy tech, copy watcher],
    staff: [copy ingrid],
    staff_only: ["/_calls/people/*"],
    refused: [
      (signed_out, "/_calls/account/me"),
      (watcher, not_for_crew),
      (tech, not_for_technicians),
    ],
    leavers: [(leaver, ingrid.new_call(Server.people.set_disabled(id_of("left-{name}"), true)))],
  }
}

// This plays a scene twice, changing only a secret, and fails if any route then sends an outsider
// something different.
test "only an engineer can tell what someone's email address is" with scenarios {
  set_time_limit(5m)
  two_worlds.run(play, worlds => {
    (ingrid, bo) = (engineer(), technician("Bo"))
    _ = worlds.secretly_either(
      owner: ingrid,
      outsiders: [bo, anonymous()],
      () => ingrid.post_call(Server.people.invite("Ann", "ann@example.com", :crew)),
      () => ingrid.post_call(Server.people.invite("Ann", "amy@example.com", :crew)),
    )
  })
}
