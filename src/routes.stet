// The server's routes.
import server/backend
import server/http
import server/members
import ./account
import ./blackout
import ./board
import ./circuits
import ./giving_up
import ./log
import ./outlook
import ./people
import ./sample
import ./state { database }
import ./switching

// To keep one user from filling the server, add `calls_per_tenant` (`stet doc OVERLOAD`).
pub fn config() -> http.Config {
  http.Config {
    logged_params: ["id"],  // The log shows each mutation's id, so it mustn't be a secret.
  }
}

// A file's add_routes serves its queries and mutations.
pub fn add(edit router: backend.Router) {
  account.add_routes(edit router)
  people.add_routes(edit router)
  backend.add_sign_out(edit router, database)
  add_station_routes(edit router)
}

fn add_station_routes(edit router: backend.Router) {
  // An account holds its owner's email address, which only engineers may see.
  claim never uses members.Members.get
  claim never uses members.Members.list
  claim never uses members.Members.by_name
  claim never uses members.Members.any_by_name

  blackout.add_routes(edit router)
  board.add_routes(edit router)
  circuits.add_routes(edit router)
  giving_up.add_routes(edit router)
  log.add_routes(edit router)
  outlook.add_routes(edit router)
  sample.add_routes(edit router)
  switching.add_routes(edit router)
}

// Says who sent each request.
pub fn identify(request: backend.Credentials) -> backend.Identity {
  backend.identify(request, database.members())
}
