// Whoever makes a password link can use it, so it mustn't outlast her time as an engineer.
import server/scenarios { anonymous, kill, start, wait }
import ./account { email_of, engineer, signed_in }
import ./main { play }
import ./people { id_of, invited, technician }

with scenarios

// Returns the refusal's code and message, or none if the link worked.
fn refusal_of(code: Str) -> Text? {
  anonymous().send(Server.account.choose_password(code, "a-password")) catch e {
    return "{e.code else ""}: {e.message}"
  }

  none
}

type Removal = disable | demote

fn set_standing(name: Str, removal: Removal, is_removed: Bool) {
  id = id_of(name)
  engineer().send(match removal {
    :disable => Server.people.set_disabled(id, is_removed)
    :demote => Server.people.set_role(id, if is_removed { :technician } else { :engineer })
  })
}

test "disabling or demoting an engineer cancels her unused links for good, and no others" {
  removal = each(Removal.all)
  play(() => {
    old_link = engineer().send(Server.people.invite("Al", email_of("Al"), :crew))
    wait(169h)
    as_expired = refusal_of(old_link)
    expect as_expired is not none

    (ingrid, eve, _) = (engineer(), invited("Eve", :engineer), technician("Una"))
    for_max = eve.send(Server.people.invite("Max", email_of("Max"), :engineer))
    for_tom = eve.send(Server.people.invite("Tom", email_of("Tom"), :technician))
    for_una = eve.send(Server.people.new_link(id_of("Una")))
    expect refusal_of(for_tom) is none
    tom = signed_in("Tom")
    for_di = ingrid.send(Server.people.invite("Di", email_of("Di"), :crew))

    set_standing("Eve", removal, is_removed: true)
    expect refusal_of(for_max) == as_expired and refusal_of(for_una) == as_expired
    set_standing("Eve", removal, is_removed: false)
    expect refusal_of(for_max) == as_expired and refusal_of(for_una) == as_expired
    kill()
    start([])
    expect refusal_of(for_max) == as_expired and refusal_of(for_una) == as_expired

    expect tom.send(Server.account.me()).name == "Tom"
    expect signed_in("Tom").send(Server.account.me()).role is :technician
    expect refusal_of(for_di) is none
    expect refusal_of(ingrid.send(Server.people.new_link(id_of("Una")))) is none
  })
}
