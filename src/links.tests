// Whoever makes a password link can use it, so it mustn't outlast her time as an engineer.
import calls { ExportCall, PasswordText }
import json
import tasks
import server/scenarios { anonymous, kill, start, wait }
import ./account { email_of, engineer, signed_in }
import ./main { play }
import ./people { id_of, invited, technician }
import ./roles { Role }

with scenarios

// Returns the refusal's code and message, or none if the link worked.
fn refusal_of(code: Str) -> Text? {
  anonymous().send(Server.account.choose_password(code, "a-password")) catch e {
    return "{e.code else ""}: {e.message}"
  }

  none
}

test "a link lasts a week" {
  (age, works) = each((167h, true), (169h, false))
  play(() => {
    code = engineer().send(Server.people.invite("Tom", email_of("Tom"), :crew))
    wait(age)
    expect (refusal_of(code) is none) == works
  })
}

type Removal = disable | demote

fn standing(name: Str, removal: Removal, is_removed: Bool) -> ExportCall<()> {
  id = id_of(name)
  match removal {
    :disable => Server.people.set_disabled(id, is_removed)
    :demote => Server.people.set_role(id, if is_removed { :technician } else { :engineer })
  }
}

fn set_standing(name: Str, removal: Removal, is_removed: Bool) {
  engineer().send(standing(name, removal, is_removed))
}

test "disabling or demoting an engineer cancels her unused links for good, and no others" {
  removal = each(Removal.all)
  play(() => {
    old_link = engineer().send(Server.people.invite("Al", email_of("Al"), :crew))
    wait(169h)
    as_expired = refusal_of(old_link)
    expect as_expired is not none

    (ingrid, eve, _) = (engineer(), invited("Eve", :engineer), technician("Una"))
    for_max = eve.send(Server.people.invite("Max", email_of("Max"), :engineer))
    for_tom = eve.send(Server.people.invite("Tom", email_of("Tom"), :technician))
    for_una = eve.send(Server.people.new_link(id_of("Una")))
    expect refusal_of(for_tom) is none
    tom = signed_in("Tom")
    for_di = ingrid.send(Server.people.invite("Di", email_of("Di"), :crew))

    set_standing("Eve", removal, is_removed: true)
    expect refusal_of(for_max) == as_expired and refusal_of(for_una) == as_expired
    set_standing("Eve", removal, is_removed: false)
    expect refusal_of(for_max) == as_expired and refusal_of(for_una) == as_expired
    kill()
    start([])
    expect refusal_of(for_max) == as_expired and refusal_of(for_una) == as_expired

    expect tom.send(Server.account.me()).name == "Tom"
    expect signed_in("Tom").send(Server.account.me()).role is :technician
    waiting = ingrid.send(Server.people.list()).filter(it => it.is_invited).map(it => it.name)
    expect waiting.sorted() == ["Al", "Di", "Max", "Una"]
    expect refusal_of(for_di) is none
    expect refusal_of(ingrid.send(Server.people.new_link(id_of("Una")))) is none
  })
}

test "an engineer can be removed after someone whom she invited has been" {
  removal = each(Removal.all)
  play(() => {
    code = invited("Eve", :engineer).send(Server.people.invite("Max", email_of("Max"), :engineer))
    for name in ["Max", "Eve"] { set_standing(name, removal, is_removed: true) }
    set_standing("Max", removal, is_removed: false)
    expect refusal_of(code) is not none
  })
}

// ## Generated runs

type Maker = eve | ann
type Guest = max | tom | una

type Action =
  | invite(by: Maker, Guest, Role)
  | new_link(by: Maker, Guest)
  | use_link(Guest)
  | remove(Maker, Removal)
  | reinstate(Maker, Removal)

type Run = List<Action> where 6 <= it.size <= 14

data Link { code: Text, maker: Maker, guest: Guest, works: Bool = true }

// `joined` has the guests who should be able to sign in.
type Model {
  links: List<Link> = [],
  removals: Set<(Maker, Removal)> = Set(),
  joined: Set<Guest> = Set(),
}

fn Model.is_engineer(self, maker: Maker) -> Bool {
  Removal.all.all(removal => not @removals.has((maker, removal)))
}

fn Model.end_links(edit self, is_ended: fn(Link) -> Bool) {
  for edit link in @links {
    if is_ended(link) { link.works = false }
  }
}

// A call that the server refuses, as for someone who has already joined, changes nothing.
fn Model.make_link(edit self, maker: Maker, guest: Guest, call: ExportCall<PasswordText>) {
  if not @is_engineer(maker) { return }
  code = signed_in(maker.name).send(call) catch _ { return }
  @end_links(link => link.guest == guest)
  @links.push(Link { code, maker, guest })
  _ = @joined.swap_remove(guest)
}

fn Model.use_links(edit self, guest: Guest) {
  for edit link in @links {
    if link.guest != guest { continue }
    expect (refusal_of(link.code) is none) == link.works
    if link.works { _ = @joined.add(guest) }
    link.works = false
  }
}

fn Model.act(edit self, action: Action) {
  match action {
    :invite(maker, guest, role) =>
      @make_link(maker, guest, Server.people.invite(guest.name, email_of(guest.name), role))
    :new_link(maker, guest) => if @links.any(link => link.guest == guest) {
      @make_link(maker, guest, Server.people.new_link(id_of(guest.name)))
    }
    :use_link(guest) => @use_links(guest)
    :remove(maker, removal) => {
      set_standing(maker.name, removal, is_removed: true)
      _ = @removals.add((maker, removal))
      @end_links(link => link.maker == maker)
    }
    :reinstate(maker, removal) => {
      set_standing(maker.name, removal, is_removed: false)
      _ = @removals.swap_remove((maker, removal))
    }
  }
}

test "a link works just while it's the newest, unused, and its maker has stayed an engineer" (
  roles: [Role; 3],
  run: Run,
) {
  set_time_limit(5m)
  play(() => {
    for maker in Maker.all { _ = invited(maker.name, :engineer) }
    var model = Model {}
    for i, guest in Guest.all { model.act(:invite(Maker.all[i % 2], guest, roles[i])) }
    for action in run { model.act(action) }
    model.act(:remove(:eve, each(Removal.all)))
    for guest in Guest.all { model.use_links(guest) }
    for guest in model.joined {
      expect signed_in(guest.name).send(Server.account.me()).name == guest.name
    }
  })
}

// ## At the same moment

test "a link that's made just as its maker is removed doesn't work" {
  removal = each(Removal.all)
  play(() => {
    (ingrid, eve) = (engineer(), invited("Eve", :engineer))
    (inviting, removing) =
      (Server.people.invite("Max", email_of("Max"), :engineer), standing("Eve", removal, true))
    simulate(only: [], () => {
      replies = tasks.map_index(2, i => if i == 0 {
        eve.post_call(inviting)
      } else {
        ingrid.post_call(removing)
      })

      expect replies[1].status() == 200
      if replies[0].status() == 200 {
        expect refusal_of(json.decode<Text>(replies[0].body)) is not none
      } else {
        expect ingrid.send(Server.people.list()).size == 2
      }
    })
  })
}

test "someone who joins just as their link is cancelled either has an account or is refused" {
  removal = each(Removal.all)
  play(() => {
    (ingrid, eve) = (engineer(), invited("Eve", :engineer))
    code = eve.send(Server.people.invite("Tom", email_of("Tom"), :technician))
    (joining, removing) =
      (Server.account.choose_password(code, "a-password"), standing("Eve", removal, true))
    simulate(only: [], () => {
      replies = tasks.map_index(2, i => if i == 0 {
        anonymous().post_call(joining)
      } else {
        ingrid.post_call(removing)
      })

      signing_in = anonymous().post_call(Server.account.sign_in(email_of("Tom"), "a-password"))
      expect replies[1].status() == 200
      expect (replies[0].status() == 200) == (signing_in.status() == 200)
    })
  })
}
