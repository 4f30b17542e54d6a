// The engineers' list of accounts. For anyone else the query is refused, and they get the error
// page.
import avatar { Avatar }
import browser
import icons { Icon }
import widgets/dialog
import widgets/menus
import ../../src/account { UserName }
import ../../src/people { Person }
import ../../src/roles { Role }
import ./layout { Field, Shell }

data Link { name: Text, address: Text }

fn Link.new(name: Str, code: Str) -> Link {
  Link { name, address: "{window.location.origin}/welcome#{code}" }
}

view PeopleScreen() at "/people" in Shell {
  live everyone = await Server.people.list()
  var link: Link? = none

  <title>"People"</title>
  <main class="flow">
    <header>
      <hgroup>
        <h1>"People"</h1>
        <p>"The crew watch, technicians record switches, and engineers run the station."</p>
      </hgroup>
    </header>
    <div class="columns">
      <section class="wide">
        <h2>"At the station"</h2>
        <ul class="list">
          for person in @everyone { <PersonRow person={person} on.link={@link = value}/> }
        </ul>
      </section>
      <section>
        <h2>"Invite someone"</h2>
        <InviteForm on.link={@link = value}/>
      </section>
    </div>
  </main>
  if @link is some(link) { <LinkDialog link={link} on.close={@link = none}/> }
}

view InviteForm(on.link: Link) {
  fn invite(name: UserName, email: Text, role: Role) {
    code = await Server.people.invite(name, email, role)
    await on.link(Link(name, code))
  }

  <form
    on.submit={
      await invite(form)
      form.reset()
    }
  >
    <Field label="Their name" name="name" required autocomplete="off"/>
    <Field label="Their email" name="email" type="email" required autocomplete="off"/>
    <label>
      "Their role"
      <select name="role">
        for role in Role.all key role { <option value={role}>{role.title}</option> }
      </select>
    </label>
    <footer><button class="primary">"Invite"</button></footer>
  </form>
}

view PersonRow(person: Person, on.link: Link) {
  <li tabindex="-1">
    <Avatar name={person.name}/>
    <div>{person.name} <small>{person.email}</small></div>
    if person.is_disabled {
      <span class="badge danger">"Disabled"</span>
    } else if person.is_invited {
      <span class="badge warning">"Invited"</span>
    }
    <span class="badge">{person.role.title}</span>
    <PersonMenu person={person} on.link={on.link(value)}/>
  </li>
}

view PersonMenu(person: Person, on.link: Link) {
  action make_link() {
    skip if running

    question = "Make a new link for {person.name}?"
    detail = "They'll be signed out, and their password will stop working."
    if not await dialog.confirm(question, detail: detail, accept: "Make a link") { return }
    code = await Server.people.new_link(person.id)
    await on.link(Link(person.name, code))
  }

  <menus.Menu class="ghost icon" aria-label="Manage {person.name}" disabled={not person.may_change}>
    view label() { <Icon name={icons.ellipsis}/> }
    for role in Role.all key role {
      <menus.RadioItem
        checked={role == person.role}
        on.click={Server.people.set_role(person.id, role)}
      >
        {role.title}
      </menus.RadioItem>
    }
    <hr/>
    <menus.MenuItem on.click={make_link()}>"New password link"</menus.MenuItem>
    <menus.MenuItem on.click={Server.people.set_disabled(person.id, not person.is_disabled)}>
      if person.is_disabled { "Enable" } else { "Disable" }
    </menus.MenuItem>
  </menus.Menu>
}

view LinkDialog(link: Link, on.close) {
  <dialog.AlertDialog aria-label="Password link" on.close={on.close()}>
    <div class="stack">
      <h2>"Give this link to {link.name}"</h2>
      <p>"It lets them choose a password. It works once, for a week, and won't be shown again."</p>
      <code class="handover">{link.address}</code>
      <button class="primary" on.click={on.close()}>"Done"</button>
    </div>
  </dialog.AlertDialog>
}
