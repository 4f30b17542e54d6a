import test_tabs { BrowserTab, css, open_tab, role }
import server/scenarios { TestClient, anonymous }
import ./account { email_of, engineer, sign_in_by_form, signed_in }
import ./main { play }

pub fn invited(name: UserName, role: Role) -> TestClient {
  code = engineer().send(Server.people.invite(name, email_of(name), role))
  anonymous().send(Server.account.choose_password(code, "a-password"))
  signed_in(name)
}

pub fn technician(name: UserName) -> TestClient { invited(name, :technician) }
pub fn crew(name: UserName) -> TestClient { invited(name, :crew) }

pub fn id_of(name: Str) -> Text {
  everyone = engineer().send(Server.people.list())
  copy (everyone.first_where(it => it.email == email_of(name)) else panic("not listed")).id
}

// Reads the code off the link that the screen is showing.
fn shown_code(tab: BrowserTab) -> Text {
  Text(tab.texts(css(".handover"))[0].cut_text("/welcome#").1 else panic("not a link"))
}

test "an engineer invites a technician, who joins by a link that works once"
    with scenarios, test_tabs {
  play(() => {
    office = engineer().open_tab("/people")
    office.type("Their name", "Bo")
    office.type("Their email", "bo@example.com")
    office.type("Their role", "technician")
    office.click("Invite")
    code = shown_code(office)

    tab = open_tab("/welcome#{code}", browser: "phone")
    tab.type("Password", "a-password")
    tab.click("Set password")
    tab.click("Sign in with it")
    sign_in_by_form(tab, "Bo", "a-password")
    expect tab.has_text(css(".me"), "Technician") and not tab.is_visible("People")
    expect anonymous().send(Server.account.choose_password(code, "another-password")) fails _
  })
}

test "an engineer changes someone's role, and then disables them" with scenarios, test_tabs {
  play(() => {
    (bo, office) = (technician("Bo"), engineer().open_tab("/people"))
    office.click("Manage Bo")
    office.click(role(:menuitemradio, "Crew"))
    expect bo.send(Server.account.me()).role is :crew
    office.click("Manage Bo")
    office.click("Disable")
    expect bo.send(Server.account.me()) fails e and e.kind is :signed_out
    expect engineer().send(Server.people.new_link(id_of("Bo"))) fails e
      and e.message == "Enable their account first."
  })
}

test "a new link replaces a forgotten password" with scenarios, test_tabs {
  play(() => {
    (bo, office) = (technician("Bo"), engineer().open_tab("/people"))
    office.click("Manage Bo")
    office.click("New password link")
    office.click("Make a link")
    expect bo.send(Server.account.me()) fails e and e.kind is :signed_out
    anonymous().send(Server.account.choose_password(shown_code(office), "a-password"))
    expect signed_in("Bo").send(Server.account.me()).rights.may_switch
  })
}

test "an engineer can disable another, even the first, but can't lock herself out" with scenarios {
  play(() => {
    (ann, first) = (invited("Ann", :engineer), engineer())
    (ann_id, first_id) = (id_of("Ann"), id_of("Ingrid"))
    ann.send(Server.people.set_disabled(first_id, true))
    expect first.send(Server.people.list()) fails e and e.kind is :signed_out
    expect ann.send(Server.people.set_disabled(ann_id, true)) fails e and e.kind is :forbidden
    expect ann.send(Server.people.set_role(ann_id, :crew)) fails e and e.kind is :forbidden
    expect ann.send(Server.people.new_link(each(ann_id, first_id))) fails e
      and e.message.contains("make them a technician first")
  })
}
