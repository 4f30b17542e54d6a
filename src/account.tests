// Scenes get their users from `engineer`, and from people.tests.
import test_tabs { BrowserTab, css, open_tab }
import server/scenarios { TestClient, anonymous, as_user }
import ./main { play }
import ./people { technician }

pub fn email_of(name: Str) -> Text { "{name.lower_ascii()}@example.com" }

pub fn signed_in(name: Str) -> TestClient {
  signing_in = Server.account.sign_in(email_of(name), "a-password")
  as_user(name).with_login(anonymous().post_call(signing_in))
}

// The engineer whom the settings in `play` add.
pub fn engineer() -> TestClient { signed_in("Ingrid") }

pub fn sign_in_by_form(tab: BrowserTab, name: Str, password: Str) {
  tab.type("Email", email_of(name))
  tab.type("Password", password)
  tab.click("Sign in")
}

test "signing in takes the right password, which its owner can change" with scenarios, test_tabs {
  play(() => {
    (_, tab) = (technician("Bo"), open_tab("/"))
    expect not tab.is_visible(css(".alert"))
    sign_in_by_form(tab, "Bo", "a-wrong-one")
    expect tab.is_visible("Those details don't match an account.")
    sign_in_by_form(tab, "Bo", "a-password")
    tab.click("Your account")
    tab.type("Current password", "a-password")
    tab.type("New password", "another-password")
    tab.click("Change password")
    expect tab.is_visible("Your password has been changed.")
    tab.click("Sign out")
    sign_in_by_form(tab, "Bo", "another-password")
    expect tab.is_visible("Your account")
  })
}

test "the first engineer gives herself a name" with scenarios, test_tabs {
  play(() => {
    tab = engineer().open_tab("/account")
    tab.type("Your name", "Ingrid Holm")
    tab.click("Change name")
    expect tab.has_text(css(".me"), "Ingrid Holm")
  })
}
