// How scenes get their users. Someone who is given by name has the address NAME@example.com.
//
// `Server.FILE.NAME(…)` makes the call that the page would. A client's `send` sends it and returns
// the result, or fails as it would on the page. `post_call` returns the whole reply.
import test_tabs { BrowserTab, css }
import server/scenarios { Reply, TestClient, anonymous, as_user, checkpoint }
import ../account
import ../people
import ../reset
import ../roles { Role }
import ./inboxes { code_at, mailed_code }

pub fn joined(name: Str) -> TestClient {
  since = checkpoint()
  _ = post_join(name, none)
  as_user(name).with_login(post_join(name, mailed_code(name, since)))
}

pub fn post_join(name: Str, code: Text?) -> Reply {
  anonymous().post_call(Server.account.join(name, "{name}@example.com", "a-password", code))
}

// Asks for a code at this address, and enters it.
pub fn join_at(address: Str) {
  since = checkpoint()
  anonymous().send(Server.account.join("Someone", address, "a-password", none))
  anonymous().send(Server.account.join("Someone", address, "a-password", code_at(address, since)))
}

// Returns someone whom the admin has invited, and their account's id.
pub fn invited(name: Str, role: Role = :member) -> (TestClient, Text) {
  (admin, since) = (signed_in("admin"), checkpoint())
  admin.send(Server.people.invite(name, "{name}@example.com", role))
  anonymous().send(Server.reset.set_password(mailed_code(name, since), "a-password"))
  (signed_in(name), id_of(admin, name))
}

pub fn invite_at(address: Str) {
  signed_in("admin").send(Server.people.invite("Someone", address, :member))
}

// The settings in `play` add an admin, who is `signed_in("admin")`.
pub fn signed_in(name: Str) -> TestClient { signed_in_at("{name}@example.com") }

pub fn signed_in_at(address: Str) -> TestClient {
  reply = anonymous().post_call(Server.account.sign_in(address, "a-password"))
  as_user(address.cut('@').0).with_login(reply)
}

pub fn id_of(admin: TestClient, name: Str) -> Text {
  everyone = admin.send(Server.people.list())
  copy (everyone.first_where(it => it.email == "{name}@example.com") else panic("not listed")).id
}

pub fn name_of(member: TestClient) -> Text {
  member.send(Server.account.me())?.name else panic("they're signed out")
}

// ## Through the page

pub fn join_by_form(tab: BrowserTab, name: Str) {
  since = checkpoint()
  ask_for_code(tab, name, "{name}@example.com")
  tab.type("Code", mailed_code(name, since))
  tab.click("Join")
}

pub fn ask_for_code(tab: BrowserTab, name: Str, address: Str) {
  tab.click("Create an account")
  tab.type("Email", address)
  tab.type("Name", name)
  tab.type("Password", "a-password")
  tab.click("Join")
}

pub fn sign_in_by_form(tab: BrowserTab, address: Str, password: Str = "a-password") {
  tab.type("Email", address)
  tab.type("Password", password)
  tab.click(css("button", text: "Sign in"))
}
