// Scenes get their users from `joined`, `signed_in` and `join_by_form`, and from people.tests.
import smtp
import test_tabs { BrowserTab, css, open_tab }
import server/scenarios {
  Checkpoint, Reply, TestClient, anonymous, as_user, becomes_true, checkpoint, last_as_reply,
}
import ./main { play }

// `Server.FILE.NAME(…)` makes the call that the page would. A client's `send` sends it and returns
// the result, or fails as it would on the page. `post_call` returns the whole reply.
pub fn joined(name: Str) -> TestClient {
  since = checkpoint()
  _ = post_join(name, none)
  as_user(name).with_login(post_join(name, mailed_code(name, since)))
}

pub fn post_join(name: Str, code: Text?) -> Reply {
  anonymous().post_call(Server.account.join(name, "{name}@example.com", "a-password", code))
}

pub fn mailed_code(name: Str, since: Checkpoint) -> Text { code_at("{name}@example.com", since) }

// Returns the code in the newest mail to them, which starts with that or with a link that ends in
// it.
pub fn code_at(address: Str, since: Checkpoint) -> Text {
  expect becomes_true(20s, () => not mails_to(address, since).is_empty())
  line = copy last_as_reply(mails_to(address, since)).body.lines()[0]
  Text(line.cut('#').1 else line)
}

// A domain is given to the relay in ASCII, if that makes the whole address so.
fn mails_to(address: Str, since: Checkpoint) -> List<scenarios.OutgoingCall> {
  recipient = smtp.Address.parse_international(address) else panic("that isn't an address")
  to_them = "MAIL {recipient.with_ascii_domain().smtp_text()}".lower_ascii()
  since.outgoing_calls("MAIL").filter(it => it.text.lower_ascii().starts_with(to_them))
}

// The settings in `play` add an admin, who is `signed_in("admin")`.
pub fn signed_in(name: Str) -> TestClient { signed_in_at("{name}@example.com") }

pub fn signed_in_at(address: Str) -> TestClient {
  reply = anonymous().post_call(Server.account.sign_in(address, "a-password"))
  as_user(address.cut('@').0).with_login(reply)
}

pub fn join_by_form(tab: BrowserTab, name: Str) {
  since = checkpoint()
  ask_for_code(tab, name, "{name}@example.com")
  tab.type("Code", mailed_code(name, since))
  tab.click("Join")
}

pub fn ask_for_code(tab: BrowserTab, name: Str, address: Str) {
  tab.click("Create an account")
  tab.type("Email", address)
  tab.type("Name", name)
  tab.type("Password", "a-password")
  tab.click("Join")
}

pub fn sign_in_by_form(tab: BrowserTab, name: Str, password: Str) {
  tab.type("Email", "{name}@example.com")
  tab.type("Password", password)
  tab.click(css("button", text: "Sign in"))
}

test "signing in takes the right password, which its owner can change" with scenarios, test_tabs {
  play(() => {
    (_, tab) = (joined("ann"), open_tab("/sign-in"))
    sign_in_by_form(tab, "ann", "a-wrong-one")
    expect tab.is_visible("Those details don't match an account.")
    sign_in_by_form(tab, "ann", "a-password")
    tab.visit("/account")
    tab.type("Current password", "a-password")
    tab.type("New password", "another-password")
    tab.click("Change password")
    expect tab.is_visible("Your password has been changed.")
  })
}

test "a newcomer joins from the page, and is signed in" with scenarios, test_tabs {
  play(() => {
    tab = open_tab("/sign-in")
    join_by_form(tab, "ann")
    expect tab.is_visible("Sign out") and tab.address() == "/"
  })
}

test "nobody joins without the code that was mailed to their address" with scenarios {
  play(() => {
    since = checkpoint()
    _ = post_join("ann", none)
    expect post_join("bo", mailed_code("ann", since)).contains("That code is wrong")
    expect anonymous().send(Server.account.sign_in("bo@example.com", "a-password")) fails _
  })
}

test "one mailbox can't join twice" with scenarios {
  play(() => {
    (_, since) = (joined("ann"), checkpoint())
    _ = post_join("ann+2", none)
    expect post_join("ann+2", mailed_code("ann+2", since)).contains("already has an account")
  })
}
