// The four forms that take an email address. `stet test --browser` tries them in Chromium.
import test_tabs { BrowserTab, open_tab }
import server/scenarios { checkpoint, wait }
import ./helpers/accounts { ask_for_code, sign_in_by_form, signed_in }
import ./helpers/campus { Campus }
import ./helpers/inboxes { code_at }
import ./helpers/rolls { load_roll }
import ./main { play }
import ./roll_file

with scenarios, test_tabs

fn ask_for_link(tab: BrowserTab, address: Str) {
  tab.click("Forgot your password?")
  tab.type("Email", address)
  tab.click("Send a link")
}

fn invite(office: BrowserTab, address: Str) {
  office.click("Invite someone")
  office.type("Their name", "Someone")
  office.type("Their email", address)
  office.click("Invite")
}

// Someone whom the roll lists at one spelling types another to join, or is invited at it. They
// reset their password, sign in and volunteer.
fn take_part(listed: Str, typed: Str, is_invited: Bool) {
  campus = Campus()
  load_roll("email,group,buildings\n{listed},student,Library")
  (tab, address) = (open_tab("/sign-in"), typed.trim())
  var since = checkpoint()
  if is_invited {
    invite(signed_in("admin").open_tab("/people"), typed)
  } else {
    ask_for_code(tab, "Someone", typed)
    tab.type("Code", code_at(address, since))
    tab.click("Join")
    tab.click("Sign out")
    tab.visit("/sign-in")
    since = checkpoint()
    ask_for_link(tab, typed)
  }

  tab.visit("/reset#{code_at(address, since)}")
  tab.type("Password", "another-password")
  tab.click("Set password")
  tab.click("Sign in with it")
  sign_in_by_form(tab, typed, "another-password")
  tab.visit("/questions/{campus.id}")
  tab.click("Volunteer")
  expect tab.is_visible("You're in the draw")
}

test "someone with an accent in their address joins or is invited, signs in and volunteers" {
  play(() => {
    (listed, typed, is_invited) = each(
      ("zoe\u{308}@example.com", "zo\u{eb}@example.com", false),
      ("renée@example.com", "renée@example.com", true),
      ("ida@bücher.example", "ida@bücher.example", false),
      ("ann@example.com", " ann@example.com ", false),
      ("ann@example.com", " ann@example.com ", true),
    )

    take_part(listed, typed, is_invited)
  })
}

// Some of these change their size, or become another mark, when an address is normalized.
table Piece  | text: Str {
  capital    | "Ë"
  decomposed | "e\u{308}"
  han        | "用"
  hebrew     | "א"
  emoji      | "🙂"
  dot        | "."
  plus       | "+"
  apostrophe | "'"
  slash      | "/"
  percent    | "%"
  hyphen     | "-"
  full_width | "ｅ"
  greek_mark | "\u{37e}"
  nukta      | "\u{958}".repeat(11)
  long       | "x".repeat(58)
}

type Pieces = List<Piece> where it.size <= 2

fn is_fit_for_roll(address: Str) -> Bool {
  _ = roll_file.parse("email,group,buildings\n{address},student,", Map()) catch _ { return false }
  true
}

test "any address that a roll accepts can be used on the page" (
  user: Pieces,
  domain: Pieces,
  is_invited: Bool,
) {
  set_time_limit(5m)
  address =
    "a{user.map(it => Text(it.text)).join("")}@b{domain.map(it => Text(it.text)).join("")}.example"
  if is_fit_for_roll(address) { play(() => take_part(address, address, is_invited)) }
}

test "what isn't an address is refused with a reason, and nobody is mailed" {
  play(() => {
    form = each("join", "sign in", "reset", "invite")
    tab = if form == "invite" {
      signed_in("admin").open_tab("/people")
    } else {
      open_tab("/sign-in")
    }

    (typed, since) = (each("zoë", "zoë@example", "a@b.org, c@d.org"), checkpoint())
    match form {
      "join" => ask_for_code(tab, "Zoë", typed)
      "sign in" => sign_in_by_form(tab, typed)
      "reset" => ask_for_link(tab, typed)
      else => invite(tab, typed)
    }

    expect tab.is_visible("That isn't a valid email address.")
    wait(1m)
    expect since.outgoing_calls("MAIL").is_empty()
  })
}

test "an address that can't be mailed is good only for signing in" {
  typed = " ann@-example.com "
  expect address_to_sign_in(typed) == "ann@-example.com"
  expect address_to_mail(typed) fails e and e.field == "email"
}
