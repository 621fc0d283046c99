// An address is one mailbox however it's spelled, also in data that an earlier release saved.
import unicode
import server/members
import server/saved_state
import server/scenarios { anonymous, checkpoint, start, wait }
import ./directory
import ./helpers/accounts { invite_at, join_at, signed_in, signed_in_at }
import ./helpers/campus { Campus, monday }
import ./helpers/inboxes { code_at }
import ./helpers/rolls { load_roll, previewed, upload }
import ./mailboxes
import ./main { play, play_with_earlier_roll, upgrade }
import ./people { Person }
import ./reset
import ./roll { Changes }
import ./state { database }

with scenarios

const accented = "ida@bücher.example"
const ascii = "ida@xn--bcher-kva.example"

fn roll_of(addresses: [Text]) -> Text {
  "email,group,buildings\n" + addresses.map(address => "{address},student,Library\n").join("")
}

fn everyone() -> List<Person> { signed_in("admin").send(Server.people.list()) }

fn on_roll() -> List<Text> {
  everyone().filter(it => it.is_on_roll == true).map(it => copy it.email)
}

test "someone on the roll volunteers, whichever form of their domain they joined with" {
  play(() => {
    campus = Campus()
    load_roll(roll_of([each(accented, ascii)]))
    join_at(each(accented, ascii))
    signed_in_at(each(accented, ascii)).send(campus.entering())
    expect campus.volunteer_counts() == [1, 0, 0]
  })
}

test "another spelling gets no second account, but an address without the accent is another's" {
  play(() => {
    _ = Campus()
    if each(true, false) { load_roll(roll_of([accented])) }
    join_at(accented)
    for address in [ascii, "ida+2@bücher.example"] {
      expect join_at(address) fails e and e.code == "taken"
      expect invite_at(address) fails e and e.code == "taken"
    }

    join_at("ida@bucher.example")
  })
}

test "an invitation is sent again to another spelling of its address" {
  play(() => {
    invite_at(ascii)
    wait(1m)
    since = checkpoint()
    invite_at(accented)
    anonymous().send(Server.reset.set_password(code_at(ascii, since), "a-password"))
    expect everyone().map(it => copy it.email) == ["admin@example.com", ascii]
  })
}

test "a domain's full-width letters are plain ones, and ß isn't ss" {
  expect mailboxes.key("ann@ｅxａmple.com") == mailboxes.key("ann@example.com")
  expect mailboxes.key("ann@straße.de") != mailboxes.key("ann@strasse.de")
}

test "an address is signed in to under one name, whether or not it has an account" {
  var tx = saved_state.fake_tx("", monday)
  if each(true, false) {
    _ = members.add_account(edit tx, ascii, members.no_password(), database)
  }

  expect directory.sign_in_name(tx.members, accented) == directory.sign_in_name(tx.members, ascii)
}

test "a roll can't list two spellings of one address" {
  play(() => {
    _ = Campus()
    preview = signed_in("admin").send(Server.roll.preview(upload(roll_of([accented, ascii]))))
    expect preview is :refused(refusal) and refusal.problems.map(it => it.line) == [3]
  })
}

// Each label has its accented and ASCII forms, as IDNA gives them.
table Label | text: Str | in_ascii: Str {
  plain     | "bucher"  | "bucher"
  umlaut    | "bücher"  | "xn--bcher-kva"
  sharp_s   | "straße"  | "xn--strae-oqa"
  greek     | "σοφός"   | "xn--0xagbn4a"
  hangul    | "한국"    | "xn--3e0b707e"
  symbol    | "☃"       | "xn--n3h"
}

table Name | text: Str {
  plain    | "zoe"
  accented | "zoë"
  stacked  | "việt"
  dotted   | "İpek"
}

data Address { name: Name, first: Label, second: Label }

data Spelling { is_first_ascii: Bool, is_second_ascii: Bool, is_upper: Bool, is_decomposed: Bool }

fn Address.spelled(self, spelling: Spelling) -> Text {
  first = if spelling.is_first_ascii { @first.in_ascii } else { @first.text }
  second = if spelling.is_second_ascii { @second.in_ascii } else { @second.text }
  var text = ""
  for char in "{@name.text}@{first}.{second}.example".chars {
    text.push_char(if spelling.is_upper { unicode.upper_char(char) } else { char })
  }

  if spelling.is_decomposed { unicode.nfd(text) } else { text }
}

test "two addresses are one mailbox just when they differ in spelling alone" (
  a: Address,
  b: Address,
  first: Spelling,
  second: Spelling,
) {
  expect mailboxes.key(a.spelled(first)) == mailboxes.key(a.spelled(second))
  expect (mailboxes.key(a.spelled(first)) == mailboxes.key(b.spelled(second))) == (a == b)
}

data Spellings {
  listed: Spelling,
  joined: Spelling,
  reset: Spelling,
  signed_in: Spelling,
  again: Spelling,
}

test "whichever spelling is used at each step, it's the same person" (
  address: Address,
  used: Spellings,
  is_from_earlier_roll: Bool,
) {
  set_time_limit(3m)
  listed = address.spelled(used.listed)
  play_with_earlier_roll([copy listed], () => {
    campus = Campus()
    if is_from_earlier_roll { upgrade() } else { load_roll(roll_of([copy listed])) }
    join_at(address.spelled(used.joined))

    [saved] = on_roll() else panic("they aren't on the roll")
    since = checkpoint()
    anonymous().send(Server.reset.send_link(address.spelled(used.reset)))
    anonymous().send(Server.reset.set_password(code_at(saved, since), "a-password"))
    signed_in_at(address.spelled(used.signed_in)).send(campus.entering())

    again = address.spelled(used.again)
    expect invite_at(again) fails e and e.code == "taken"
    expect previewed(signed_in("admin"), roll_of([copy again]))
      == Changes { added: 0, dropped: 0, changed: 0 }
    load_roll(roll_of([again]))
    expect campus.volunteer_counts() == [1, 0, 0]
  })
}

// ## Data from an earlier release

test "someone who was wrongly off the roll signs in as they did, and is on it once it's loaded again" {
  play_with_earlier_roll([accented], () => {
    campus = Campus()
    join_at(ascii)
    upgrade()
    ida = signed_in_at(accented)
    load_roll(roll_of([accented]))
    ida.send(campus.entering())
    expect on_roll() == [ascii]
  })
}

test "accounts that turn out to share a mailbox keep their tickets, and one at most is on the roll" {
  play_with_earlier_roll([accented, ascii], () => {
    (campus, both): (Campus, List<Text>) = (Campus(), [accented, ascii])
    for address in both { _ = campus.earlier_volunteer(address) }
    has_roll = each(true, false)
    if has_roll { upgrade() }
    expect both.map(address => campus.part_of(signed_in_at(address)).ticket) == [some(1), some(2)]
    expect on_roll().size == if has_roll { 1 } else { 0 }

    listed = each(accented, ascii)
    load_roll(roll_of([listed]))
    expect on_roll() == [listed] and campus.report().tickets_removed == 1
    expect both.filter(address => campus.part_of(signed_in_at(address)).ticket is not none)
      == [listed]
  })
}

test "each of the accounts that share a mailbox signs in by its own spelling" {
  play(() => {
    campus = Campus()
    both: List<Text> = each(
      ["ann@example.com", "ann@ｅxample.com"],
      ["İpek@example.com", "i\u{307}pek@example.com"],
      ["zoë@example.com", "zoe\u{308}+2@example.com"],
    )

    for address in both { _ = campus.earlier_volunteer(address) }
    expect both.map(address => campus.part_of(signed_in_at(address)).ticket) == [some(1), some(2)]
  })
}

// The calls for volunteers that go out once the relay is up, if a question is posted while it's
// down and then `meanwhile` happens. Each is whether it says how to join.
fn calls_after(campus: Campus, meanwhile: fn()) -> List<Bool> {
  scenarios.set_peer("smtp", :down)
  _ = campus.post_another()
  meanwhile()
  wait(1m)
  scenarios.set_peer("smtp", :ok)
  since = checkpoint()
  wait(1h)
  since.outgoing_calls("MAIL").map(it => it.contains("To join"))
}

test "someone whom an admin listed again in their account's spelling stays on the roll, and is called once" {
  play_with_earlier_roll([accented, ascii], () => {
    campus = Campus()
    _ = campus.earlier_volunteer(ascii)
    upgrade()
    expect on_roll() == [ascii] and calls_after(campus, () => {}) == [false]
  })
}

test "a call that's waiting outlasts a load that respells its line" {
  play_with_earlier_roll([ascii], () => {
    campus = Campus()
    upgrade()
    expect calls_after(campus, () => load_roll(roll_of([ascii]))) == [true]
  })
}

test "a mailbox that was listed twice is matched again as accounts come and go" {
  play_with_earlier_roll([accented, ascii], () => {
    (_, admin) = (Campus(), signed_in("admin"))
    (invitee, other) = each((accented, ascii), (ascii, accented))
    invite_at(invitee)
    start(["ADMIN_EMAIL={other}"])
    upgrade()
    start(["ADMIN_EMAIL={each("al@example.com", "ida+2@bücher.example")}"])
    expect on_roll().size == 1
    admin.send(
      Server.people.withdraw(
        (everyone().first_where(it => it.is_invited) else panic("not listed")).id
      )
    )
    expect on_roll() == [other]
  })
}
