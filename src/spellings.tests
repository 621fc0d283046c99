// An address is one mailbox however it's spelled, also in data that an earlier release saved.
import server/scenarios { TestClient, anonymous, checkpoint, start }
import ./account { code_at, signed_in, signed_in_at }
import ./campus { Campus }
import ./mailboxes { invite_at, join_at }
import ./main { play, play_with_upgrade, upgrade_with_roll }
import ./people { Person }
import ./profile
import ./reset
import ./roll { load_roll, upload }

with scenarios

const accented = "ida@bücher.example"
const ascii = "ida@xn--bcher-kva.example"

fn roll_of(addresses: [Text]) -> Text {
  "email,group,buildings\n" + addresses.map(address => "{address},student,Library\n").join("")
}

fn everyone() -> List<Person> { signed_in("admin").send(Server.people.list()) }

fn on_roll() -> List<Text> {
  everyone().filter(it => it.is_on_roll == true).map(it => copy it.email)
}

test "someone on the roll volunteers, whichever form of their domain they joined with" {
  play(() => {
    campus = Campus()
    load_roll(roll_of([each(accented, ascii)]))
    join_at(each(accented, ascii))
    signed_in_at(each(accented, ascii)).send(campus.entering())
    expect campus.volunteer_counts() == [1, 0, 0]
  })
}

test "another spelling gets no second account, but an address without the accent is another's" {
  play(() => {
    _ = Campus()
    if each(true, false) { load_roll(roll_of([accented])) }
    join_at(accented)
    for address in [ascii, "ida+2@bücher.example"] {
      expect join_at(address) fails e and e.code == "taken"
      expect invite_at(address) fails e and e.code == "taken"
    }

    join_at("ida@bucher.example")
  })
}

test "a roll can't list two spellings of one address" {
  play(() => {
    _ = Campus()
    preview = signed_in("admin").send(Server.roll.preview(upload(roll_of([accented, ascii]))))
    expect preview is :refused(refusal) and refusal.problems.map(it => it.line) == [3]
  })
}

// ## Data from an earlier release

test "someone who was wrongly off the roll signs in as they did, and is on it once it's loaded again" {
  play_with_upgrade(() => {
    campus = Campus()
    join_at(ascii)
    upgrade_with_roll([accented])
    ida = signed_in_at(accented)
    load_roll(roll_of([accented]))
    ida.send(campus.entering())
    expect on_roll() == [ascii]
  })
}

// An earlier release let them join at any spelling. Only ADMIN_EMAIL still does.
fn earlier_volunteer(campus: Campus, address: Str) -> TestClient {
  start(["ADMIN_EMAIL={address}"])
  signed_in("admin")
    .send(Server.people.set_role((everyone().last() else panic("just added")).id, :member))
  member = signed_in_at(address)
  member.send(Server.profile.choose_group(:student))
  member.send(Server.profile.set_building(campus.library, true))
  member.send(campus.entering())
  member
}

test "accounts that turn out to share a mailbox keep their tickets, and one at most is on the roll" {
  play_with_upgrade(() => {
    (campus, both): (Campus, List<Text>) = (Campus(), [accented, ascii])
    for address in both { _ = earlier_volunteer(campus, address) }
    has_roll = each(true, false)
    if has_roll { upgrade_with_roll(both) }
    expect both.map(address => campus.part_of(signed_in_at(address)).ticket) == [some(1), some(2)]
    expect on_roll().size == if has_roll { 1 } else { 0 }

    listed = each(accented, ascii)
    load_roll(roll_of([listed]))
    expect on_roll() == [listed] and campus.report().tickets_removed == 1
    expect both.filter(address => campus.part_of(signed_in_at(address)).ticket is not none)
      == [listed]
  })
}
