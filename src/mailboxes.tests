import tasks
import server/scenarios { anonymous, checkpoint, start, wait }
import ./account
import ./helpers/accounts { id_of, invite_at, join_at, joined, post_join, signed_in }
import ./helpers/inboxes { mailed_code }
import ./main { play }
import ./people
import ./reset

with scenarios

fn addresses() -> List<Text> {
  signed_in("admin").send(Server.people.list()).map(person => copy person.email)
}

test "a mailbox that has an account is refused, and one that's only like it isn't" {
  play(() => {
    _ = joined("ann")
    expect join_at("Ann+2@Example.com") fails e and e.code == "taken"
    expect invite_at("ann+x+y@example.com") fails e and e.code == "taken"
    for address in ["ann2@example.com", "ann@example.org"] { join_at(address) }
    expect addresses()
      == ["admin@example.com", "ann@example.com", "ann2@example.com", "ann@example.org"]
  })
}

test "case is ignored in any script" {
  expect key("ÉLODIE+Ü@MÜLLER.de") == key("élodie@müller.de")
  expect key("élodie@müller.de") != key("elodie@müller.de")
}

test "an address with a tag is mailed as it's written, and holds its mailbox" {
  play(() => {
    bo = joined("bo+lot")
    since = checkpoint()
    bo.send(Server.reset.send_link("bo+lot@example.com"))
    _ = mailed_code("bo+lot", since)
    expect since.outgoing_calls("MAIL").size == 1
    expect join_at("bo@example.com") fails e and e.code == "taken"
  })
}

test "an invitation can be sent again, and holds its mailbox until it's withdrawn" {
  play(() => {
    admin = signed_in("admin")
    links = [1, 2].map(_ => {
      since = checkpoint()
      invite_at("cy@example.com")
      mailed_code("cy", since)
    })

    expect links[0] != links[1]
    since = checkpoint()
    expect invite_at("cy+2@example.com") fails e and e.code == "taken"
    wait(1m)
    expect since.outgoing_calls("MAIL").is_empty()
    admin.send(Server.people.withdraw(id_of(admin, "cy")))
    invite_at("cy+2@example.com")
    expect addresses() == ["admin@example.com", "cy+2@example.com"]
  })
}

// What someone is told as they ask for a code, enter a wrong one, and enter the right one.
fn told_on_joining(name: Str) -> List<(Int, Text)> {
  since = checkpoint()
  replies = [
    post_join(name, none),
    post_join(name, "k7qm-2x9d-ht4b"),
    post_join(name, mailed_code(name, since)),
  ]
  replies.map(reply => (reply.status(), copy reply.body))
}

test "it's refused just as the address itself is, and only the code's holder is told" {
  play(() => {
    admin = signed_in("admin")
    (is_invited, is_disabled) = (each(false, true), each(false, true))
    if is_invited { invite_at("ann@example.com") } else { join_at("ann@example.com") }
    admin.send(Server.people.set_disabled(id_of(admin, "ann"), is_disabled))
    wait(1m)
    told = told_on_joining("ann+2")
    expect told == told_on_joining("ann") and told[..2] == told_on_joining("bo+2")[..2]

    if not is_invited or is_disabled {
      expect invite_at("ann@example.com") fails in_use
        and invite_at("ann+2@example.com") fails e
        and e == in_use
    }
  })
}

test "of several who join or are invited at one mailbox at once, one gets an account" {
  play(() => {
    (admin, since) = (signed_in("admin"), checkpoint())
    for n in 0..3 { _ = post_join("ann+{n}", none) }
    codes = List.filled_by(3, n => mailed_code("ann+{n}", since))
    replies = tasks.map_index(5, n => if n < 3 {
      post_join("ann+{n}", codes[n])
    } else {
      admin.post_call(Server.people.invite("Ann", "ann+{n}@example.com", :member))
    })

    expect replies.count(reply => reply.status() == 200) == 1
      and replies.all(reply => reply.status() < 500)
    expect addresses().size == 2
  })
}

test "ADMIN_EMAIL may share a mailbox, and accounts that share one work as any others do" {
  play(() => {
    invite_at("cy@example.com")
    start(["ADMIN_EMAIL=cy+admin@example.com"])
    since = checkpoint()
    signed_in("cy+admin").send(Server.people.invite("Cy", "cy@example.com", :member))
    anonymous().send(Server.reset.set_password(mailed_code("cy", since), "a-password"))
    expect signed_in("cy").send(Server.account.me())?.name == "Cy"
    expect join_at("cy+3@example.com") fails e and e.code == "taken"
  })
}

// An address is put together from these, so the test knows its mailbox without parsing it.
table Owner | text: Str {
  ann       | "ann"
  ann2      | "ann2"
  accented  | "änn"
}

table Domain | text: Str     | in_ascii: Str {
  com        | "example.com" | "example.com"
  org        | "example.org" | "example.org"
  accented   | "exämple.com" | "xn--exmple-cua.com"
}

table Tag | text: Str {
  plain   | ""
  empty   | "+"
  number  | "+2"
  double  | "+x+y"
}

type Way = joins | is_invited

data Arrival {
  way: Way,
  owner: Owner,
  tag: Tag,
  domain: Domain,
  is_upper: Bool,
  is_in_ascii: Bool,
  is_decomposed: Bool,
  is_then_disabled: Bool,
}

type Arrivals = List<Arrival> where it.size <= 5

test "however people arrive, each mailbox gets its first account and no other" (
  arrivals: Arrivals,
) {
  set_time_limit(3m)
  play(() => {
    admin = signed_in("admin")
    var first_at = Map<(Owner, Domain), Text>()
    for Arrival {
      way,
      owner,
      tag,
      domain,
      is_upper,
      is_in_ascii,
      is_decomposed,
      is_then_disabled,
    } in arrivals {
      address = "{owner.text}{tag.text}@{if is_in_ascii { domain.in_ascii } else { domain.text }}"
      cased = if is_upper { unicode.upper(address) } else { copy address }
      typed = if is_decomposed { unicode.nfd(cased) } else { cased }
      _ = (if way is :joins { join_at(typed) } else { invite_at(typed) }) catch e {
        expect first_at.has((owner, domain))
        expect e.code is some("taken" | "invited") or e.message == "That account has been disabled."
      }

      _ = first_at.get_or_insert((owner, domain), address)
      accounts = admin.send(Server.people.list()).filter(person => person.may_change)
      expect accounts.map(person => unicode.nfc(unicode.lower(person.email))) == first_at.values()
      if is_then_disabled and accounts.last() is some(newest) {
        admin.send(Server.people.set_disabled(newest.id, true))
      }
    }
  })
}
