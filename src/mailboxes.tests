import server/scenarios { anonymous, checkpoint }
import ./account { code_at, signed_in }
import ./main { play }
import ./people

with scenarios

// Asks for a code at this address, and enters it.
fn join_at(address: Str) {
  since = checkpoint()
  anonymous().send(Server.account.join("Someone", address, "a-password", none))
  anonymous().send(Server.account.join("Someone", address, "a-password", code_at(address, since)))
}

fn invite_at(address: Str) {
  signed_in("admin").send(Server.people.invite("Someone", address, :member))
}

// An address is put together from these, so the test knows its mailbox without parsing it.
type Owner = ann | ann2
type Domain = com | org

table Tag | text: Str {
  plain   | ""
  empty   | "+"
  number  | "+2"
  double  | "+x+y"
}

type Way = joins | is_invited

data Arrival {
  way: Way,
  owner: Owner,
  tag: Tag,
  domain: Domain,
  is_upper: Bool,
  is_then_disabled: Bool,
}

type Arrivals = List<Arrival> where it.size <= 5

test "however people arrive, each mailbox gets its first account and no other" (
  arrivals: Arrivals,
) {
  set_time_limit(3m)
  play(() => {
    admin = signed_in("admin")
    var first_at = Map<(Owner, Domain), Text>()
    for Arrival { way, owner, tag, domain, is_upper, is_then_disabled } in arrivals {
      address = "{owner.name}{tag.text}@example.{domain.name}"
      typed = if is_upper { address.upper_ascii() } else { copy address }
      _ = (if way is :joins { join_at(typed) } else { invite_at(typed) }) catch e {
        expect first_at.has((owner, domain)) and e.code is some("taken" | "invited")
      }

      _ = first_at.get_or_insert((owner, domain), address)
      accounts = admin.send(Server.people.list()).filter(person => person.may_change)
      expect accounts.map(person => person.email.lower_ascii()) == first_at.values()
      if is_then_disabled and accounts.last() is some(newest) {
        admin.send(Server.people.set_disabled(newest.id, true))
      }
    }
  })
}
