// Who is asked to volunteer, once there's a roll.
import test_tabs { open_tab }
import server/scenarios { Checkpoint, checkpoint, kill, wait }
import ./helpers/accounts { id_of, invited, join_by_form, joined, post_join, signed_in }
import ./helpers/campus { added_building, library_terms }
import ./helpers/inboxes { call_subject, mailed_code }
import ./helpers/rolls { load_roll, roll_a, roll_b, two_buildings }
import ./main { play, play_with_earlier_calls, upgrade }
import ./manage
import ./people
import ./profile

with scenarios, test_tabs

// Checks that these people have had one call each, that just the `newcomers` were told how to join,
// and that no other mail has gone out.
fn expect_calls(since: Checkpoint, members: [Text], newcomers: [Text]) {
  wait(30s)
  mails = since.outgoing_calls("MAIL")
  expect mails.size == members.size + newcomers.size
  for name in members + newcomers {
    // An address is mailed in the case that the roll has it.
    theirs = mails.filter(it => it.text.lower_ascii().starts_with("mail {name}@example.com"))
    expect theirs.map(it => it.header("subject")) == [call_subject]
    expect theirs[0].contains("To join") == newcomers.has(name)
  }
}

test "a call goes once to each person whom the roll lists for the building, unless they're disabled" {
  play(() => {
    ((library, _), (mo, _), admin) = (two_buildings(), invited("mo", :manager), signed_in("admin"))
    for name in ["ann+lot", "bo", "cy", "di", "ed", "hal"] {
      joined(name).send(Server.profile.set_building(library, true))
    }

    admin.send(Server.people.set_disabled(id_of(admin, "di"), true))
    since = checkpoint()
    load_roll(roll_a)
    _ = mo.send(Server.manage.post(library_terms(library)))
    expect_calls(since, members: ["ann+lot", "bo", "cy"], newcomers: ["flo"])

    // Hal is now listed for the library, but a load sends no call.
    load_roll(roll_b)
    expect_calls(since, members: ["ann+lot", "bo", "cy"], newcomers: ["flo"])
  })
}

test "a newcomer who does as their call says can volunteer" {
  play(() => {
    ((library, _), (mo, _), since) = (two_buildings(), invited("mo", :manager), checkpoint())
    load_roll(roll_a)
    id = mo.send(Server.manage.post(library_terms(library)))
    wait(30s)
    call = since.outgoing_calls("MAIL flo@example.com")[0]
    for words in [
      "https://app.example/questions/{id}",
      "Sign in to volunteer",
      "Create an account",
    ] {
      expect call.contains(words)
    }

    tab = open_tab("/questions/{id}")
    tab.click("Sign in to volunteer")
    join_by_form(tab, "flo")
    tab.click("Volunteer")
    expect tab.is_visible("You're in the draw")
  })
}

test "a call that has waited goes by the roll and the accounts as they are when it's sent" {
  play(() => {
    ((library, _), (mo, _)) = (two_buildings(), invited("mo", :manager))
    for name in ["bo", "cy"] {
      joined(name).send(Server.profile.set_building(library, true))
    }

    had_roll = each(true, false)
    if had_roll { load_roll(roll_a) }
    asked_at = checkpoint()
    _ = post_join("flo+x", none)
    code = mailed_code("flo+x", asked_at)

    scenarios.set_peer("smtp", :down)
    _ = mo.send(Server.manage.post(library_terms(library)))
    expect post_join("flo+x", code).status() == 200
    load_roll(roll_b)
    wait(1m)
    scenarios.set_peer("smtp", :ok)
    since = checkpoint()
    wait(1h)
    if had_roll {
      expect_calls(since, members: ["cy", "flo+x"], newcomers: ["ann", "di"])
    } else {
      expect_calls(since, members: ["cy"], newcomers: [])
    }
  })
}

test "the calls that an earlier release left waiting go out once" {
  play_with_earlier_calls(["bo@example.com", "flo@example.com"], () => {
    (library, (mo, _), _) = (added_building("Library"), invited("mo", :manager), joined("bo"))
    load_roll(
      "email,group,buildings\nbo@example.com,student,Library\nflo@example.com,staff,Library"
    )
    scenarios.set_peer("smtp", :down)
    _ = mo.send(Server.manage.post(library_terms(library)))
    kill()

    scenarios.set_peer("smtp", :ok)
    since = checkpoint()
    upgrade()
    wait(1h)
    expect_calls(since, members: ["bo"], newcomers: ["flo"])
  })
}
