import test_tabs { open_tab }
import server/scenarios { anonymous, checkpoint }
import ./helpers/accounts { join_by_form, joined, post_join, sign_in_by_form }
import ./helpers/inboxes { mailed_code }
import ./main { play }

test "signing in takes the right password, which its owner can change" with scenarios, test_tabs {
  play(() => {
    (_, tab) = (joined("ann"), open_tab("/sign-in"))
    sign_in_by_form(tab, "ann@example.com", "a-wrong-one")
    expect tab.is_visible("Those details don't match an account.")
    sign_in_by_form(tab, "ann@example.com")
    tab.visit("/account")
    tab.type("Current password", "a-password")
    tab.type("New password", "another-password")
    tab.click("Change password")
    expect tab.is_visible("Your password has been changed.")
  })
}

test "a newcomer joins from the page, and is signed in" with scenarios, test_tabs {
  play(() => {
    tab = open_tab("/sign-in")
    join_by_form(tab, "ann")
    expect tab.is_visible("Sign out") and tab.address() == "/"
  })
}

test "nobody joins without the code that was mailed to their address" with scenarios {
  play(() => {
    since = checkpoint()
    _ = post_join("ann", none)
    expect post_join("bo", mailed_code("ann", since)).contains("That code is wrong")
    expect anonymous().send(Server.account.sign_in("bo@example.com", "a-password")) fails _
  })
}

test "one mailbox can't join twice" with scenarios {
  play(() => {
    (_, since) = (joined("ann"), checkpoint())
    _ = post_join("ann+2", none)
    expect post_join("ann+2", mailed_code("ann+2", since)).contains("already has an account")
  })
}
