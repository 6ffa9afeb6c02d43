import test_tabs { open_tab }
import server/scenarios { anonymous, checkpoint }
import ./fixtures/accounts {
  join_by_form, joined, mailed_code, post_join, sign_in_by_form, signed_in,
}
import ./main { play }

test "signing in takes the right password, which its owner can change" with scenarios, test_tabs {
  play(() => {
    (_, tab) = (joined("ann"), open_tab("/"))
    sign_in_by_form(tab, "ann", "a-wrong-one")
    expect tab.is_visible("Those details don't match an account.")
    sign_in_by_form(tab, "ann", "a-password")
    tab.visit("/account")
    tab.type("Current password", "a-password")
    tab.type("New password", "another-password")
    tab.click("Change password")
    expect tab.is_visible("Your password has been changed.")
  })
}

test "nobody joins without the code that was mailed to their address" with scenarios {
  play(() => {
    since = checkpoint()
    _ = post_join("ann", none)
    expect post_join("bo", mailed_code("ann", since)).contains("That code is wrong")
    expect anonymous().send(Server.account.sign_in("bo@example.com", "a-password")) fails _
  })
}

test "the first forester gives their own name" with scenarios, test_tabs {
  play(() => {
    forester = signed_in("forester")
    tab = forester.open_tab("/account")
    tab.type("Your name", "Franz Huber")
    tab.click("Save name")
    expect forester.send(Server.account.me())
      == Me { name: "Franz Huber", is_forester: true, is_admitted: true, may_rename: true }
  })
}

test "only a forester is offered the list of people, and a sign-out clears every tab"
    with scenarios, test_tabs {
  play(() => {
    expect signed_in("forester").open_tab("/").is_visible("People")
    tab = open_tab("/")
    join_by_form(tab, "anna")
    expect tab.is_visible("Your account") and not tab.is_visible("People")
    open_tab("/").click("Sign out")
    expect tab.is_visible("Sign in") and not tab.is_visible("Your account")
  })
}
