import test_tabs { css, open_tab }
import server/scenarios { anonymous, checkpoint, consistently }
import ./helpers/accounts { joined, sign_in_by_form, signed_in }
import ./main { play }
import ./people
import ./reset

test "signing in takes the right password, which its owner can change" with scenarios, test_tabs {
  play(() => {
    (_, tab) = (joined("ann"), open_tab("/"))
    sign_in_by_form(tab, "ann", "a-wrong-one")
    expect tab.is_visible("Those details don't match an account.")
    sign_in_by_form(tab, "ann", "a-password")
    tab.visit("/account")
    tab.type("Current password", "a-password")
    tab.type("New password", "another-password")
    tab.click("Change password")
    expect tab.is_visible("Your password has been changed.")
  })
}

test "a stranger can't join, and isn't mailed anything" with scenarios, test_tabs {
  play(() => {
    since = checkpoint()
    joining = Server.account.join("bo", "bo@example.com", "a-password", each(none, some("123456")))
    expect anonymous().send(joining) fails e and e.message == "You need an invitation to join."
    anonymous().send(Server.reset.send_link("bo@example.com"))
    expect anonymous().send(Server.account.sign_in("bo@example.com", "a-password")) fails e
      and e.message == "Those details don't match an account."

    // Ann's invitation shows that mail is going out.
    _ = joined("ann")
    expect consistently(20s, () => since.outgoing_calls("MAIL").size == 1)
    expect signed_in("admin").send(Server.people.list()).map(it => it.name).sorted()
      == ["Admin", "ann"]
    expect open_tab("/").texts(css("button")) == ["Sign in"]
  })
}

test "someone changes the name that the team sees" with scenarios, test_tabs {
  play(() => {
    admin = signed_in("admin")
    tab = admin.open_tab("/account")
    tab.type("Your name", "Ada")
    tab.click("Change name")
    expect admin.send(Server.account.me()).name == "Ada"
  })
}
