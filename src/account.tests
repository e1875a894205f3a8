import test_tabs { css, open_tab }
import server/scenarios { TestClient, anonymous, checkpoint, consistently }
import ./helpers/accounts { joined, sign_in_by_form, signed_in }
import ./helpers/requests { admin_with_guide, revise }
import ./main { play }
import ./people
import ./reset

test "signing in takes the right password, which its owner can change" with scenarios, test_tabs {
  play(() => {
    (_, tab) = (joined("ann"), open_tab("/"))
    sign_in_by_form(tab, "ann", "a-wrong-one")
    expect tab.is_visible("Those details don't match an account.")
    sign_in_by_form(tab, "ann", "a-password")
    tab.visit("/account")
    tab.type("Current password", "a-password")
    tab.type("New password", "another-password")
    tab.click("Change password")
    expect tab.is_visible("Your password has been changed.")
  })
}

// This doesn't read `anyone_may_join`, so that it fails if that is ever turned on.
test "a stranger can't join, and isn't mailed anything" with scenarios, test_tabs {
  play(() => {
    since = checkpoint()
    joining = Server.account.join("bo", "bo@example.com", "a-password", each(none, some("123456")))
    expect anonymous().send(joining) fails e and e.message == "You need an invitation to join."
    anonymous().send(Server.reset.send_link("bo@example.com"))
    expect anonymous().send(Server.account.sign_in("bo@example.com", "a-password")) fails e
      and e.message == "Those details don't match an account."

    // Ann's invitation shows that mail is going out.
    _ = joined("ann")
    expect consistently(20s, () => since.outgoing_calls("MAIL").size == 1)
    expect signed_in("admin").send(Server.people.list()).map(it => it.name).sorted()
      == ["Admin", "ann"]
    expect open_tab("/").texts(css("button")) == ["Sign in"]
  })
}

test "someone changes the name that the team sees" with scenarios, test_tabs {
  play(() => {
    admin = signed_in("admin")
    tab = admin.open_tab("/account")
    tab.type("Your name", "Ada")
    tab.click("Change name")
    expect admin.send(Server.account.me()).name == "Ada"
  })
}

test "nobody takes a colleague's name, or is invited under it" with scenarios {
  play(() => {
    (admin, _, bo) = (signed_in("admin"), joined("ann"), joined("bo"))
    expect bo.send(Server.account.rename(Edit.of("bo", each("ann", "ANN ", "a\u{200b}nn")))) fails e
      and e.message == "Someone on the team already has that name."
    expect admin.send(Server.people.invite("Ann", "another@example.com", :moderator)) fails e
      and e.message == "Someone on the team already has that name."
    expect bo.send(Server.account.rename(Edit.of("bo", "Bo"))) == "Bo"
  })
}

test "nobody takes a name that's drawn as a colleague's, or as nothing" with scenarios {
  play(() => {
    (admin, _, bo) = (signed_in("admin"), joined("Ann"), joined("Bo"))

    // The first is "nnA", written from right to left.
    name: UserName =
      each("\u{202e}nnA\u{202c}", "Ann\u{2800}", "Ann\u{1}", "𝖠𝗇𝗇", "\u{200e}", "\u{3164}")
    expect bo.send(Server.account.rename(Edit.of("Bo", name))) fails e and e.kind is :invalid
    expect admin.send(Server.people.invite(name, "another@example.com", :moderator)) fails e
      and e.kind is :invalid
  })
}

test "nobody takes a name that mixes alphabets, or is invited under it" with scenarios, test_tabs {
  play(() => {
    (admin, _, bo) = (signed_in("admin"), joined("Ann"), joined("Bo"))
    name: UserName = each("\u{410}nn", "\u{391}nn", "Анна Lee")
    why = "A name can have letters from only one of the Latin, Greek and Cyrillic alphabets."
    tab = bo.open_tab("/account")
    tab.type("Your name", name)
    tab.click("Change name")
    expect bo.send(Server.account.me()).name == "Bo" and tab.is_visible(why)
    expect admin.send(Server.people.invite(name, "another@example.com", :moderator)) fails e
      and e.message == why
    expect admin.send(Server.people.list()).size == 3
  })
}

test "a name may be in any one alphabet, with other scripts, and the guide's names may mix them"
    with scenarios {
  play(() => {
    (admin, bo) = (admin_with_guide(), joined("Bo"))
    name: UserName = each("Анна", "Zoë 2", "Νίκος", "山田 Taro")
    expect bo.send(Server.account.rename(Edit.of("Bo", name))) == name
    _ = bo.send(Server.account.rename(Edit.of(name, "Bo")))
    expect admin.send(Server.people.invite(name, "another@example.com", :moderator)) succeeds
    expect revise(admin, it => { it.factors[0].name = "Harm (вред)" }) succeeds
  })
}

// Ann and Bo are on the team, and so is Di, who is called "Mod 12".
fn admin_and_bo() -> (TestClient, TestClient) {
  (admin, _, bo, di) = (signed_in("admin"), joined("Ann"), joined("Bo"), joined("Di"))
  _ = di.send(Server.account.rename(Edit.of("Di", "Mod 12")))
  (admin, bo)
}

test "a name that's blank, sets the direction of text or is a colleague's is refused for that"
    with scenarios {
  play(() => {
    ((admin, bo), since) = (admin_and_bo(), checkpoint())
    refused: List<(List<UserName>, Text)> = [
      (
        ["Ann\u{fffc}", "Ann\u{fff9}", "Ann\u{1d159}", "Ann."],
        "Someone on the team already has that name.",
      ),
      (["\u{fffc}", "\u{fffb}", "🤬"], "A name needs a letter or a digit."),
      (
        ["Mod \u{200f}2\u{200f}1", "Mod \u{61c}2\u{61c}1"],
        "That name has hidden characters in it. Type it afresh.",
      ),
    ]

    for (names, why) in refused {
      for name in names {
        expect bo.send(Server.account.rename(Edit.of("Bo", name))) fails e and e.message == why
        expect admin.send(Server.people.invite(name, "another@example.com", :moderator)) fails e
          and e.message == why
      }
    }

    expect bo.send(Server.account.me()).name == "Bo"
    expect consistently(20s, () => since.outgoing_calls("MAIL").is_empty())
  })
}

test "a name may differ by a digit or an accent, and have signs in it, and so may the guide's"
    with scenarios {
  play(() => {
    (admin, bo) = admin_and_bo()
    names: List<UserName> = [
      "Bo",
      "Mod 21",
      "Ann 2",
      "Ánn",
      "O’Brien",
      "עדי 12",
      "山田 Taro",
      "Bo 👩\u{200d}💻",
    ]
    for at in 1..names.size {
      expect bo.send(Server.account.rename(Edit.of(names[at - 1], names[at]))) == names[at]
    }

    // A sign alone is still enough to tell two of the guide's names apart.
    _ = admin_with_guide()
    expect revise(admin, it => { it.ladder[1].name = "Warning+" }) succeeds
  })
}

test "a name may look like a colleague's, if its letters or their order differ" with scenarios {
  play(() => {
    (ann, bo) = (joined("Ann"), joined("Bo"))
    _ = ann.send(Server.account.rename(Edit.of("Ann", "עדי 12")))
    expect bo.send(Server.account.rename(Edit.of("Bo", "Adrnin"))) == "Adrnin"
    expect bo.send(Server.account.rename(Edit.of("Adrnin", "12 עדי"))) == "12 עדי"
    expect bo.send(Server.account.rename(Edit.of("12 עדי", each("עדי12", "Admin.")))) fails e
      and e.message == "Someone on the team already has that name."
  })
}
