import tasks
import test_tabs { css }
import server/scenarios { anonymous, checkpoint, kill, start }
import ./account
import ./helpers/accounts { id_of, invite, invited, mailed_code, signed_in }
import ./main { play }
import ./people
import ./reset

test "an administrator invites another, demotes, disables and enables them"
    with scenarios, test_tabs {
  play(() => {
    (office, since) = (signed_in("admin").open_tab("/guide"), checkpoint())
    office.click("People")
    office.type("Their name", "ann")
    office.type("Their email", "ann@example.com")
    office.type("Their role", "Administrator")
    office.click("Invite")
    anonymous().send(Server.reset.set_password(mailed_code("ann", since), "a-password"))

    ann = signed_in("ann")
    expect ann.send(Server.people.list()).size == 2
    office.click("Change ann@example.com")
    office.click("Make moderator")
    expect ann.send(Server.people.list()) fails e and e.kind is :forbidden
    office.click("Change ann@example.com")
    office.click("Disable")
    expect ann.send(Server.people.list()) fails e and e.kind is :signed_out
    expect anonymous().send(Server.account.sign_in("ann@example.com", "a-password")) fails _
    office.click("Change ann@example.com")
    office.click("Enable")
    expect signed_in("ann").send(Server.account.me()).role is :moderator
  })
}

test "a moderator can't invite anyone, give a role or disable an account" with scenarios {
  play(() => {
    ((ann, ann_id), (_, bo_id)) = (invited("ann"), invited("bo"))
    inviting = Server.people.invite("cy", "cy@example.com", :moderator)
    expect ann.send(inviting) fails e and e.kind is :forbidden
    expect ann.send(Server.people.set_role(ann_id, :administrator)) fails e and e.kind is :forbidden
    expect ann.send(Server.people.set_disabled(bo_id, true)) fails e and e.kind is :forbidden
  })
}

test "an admin can disable another, even the first, but not themselves" with scenarios {
  play(() => {
    ((ann, ann_id), first) = (invited("ann", :administrator), signed_in("admin"))
    _ = ann.send(Server.people.set_disabled(id_of(ann, "admin"), true))
    expect first.send(Server.people.list()) fails e and e.kind is :signed_out
    expect ann.send(Server.people.set_disabled(ann_id, true)) fails e and e.kind is :forbidden
  })
}

test "withdrawing an invitation ends its link, and frees its name and its address"
    with scenarios, test_tabs {
  play(() => {
    admin = signed_in("admin")
    (code, office) = (invite(admin, "Ann"), admin.open_tab("/people"))
    office.click("Change ann@example.com")
    office.click("Withdraw the invitation")
    expect office.texts(css(".person small")) == ["admin@example.com"]
    expect anonymous().send(Server.reset.set_password(code, "a-password")) fails e
      and e.kind is :invalid

    (ann, _) = invited("Ann")
    expect ann.send(Server.account.me()).name == "Ann"
  })
}

test "an invitation is either accepted or withdrawn, even if both happen at once" with scenarios {
  play(() => {
    admin = signed_in("admin")
    (code, id) = (invite(admin, "Ann"), id_of(admin, "ann"))
    (accepting, withdrawing) = simulate(
      only: [],
      () => tasks.all(
        () => anonymous().post_call(Server.reset.set_password(code, "a-password")).status(),
        () => admin.post_call(Server.people.withdraw(id)).status(),
      ),
    )

    expect (accepting, withdrawing) is (200, 409) | (400, 200)
    names = admin.send(Server.people.list()).map(it => it.name).sorted()
    expect names.join(" ") == if accepting == 200 { "Admin Ann" } else { "Admin" }
  })
}

test "someone who has accepted can't be withdrawn, or invited again under another name"
    with scenarios {
  play(() => {
    (admin, (ann, ann_id)) = (signed_in("admin"), invited("Ann"))
    expect admin.post_call(Server.people.withdraw(ann_id)).status() == 409
    expect admin.post_call(Server.people.invite("Amy", "ann@example.com", :administrator)).status()
      == 409
    expect ann.send(Server.account.me()) == account.Me { name: "Ann", role: :moderator }
  })
}

test "of two administrators who remove each other at once, one is left" with scenarios {
  play(() => {
    ((ann, ann_id), first) = (invited("ann", :administrator), signed_in("admin"))
    (admins, ids) = ([ann, copy first], [ann_id, id_of(first, "admin")])
    removals = if each(true, false) {
      ids.map(id => Server.people.set_disabled(id, true))
    } else {
      ids.map(id => Server.people.set_role(id, :moderator))
    }

    has_won = simulate(only: [], () => {
      tasks.map_index(2, i => admins[i].post_call(removals[1 - i]).status() == 200)
    })

    expect has_won[0] != has_won[1]
    expect admins.map(it => it.post_call(Server.people.list()).status() == 200) == has_won
  })
}

test "an administrator who is added by a new setting doesn't take a colleague's name"
    with scenarios {
  play(() => {
    kill()
    start(["ADMIN_EMAIL=new@example.com"])
    expect signed_in("new").send(Server.people.list()).map(it => it.name).sorted()
      == ["Admin", "Admin 2"]
  })
}
