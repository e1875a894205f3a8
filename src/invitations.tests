// An invitation that hasn't been accepted ends when its sender is disabled or demoted.
import test_tabs { css }
import server/scenarios { TestClient, anonymous, checkpoint, kill, start }
import ./account { mailed_code, signed_in }
import ./main { play }
import ./people { invited }
import ./reset
import ./roles { Role }

with scenarios, test_tabs

// Returns the code in their link.
fn invite(sender: TestClient, name: Str, role: Role = :moderator) -> Text {
  since = checkpoint()
  sender.send(Server.people.invite(name, "{name.lower_ascii()}@example.com", role))
  mailed_code(name, since)
}

fn accept(code: Str) -> Bool {
  anonymous().send(Server.reset.set_password(code, "a-password")) catch e {
    expect e.kind is :invalid
    return false
  }

  true
}

test "an administrator's invitations end with her, and People says whose they were" {
  play(() => {
    (admin, (cy, _)) = (signed_in("admin"), invited("Cy", :administrator))
    (dee, eve) = (invite(cy, "Dee", :administrator), invite(cy, "Eve"))
    expect accept(invite(cy, "Flo"))
    (gus, office) = (invite(admin, "Gus"), admin.open_tab("/people"))

    (removing, restoring) = each(("Disable", "Enable"), ("Make moderator", "Make administrator"))
    for control in ["Change cy@example.com", removing] { office.click(control) }
    expect not accept(dee) and not accept(eve)
    expect office.is_visible("The invitations to Dee and Eve were withdrawn.")
    expect office.texts(css(".person small"))
      == ["admin@example.com", "cy@example.com", "flo@example.com", "gus@example.com"]

    for control in ["Change cy@example.com", restoring] { office.click(control) }
    expect not accept(dee) and not accept(eve)
    expect signed_in("flo").send(Server.account.me()).name == "Flo"
    expect accept(gus) and accept(invite(admin, "Dee"))
  })
}

test "an invitation belongs to whoever sent it last, even after a restart" {
  play(() => {
    (admin, (cy, cy_id)) = (signed_in("admin"), invited("Cy", :administrator))
    (is_last_by_cy, role) = (each(false, true), each(Role.all))
    first = invite(if is_last_by_cy { admin } else { cy }, "Dee", role)
    last = invite(if is_last_by_cy { cy } else { admin }, "Dee", role)
    kill()
    start([])
    _ = admin.send(Server.people.set_disabled(cy_id, true))
    expect not accept(first) and accept(last) == not is_last_by_cy
  })
}
