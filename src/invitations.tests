// An invitation that hasn't been accepted ends when its sender is disabled or demoted.
import tasks
import test_tabs { css }
import server/rules
import server/saved_state
import server/scenarios {
  TestClient, anonymous, checkpoint, consistently, kill, main_host, start, wait,
}
import ./account
import ./helpers/accounts { id_of, invite, invited, signed_in }
import ./main { play }
import ./people
import ./reset
import ./roles { Role }
import ./state { database }

with scenarios, test_tabs

fn accept(code: Str) -> Bool {
  anonymous().send(Server.reset.set_password(code, "a-password")) catch e {
    expect e.kind is :invalid
    return false
  }

  true
}

fn remove(admin: TestClient, id: Str, is_disabling: Bool) {
  if is_disabling {
    _ = admin.send(Server.people.set_disabled(id, true))
  } else {
    _ = admin.send(Server.people.set_role(id, :moderator))
  }
}

fn names_listed(admin: TestClient) -> Text {
  admin.send(Server.people.list()).map(it => it.name).sorted().join(" ")
}

test "an administrator's invitations end with her, and People says whose they were" {
  play(() => {
    (admin, (cy, _)) = (signed_in("admin"), invited("Cy", :administrator))
    (dee, eve) = (invite(cy, "Dee", :administrator), invite(cy, "Eve"))
    expect accept(invite(cy, "Flo"))
    (gus, office) = (invite(admin, "Gus"), admin.open_tab("/people"))

    (removing, restoring) = each(("Disable", "Enable"), ("Make moderator", "Make administrator"))
    for control in ["Change cy@example.com", removing] { office.click(control) }
    expect not accept(dee) and not accept(eve)
    expect office.is_visible("The invitations to Dee and Eve were withdrawn.")
    expect office.texts(css(".person small"))
      == ["admin@example.com", "cy@example.com", "flo@example.com", "gus@example.com"]

    for control in ["Change cy@example.com", restoring] { office.click(control) }
    expect not accept(dee) and not accept(eve)
    expect signed_in("flo").send(Server.account.me()).name == "Flo"
    expect accept(gus) and accept(invite(admin, "Dee"))
  })
}

test "an invitation belongs to whoever sent it last, even after a restart" {
  play(() => {
    (admin, (cy, cy_id)) = (signed_in("admin"), invited("Cy", :administrator))
    (is_last_by_cy, role) = (each(false, true), each(Role.all))
    first = invite(if is_last_by_cy { admin } else { cy }, "Dee", role)
    last = invite(if is_last_by_cy { cy } else { admin }, "Dee", role)
    kill()
    start([])
    _ = admin.send(Server.people.set_disabled(cy_id, true))
    expect not accept(first) and accept(last) == not is_last_by_cy
  })
}

test "a withdrawn invitation only comes back if another administrator sends it again" {
  play(() => {
    (admin, (cy, cy_id)) = (signed_in("admin"), invited("Cy", :administrator))
    _ = invite(cy, "Dee")
    office = admin.open_tab("/people")
    for control in ["Change cy@example.com", "Disable"] { office.click(control) }
    wait(1m)
    expect office.is_visible("The invitation to Dee was withdrawn.")

    // Dee can't have a new link mailed to her, either.
    since = checkpoint()
    anonymous().send(Server.reset.send_link("dee@example.com"))
    expect consistently(20s, () => since.outgoing_calls("MAIL").is_empty())

    code = invite(admin, "Dee")
    expect admin.send(Server.people.set_role(cy_id, :moderator)).is_empty() and accept(code)
  })
}

// Leaves the data as a release that didn't save senders would have.
fn forget_senders() {
  kill()
  main_host().run_function(() => {
    with saved_state.Store = database.open(state.store_options) {
      database.change(rules.no_caller(), (db, _) => {
        for id in db.inviters.all().keys() { db.inviters.remove(id) }
      })
    }
  })

  start([])
}

test "an invitation with no known sender ends when any administrator is disabled or demoted" {
  play(() => {
    (admin, (_, cy_id)) = (signed_in("admin"), invited("Cy", :administrator))
    (_, ann_id) = invited("Ann")
    (dee, _) = (invite(admin, "Dee"), invite(admin, "Eve", :administrator))
    (flo, _) = (invite(admin, "Flo"), invite(admin, "Gus"))
    forget_senders()
    gus = invite(admin, "Gus")

    // None of these removes an administrator, since Eve hasn't accepted.
    is_disabling = each(true, false)
    for id in [ann_id, id_of(admin, "eve")] { remove(admin, id, is_disabling) }
    _ = admin.send(Server.people.set_role(cy_id, :administrator))
    _ = admin.send(Server.people.set_disabled(cy_id, false))
    expect accept(flo) and names_listed(admin) == "Admin Ann Cy Dee Eve Flo Gus"

    remove(admin, cy_id, is_disabling)
    expect names_listed(admin) == "Admin Ann Cy Flo Gus"
    expect not accept(dee) and accept(gus)
  })
}

// ## At the same time

test "an invitation that's sent as its sender is removed doesn't outlast her" {
  play(() => {
    (admin, (cy, cy_id)) = (signed_in("admin"), invited("Cy", :administrator))
    is_disabling = each(true, false)
    inviting = Server.people.invite("Dee", "dee@example.com", :administrator)
    (status, _) = simulate(
      only: [],
      () => tasks.all(
        () => cy.post_call(inviting).status(),
        () => remove(admin, cy_id, is_disabling),
      ),
    )

    expect status == 200 or status == if is_disabling { 401 } else { 403 }
    expect names_listed(admin) == "Admin Cy"
  })
}

test "an invitation that's accepted as its sender is removed is either used or withdrawn" {
  play(() => {
    (admin, (cy, cy_id)) = (signed_in("admin"), invited("Cy", :administrator))
    code = invite(cy, "Dee")
    (has_joined, _) =
      simulate(only: [], () => tasks.all(() => accept(code), () => remove(admin, cy_id, true)))
    expect names_listed(admin) == if has_joined { "Admin Cy Dee" } else { "Admin Cy" }
  })
}

// ## Against a plain model

// The first three begin as administrators, and nobody changes the first.
const cast: List<Text> = ["admin", "bo", "cy", "dee", "eve", "flo"]

type Officer = Int where 0 <= it <= 2
type Leaver = Int where 1 <= it <= 2
type Guest = Int where 3 <= it <= 5
type Anyone = Int where 1 <= it <= 5

type Step = accept(Guest) | withdraw(Guest) | set_disabled(Anyone, Bool) | set_role(Anyone, Role)

// `sender` is none once they've joined, and `code` is none if being disabled has ended their link.
data Account { role: Role, sender: Int? = none, code: Text? = none, is_disabled: Bool = false }

type Model { accounts: Map<Int, Account>, dead_codes: List<Text> = [] }

fn Model.invite(edit self, sender: Int, guest: Int, role: Role) {
  may_invite =
    @accounts.get(sender) is some(it) and it.role is :administrator and not it.is_disabled
  if not may_invite { return }
  if @accounts.get(guest) is some(it) and (it.sender is none or it.is_disabled) { return }

  @withdraw(guest)
  code = invite(signed_in(cast[sender]), cast[guest], role)
  @accounts[guest] = Account { role, sender, code }
}

fn Model.withdraw(edit self, guest: Int) {
  if @accounts.swap_remove(guest)?.code is some(code) { @dead_codes.push(code) }
}

fn Model.withdraw_all_by(edit self, sender: Int) {
  for guest in @accounts.keys() {
    if @accounts.get(guest)?.sender == sender { @withdraw(guest) }
  }
}

fn Model.take_step(edit self, admin: TestClient, step: Step) {
  match step {
    :accept(guest) => if edit @accounts.get(guest) is some(it) and it.code.take() is some(code) {
      expect accept(code)
      it.sender = none
    }
    :withdraw(guest) => if @accounts.get(guest)?.sender is not none {
      admin.send(Server.people.withdraw(id_of(admin, cast[guest])))
      @withdraw(guest)
    }
    :set_disabled(person, is_disabled) => if edit @accounts.get(person) is some(it) {
      _ = admin.send(Server.people.set_disabled(id_of(admin, cast[person]), is_disabled))
      it.is_disabled = is_disabled
      if is_disabled {
        it.code = none
        @withdraw_all_by(person)
      }
    }
    :set_role(person, role) => if edit @accounts.get(person) is some(it) {
      _ = admin.send(Server.people.set_role(id_of(admin, cast[person]), role))
      it.role = role
      if role is :moderator { @withdraw_all_by(person) }
    }
  }
}

fn Model.check_list(self, admin: TestClient) {
  listed = admin.send(Server.people.list())
  expect listed.size == @accounts.size
  for person, account in @accounts {
    expect listed.first_where(it => it.name.lower_ascii() == cast[person]) is some(it)
      and (it.role, it.is_disabled) == (account.role, account.is_disabled)
      and it.is_invited == (account.sender is not none)
  }
}

// Steps alone would seldom remove someone who has an invitation open. So each round begins with an
// invitation, and ends with an administrator who is removed and brought back.
data Round {
  sender: Officer,
  guest: Guest,
  role: Role,
  then: Step,
  leaver: Leaver,
  is_disabling: Bool,
}

fn Round.steps(self) -> List<Step> {
  removal: Step = if @is_disabling {
    :set_disabled(@leaver, true)
  } else {
    :set_role(@leaver, :moderator)
  }

  [@then, removal, :set_disabled(@leaver, false), :set_role(@leaver, :administrator)]
}

test "an invitation works just if its last sender has been an administrator ever since" (
  rounds: [Round; 12],
) {
  set_time_limit(2m)
  play(() => {
    admin = signed_in("admin")
    for name in cast[1..3] { _ = invited(name, :administrator) }
    var model = Model { accounts: Map.of([0, 1, 2], it => (it, Account { role: :administrator })) }
    for round in rounds {
      model.invite(round.sender, round.guest, round.role)
      for step in round.steps() {
        model.take_step(admin, step)
        model.check_list(admin)
      }
    }

    for code in model.dead_codes { expect not accept(code) }
    for _, account in model.accounts { expect accept(account.code else continue) }
  })
}
