// Whoever is stopped or refused can see why, without scrolling.
import test_tabs { BoundingBox, BrowserTab, css, open_tab }
import server/scenarios { TestClient, wait }
import ../../share/guide { Response }
import ../../share/writing { Name }
import ../helpers/books { Team, orderly_book }
import ../helpers/requests { overturned, revise, ruling }
import ../helpers/screens { begin_repeat, fill_in, repeat_button, ruling_button, title_field }
import ../main { play }
import ../reviews

with scenarios, test_tabs

fn bottom(box: BoundingBox) -> F64 { box.y + box.height }

// The bars, and whatever else stays put while the page scrolls under it.
fn covers(tab: BrowserTab) -> List<BoundingBox> {
  all = css(".shell > header, .shell nav, form > footer, #notices, .toast")
  if tab.is_visible(all) { tab.bounding_boxes(all) } else { [] }
}

// Whether all of this is in a window of that height, and none of it is covered.
fn is_in_sight(tab: BrowserTab, height: Int, target: Str) -> Bool {
  box = tab.bounding_box(target)
  0.0 <= box.y and bottom(box) <= F64(height) and not covers(tab).any(it => it.overlaps(box))
}

fn is_beside(tab: BrowserTab, target: Str, other: Str) -> Bool {
  (first, second) = (tab.bounding_box(target), tab.bounding_box(other))
  max(first.y - bottom(second), second.y - bottom(first)) < 80.0
}

// The form in a window of this size, with a ruling that's ready to record.
fn form_in_window(
  moderator: TestClient,
  width: Int,
  height: Int,
  title: Str = "Insults",
) -> BrowserTab {
  tab = moderator.open_tab("/")
  tab.resize(width, height)
  fill_in(tab, "Post removed", title: title)
  tab
}

test "on a phone, the stop for a new edition is in sight, by the button" {
  set_time_limit(2m)
  play(() => {
    (team, (height, more_cases)) = (orderly_book(), each((844, 0), (664, 10)))
    for _ in 0..more_cases { _ = team.ann.send(ruling("1???", "Post removed")) }
    tab = form_in_window(team.ann, 390, height)
    revise(team.admin, it => { it.ladder[0].name = "Caution" })
    wait(1s)
    tab.click(ruling_button)

    stop = css(".form-error", showing: "The guide has changed since you began this")
    expect team.total() == 4 + more_cases
    expect is_in_sight(tab, height, stop) and is_in_sight(tab, height, ruling_button)
    expect is_beside(tab, stop, ruling_button)
    tab.click(ruling_button)
    expect tab.address() == "/cases/{5 + more_cases}"
  })
}

test "on a phone with no network, she sees that the server can't be reached" {
  set_time_limit(2m)
  play(() => {
    tab = form_in_window(orderly_book().ann, 390, 844)
    tab.set_network(:offline)
    tab.click(ruling_button)
    wait(40s)
    expect is_in_sight(tab, 844, css(".form-error", showing: "The server can't be reached"))
  })
}

test "on a desk, a missing title comes out from behind the top bar, with its refusal" {
  set_time_limit(2m)
  play(() => {
    tab = form_in_window(orderly_book().ann, 1280, 900, title: "")
    scroll_to_top(tab, title_field, gap: 2.0)
    expect not is_in_sight(tab, 900, title_field)
    tab.click(ruling_button)
    expect is_in_sight(tab, 900, title_field) and is_in_sight(tab, 900, css(".field-error"))
  })
}

// ## On every form

// Each is a screen, the button that's pressed there, and the field at fault, if there is one.
table Refusal        | path: Str        | button: Str            | field: Str? {
  no_title           | "/"              | "Record the ruling"    | "What was reported?"
  long_details       | "/"              | "Record the ruling"    | "Details"
  no_response        | "/"              | "Record the ruling"    | "Ban"
  no_reason          | "/"              | "Record the ruling"    | "Reason"
  new_edition        | "/"              | "Record the ruling"    | none
  no_network         | "/"              | "Record the ruling"    | none
  already_replaced   | "/cases/1/again" | "Record the ruling"    | none
  repeat_no_title    | "/cases/3"       | "Record a new case"    | "What was reported?"
  repeat_no_reason   | "/cases/3"       | "Record a new case"    | "Reason"
  repeat_new_edition | "/cases/3"       | "Record a new case"    | none
  empty_note         | "/cases/2"       | "Add a note"           | "Your note or reason"
  unread_note        | "/cases/2"       | "Mark as an exception" | none
  unnamed_factor     | "/guide/edit"    | "Publish"              | "Name of factor 1"
  unnamed_level      | "/guide/edit"    | "Publish"              | "Level 1 of factor 3"
  repeated_name      | "/guide/edit"    | "Publish"              | none
  guide_no_network   | "/guide/edit"    | "Publish"              | none
  no_address         | "/people"        | "Invite"               | "Their email"
  invited_as_ann     | "/people"        | "Invite"               | none
  renamed_as_ann     | "/account"       | "Change name"          | none
  no_password        | "/account"       | "Change password"      | "Current password"
  stranger           | "/guide"         | "Sign in"              | none
  bad_link           | "/reset#old"     | "Set password"         | none
}

fn type_invitation(tab: BrowserTab, name: Str, address: Str) {
  tab.type("Their name", name)
  tab.type("Their email", address)
}

// Leaves the form so that its next press is refused.
fn set_up(refusal: Refusal, team: Team, tab: BrowserTab) {
  if refusal.button == repeat_button { tab.click("Same again") }
  if refusal.button.starts_with("Record") and refusal.field != title_field {
    tab.type(title_field, "Insults")
  }

  if refusal.button == ruling_button and refusal is not :no_response { tab.click("Warning") }
  match refusal {
    :no_title | :no_response | :repeat_no_title | :empty_note => {}
    :long_details => tab.paste("Details", "A long story.\n".repeat(400))
    :no_reason => tab.click("Ban")
    :new_edition | :repeat_new_edition => revise(team.admin, it => it.ladder.truncate(5))
    :no_network => tab.set_network(:offline)
    :already_replaced => _ = team.bo.send(ruling("0???", "Warning", replaces: 1))
    :repeat_no_reason => team.record_the_child()
    :unread_note => {
      tab.type("Your note or reason", "A special case.")
      team.bo.send(Server.reviews.add_note(2, "They apologized."))
    }
    :unnamed_factor | :unnamed_level => tab.type(refusal.field else never, "")
    :repeated_name => tab.type("Name of response 1", "Ban")
    :guide_no_network => {
      tab.type("Name of response 1", "Caution")
      tab.set_network(:offline)
    }
    :no_address | :invited_as_ann => {
      // This leaves a toast.
      type_invitation(tab, "Cy", "cy@example.com")
      tab.click("Invite")
      type_invitation(tab, "Ann", if refusal is :no_address { "" } else { "another@example.com" })
    }
    :renamed_as_ann => tab.type("Your name", "Ann")
    :no_password => tab.type("New password", "a-new-password")
    :stranger => {
      tab.type("Email", "eve@example.com")
      tab.type("Password", "a-wrong-password")
    }
    :bad_link => tab.type("Password", "a-new-password")
  }

  wait(1s)
}

// Both go as far as the page allows.
fn scroll_to_top(tab: BrowserTab, target: Str, gap: F64) {
  tab.scroll_by(css("html"), 0.0, tab.bounding_box(target).y - gap)
}

fn scroll_to_foot(tab: BrowserTab, target: Str, height: Int) {
  tab.scroll_by(css("html"), 0.0, bottom(tab.bounding_box(target)) - (F64(height) - 58.0))
}

const windows = [(390, 664), (1280, 780)]

test "every form's refusal is in sight, by its field or its button, wherever she has scrolled to" {
  set_time_limit(10m)
  play(() => {
    (team, refusal, (width, height)) = (orderly_book(), each(Refusal.all), each(windows))
    if refusal is :already_replaced { overturned(team.admin, 1) }
    path: Text = refusal.path
    tab = if refusal is :stranger { open_tab(path) } else { team.admin.open_tab(path) }
    tab.resize(width, height)
    set_up(refusal, team, tab)
    if each(true, false) {
      scroll_to_top(tab, refusal.button, gap: 54.0)
    } else {
      scroll_to_foot(tab, refusal.button, height)
    }

    tab.click(refusal.button)
    wait(if refusal is :no_network | :guide_no_network { 40s } else { 1s })
    message = css(".field-error, .form-error")
    expect is_in_sight(tab, height, message)
    expect is_beside(tab, message, refusal.field else refusal.button)

    // She's refused again, with the field behind the top bar. A long story is taller than a window.
    if refusal.field is some(field) and refusal is not :long_details {
      expect is_in_sight(tab, height, field)
      scroll_to_top(tab, field, gap: 2.0)
      tab.click(refusal.button)
      expect is_in_sight(tab, height, message) and is_in_sight(tab, height, field)
    }
  })
}

test "if an overturning stops Same again, she sees that, whether or not she has pressed the button" {
  set_time_limit(2m)
  play(() => {
    (team, (width, height)) = (orderly_book(), each(windows))
    tab = begin_repeat(team.ann, 3)
    tab.resize(width, height)
    tab.paste("Details", "A long story.\n".repeat(40))
    scroll_to_foot(tab, repeat_button, height)
    if each(false, true) {
      tab.set_network(:late_request(2s))
      tab.click(repeat_button)
    }

    overturned(team.admin, 3)
    wait(5s)
    expect is_in_sight(tab, height, css("form .alert", showing: "has been overturned"))
  })
}

test "a stop is in sight even if its cause reshapes the form while her ruling is on its way" {
  set_time_limit(2m)
  play(() => {
    (team, (width, height), is_repeat) = (orderly_book(), each(windows), each(false, true))
    tab = if is_repeat {
      begin_repeat(team.ann, 2)
    } else {
      form_in_window(team.ann, width, height)
    }

    button = if is_repeat { repeat_button } else { ruling_button }
    tab.resize(width, height)
    scroll_to_foot(tab, button, height)
    tab.set_network(:late_request(2s))
    tab.click(button)
    if each(false, true) {
      team.record_the_child()
    } else {
      revise(team.admin, it => {
        for id in 200..210 {
          it.ladder.push(Response { id, name: Name.of("Ban {id}") else never })
        }
      })
    }

    wait(5s)
    expect is_in_sight(tab, height, css(".field-error, .form-error"))
  })
}
