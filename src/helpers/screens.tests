// What people do on the page, and what they read there.
import test_tabs { BrowserTab, TabStorageArea, css }
import server/scenarios { TestClient, wait }
import ../../share/suggested { suggested_guide }
import ./ratings { rated }

pub const title_field = "What was reported?"
pub const ruling_button = "Record the ruling"
pub const repeat_button = "Record a new case"

pub fn click_all(tab: BrowserTab, controls: [Str]) {
  for control in controls { tab.click(control) }
}

// ## Writing a ruling

// Fills in the form, by the suggested guide. `places` is as for `rated`, so by default the report
// is hurtful, with the rest unknown.
pub fn fill_in(
  tab: BrowserTab,
  response: Str? = none,
  reason: Str? = none,
  places: Str = "1???",
  title: Str = "Name-calling",
) {
  tab.type(title_field, title)
  ratings = rated(places)
  for factor in suggested_guide.factors {
    level = factor.levels.first_where(it => it.id == ratings.get(factor.id)) else continue
    tab.click("{factor.name}: {level.name}")
  }

  if response is some(name) { respond(tab, name, reason) }
}

pub fn respond(tab: BrowserTab, response: Str, reason: Str? = none) {
  tab.click(response)
  if reason is some(words) { tab.type("Reason", words) }
}

// Opens "Same again" on a case, and types a title.
pub fn begin_repeat(
  moderator: TestClient,
  number: Int,
  title: Str = "Second account",
) -> BrowserTab {
  tab = moderator.open_tab("/cases/{number}")
  tab.click("Same again")
  tab.type(title_field, title)
  tab
}

// Presses a form's button, and returns the outcome, which has to show at once and then stay.
pub fn record(tab: BrowserTab, button: Str = ruling_button) -> Text {
  tab.click(button)
  outcome = outcome_on(tab)
  wait(1s)
  expect outcome_on(tab) == outcome
  outcome
}

// Why the form was refused, or else how the case on the screen was saved.
pub fn outcome_on(tab: BrowserTab) -> Text {
  refusals = tab.texts(css(".field-error, .form-error"))
  if not refusals.is_empty() { return refusals.join(", ") }
  tab.texts(css(".verdict, .status")).join(", ")
}

pub fn range_on(tab: BrowserTab) -> Text { tab.texts(css(".range strong")).join("|") }

// Every warning and error on the screen.
pub fn messages_on(tab: BrowserTab) -> List<Text> {
  tab.texts(css(".alert, .field-error, .form-error, #notices > *"))
}

// ## Putting it aside

pub type Whereabouts = watching | on_another_screen | reloading | tab_closed

// Has something happen while a ruling is half-written. Returns the tab that shows it once its
// moderator is back.
pub fn while_away(
  moderator: TestClient,
  tab: BrowserTab,
  whereabouts: Whereabouts,
  happen: fn(),
) -> BrowserTab {
  path = tab.address()
  match whereabouts {
    :on_another_screen => tab.click("Case book")
    :tab_closed => tab.close()
    :watching | :reloading => {}
  }

  happen()
  if whereabouts is :on_another_screen { tab.back() }
  if whereabouts is :reloading { tab.reload() }
  if whereabouts is :tab_closed { moderator.open_tab(path) } else { tab }
}

pub fn is_on_device(tab: BrowserTab, text: Str) -> Bool {
  TabStorageArea.all.any(area => {
    tab.stored_keys(area).any(key => (tab.stored(area, key) else "").contains(text))
  })
}

// ## On a case's screen

pub fn decide(tab: BrowserTab, button: Str, words: Str) {
  tab.type("Your note or reason", words)
  tab.click(button)
}
