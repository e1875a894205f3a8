import ./characters { every_character, leaves_no_mark }
import ./suggested { suggested_guide }

// Returns the problem with the suggested guide once it has been edited, or "" if there's none.
fn problem_after(make_edit: fn(edit Guide)) -> Text {
  var edited = copy suggested_guide
  make_edit(edit edited)
  edited.problem() else ""
}

expect suggested_guide.problem() is none

test "a guide needs something to rate and something to choose" {
  expect problem_after(it => it.factors.clear()) == "The guide needs a factor to rate."
  expect problem_after(it => {
    for edit factor in it.factors { factor.is_retired = true }
  }) == "The guide needs a factor to rate."

  expect problem_after(it => it.factors[1].levels.truncate(1))
    == "“Intent” needs at least two levels."
  expect problem_after(it => it.ladder.truncate(2)) == ""
  expect problem_after(it => {
    it.ladder.truncate(2)
    it.ladder[0].is_retired = true
  }) == "The ladder needs two responses to choose from."
}

test "no two parts of a guide can be mistaken for each other" {
  expect problem_after(it => { it.factors[1].name = "HARM" }) == "Two factors are called “HARM”."
  expect problem_after(it => { it.ladder[1].name = "Ban" }) == "Two responses are called “Ban”."
  expect problem_after(it => { it.factors[1].levels[0].name = "Careless" })
    == "“Intent” has two levels called “Careless”."
  expect problem_after(it => { it.factors[1].levels[0].id = each(11, 22, 101) })
    == "Two parts of the guide have the same id."
}

// ## Names
// The rule that no name is repeated rests on `guide_name_key`, so these try every character.

expect guide_name_key(each("Ann Lee", " ANN  lee", "A\u{200b}nn Lee")) == guide_name_key("ann lee")

test "a character that leaves no mark doesn't set a name in the guide apart" {
  for character in every_character().filter(it => leaves_no_mark(it)) {
    expect guide_name_key("{character}A{character}nn{character}") == guide_name_key("Ann")
  }
}

test "a letter in another width or typeface doesn't set a name in the guide apart" {
  set_time_limit(1m)
  for character in every_character().filter(it => unicode.is_letter(it)) {
    styled: Text = "{character}"
    plain = unicode.nfkc(styled)
    if plain != styled { expect guide_name_key(styled) == guide_name_key(plain) }
  }
}

test "names in the guide are distinct, in any script" {
  names = ["Ann", "Anna", "Änn", "J. R.", "سارا\u{200c}نژاد", "שרה", "美咲", "Fox 🦊"]
  expect Set.of(names.map(name => guide_name_key(name))).size == names.size
}
