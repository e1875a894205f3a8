import ./suggested { suggested_guide }

// Returns the problem with the suggested guide once it has been edited, or "" if there's none.
fn problem_after(make_edit: fn(edit Guide)) -> Text {
  var edited = copy suggested_guide
  make_edit(edit edited)
  edited.problem() else ""
}

expect suggested_guide.problem() is none

test "a guide needs something to rate and something to choose" {
  expect problem_after(it => it.factors.clear()) == "The guide needs a factor to rate."
  expect problem_after(it => {
    for edit factor in it.factors { factor.is_retired = true }
  }) == "The guide needs a factor to rate."

  expect problem_after(it => it.factors[1].levels.truncate(1))
    == "“Intent” needs at least two levels."
  expect problem_after(it => it.ladder.truncate(2)) == ""
  expect problem_after(it => {
    it.ladder.truncate(2)
    it.ladder[0].is_retired = true
  }) == "The ladder needs two responses to choose from."
}

test "no two parts of a guide can be mistaken for each other" {
  expect problem_after(it => { it.factors[1].name = "HARM" }) == "Two factors are called “HARM”."
  expect problem_after(it => { it.ladder[1].name = "Ban" }) == "Two responses are called “Ban”."
  expect problem_after(it => { it.factors[1].levels[0].name = "Careless" })
    == "“Intent” has two levels called “Careless”."
  expect problem_after(it => { it.factors[1].levels[0].id = each(11, 22, 101) })
    == "Two parts of the guide have the same id."
}
