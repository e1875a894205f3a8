// The guide is what the administrator defines: the factors that make misconduct more serious, and
// the ladder of responses. Rulings refer to its parts by id, so they survive a change of wording.
import unicode
import ./characters { is_space_or_invisible }
import ./direction { isolated }
import ./writing { Hint, Name }

pub data Level { key id: Int, name: Name }

pub data Factor {
  key id: Int,
  name: Name,
  question: Hint = "",
  levels: List<Level> = [],  // from the mildest to the worst
  is_retired: Bool = false,
}

pub data Response { key id: Int, name: Name, description: Hint = "", is_retired: Bool = false }

pub data Guide {
  factors: List<Factor> = [],
  ladder: List<Response> = [],  // from the mildest to the harshest
}

// The id of the level that each factor was given, by the factor's id. An unknown one is left out.
pub type Ratings = Map<Int, Int>

pub fn Guide.active_factors(self) -> List<Factor> {
  @factors.filter(factor => not factor.is_retired)
}

pub fn Guide.active_responses(self) -> List<Response> {
  @ladder.filter(response => not response.is_retired)
}

fn Factor.has_level(self, level_id: Int) -> Bool {
  claim result == any level in @levels { level.id == level_id }

  @levels.any(level => level.id == level_id)
}

// ## Comparing
// The store's rules call these functions and the next section's, as the mutations do. So only their
// own claims would notice a mistake in one.

// How far up this factor's levels a case is. The mildest is 0, and so is an unknown.
pub fn Factor.severity(self, ratings: Ratings) -> Int {
  claim if ratings.get(@id) is some(rated) and @has_level(rated) {
    0 <= result < @levels.size and @levels[result].id == rated
  } else {
    result == 0
  }

  level_id = ratings.get(@id) else return 0
  @levels.find_where(level => level.id == level_id) else 0
}

// Whether the first case is no worse than the second on every factor that's in use.
pub fn Guide.is_no_worse(self, first: Ratings, second: Ratings) -> Bool {
  claim result == every factor in @factors {
    if not factor.is_retired { factor.severity(first) <= factor.severity(second) }
  }

  not @factors.any(it => not it.is_retired and it.severity(first) > it.severity(second))
}

// How far up the ladder a response is, from 0. One that has been given never leaves the ladder.
pub fn Guide.rung(self, response_id: Int) -> Int {
  claim 0 <= result < @ladder.size and @ladder[result].id == response_id

  @ladder.find_where(response => response.id == response_id) else panic("it's on the ladder")
}

// ## Checking

// Whether a moderator may give these ratings and this response.
pub fn Guide.offers(self, ratings: Ratings, response_id: Int) -> Bool {
  spec has_response = any it in @ladder { it.id == response_id and not it.is_retired }
  claim result == (has_response and @offers_levels(ratings))

  active = Guide { factors: @active_factors(), ladder: @active_responses() }
  active.missing_part(ratings, response_id) is none
}

pub spec fn Guide.offers_levels(self, ratings: Ratings) -> Bool {
  every factor_id, level_id in ratings {
    any it in @factors {
      it.id == factor_id and not it.is_retired and it.has_level(level_id)
    }
  }
}

// The ratings that these levels give. It takes one for each factor, and none that isn't offered.
pub fn Guide.ratings_of(self, level_ids: [Int]) -> Ratings {
  claim @offers_levels(result)
  claim every _, level_id in result { level_ids.has(level_id) }
  claim every factor in @factors {
    if not factor.is_retired and level_ids.any(id => factor.has_level(id)) { result.has(factor.id) }
  }

  var ratings = Ratings()
  active = @active_factors()
  for at, factor in active {
    invariant every done in active[..at] {
      if level_ids.any(id => done.has_level(id)) { ratings.has(done.id) }
    }

    level = factor.levels.first_where(it => level_ids.has(it.id)) else continue
    ratings[factor.id] = level.id
  }

  ratings
}

// Returns the id of a factor, level or response that a ruling uses and this guide lacks.
pub fn Guide.missing_part(self, ratings: Ratings, response_id: Int) -> Int? {
  spec has_levels = every factor_id, level_id in ratings {
    any it in @factors { it.id == factor_id and it.has_level(level_id) }
  }

  claim (result is none) == (has_levels and any it in @ladder { it.id == response_id })

  for factor_id, level_id in ratings {
    if @factors.any(it => it.id == factor_id and it.has_level(level_id)) { continue }
    return if @factors.any(it => it.id == factor_id) { level_id } else { factor_id }
  }

  if @ladder.any(it => it.id == response_id) { none } else { response_id }
}

// Says why a moderator couldn't rule by this guide, or gives none if she could.
pub fn Guide.problem(self) -> Text? {
  claim (result is none) == (@can_be_ruled_by() and @has_distinct_names() and @has_distinct_ids())

  if @active_factors().is_empty() { return "The guide needs a factor to rate." }
  if @active_responses().size < 2 { return "The ladder needs two responses to choose from." }

  for factor in @factors {
    if factor.levels.size < 2 {
      return "“{isolated(factor.name)}” needs at least two levels."
    }

    if repeated(factor.levels.map(level => level.name)) is some(name) {
      return "“{isolated(factor.name)}” has two levels called “{isolated(name)}”."
    }
  }

  if repeated(@factors.map(factor => factor.name)) is some(name) {
    return "Two factors are called “{isolated(name)}”."
  }

  if repeated(@ladder.map(response => response.name)) is some(name) {
    return "Two responses are called “{isolated(name)}”."
  }

  if first_repeat(@ids()) is not none { return "Two parts of the guide have the same id." }

  none
}

spec fn Guide.can_be_ruled_by(self) -> Bool {
  @factors.any(factor => not factor.is_retired)
    and @factors.all(factor => factor.levels.size >= 2)
    and @ladder.count(response => not response.is_retired) >= 2
}

spec fn Guide.has_distinct_names(self) -> Bool {
  look_different(@factors.map(factor => factor.name))
    and look_different(@ladder.map(response => response.name))
    and @factors.all(factor => look_different(factor.levels.map(level => level.name)))
}

spec fn look_different(names: [Name]) -> Bool { names.all_distinct(name => guide_name_key(name)) }

spec fn Guide.has_distinct_ids(self) -> Bool {
  ids = @factors.map(factor => factor.id)
    + @factors.flat_map(factor => factor.levels.map(level => level.id))
    + @ladder.map(response => response.id)
  every later in 0..ids.size {
    every earlier in 0..later { ids[earlier] != ids[later] }
  }
}

fn Guide.ids(self) -> List<Int> {
  @factors.map(factor => factor.id)
    + @factors.flat_map(factor => factor.levels.map(level => level.id))
    + @ladder.map(response => response.id)
}

// The name of the factor, level or response that has this id.
pub fn Guide.name_of(self, id: Int) -> Text? {
  @parts().first_where(part => part.0 == id).map(part => Text(part.1))
}

fn Guide.parts(self) -> List<(Int, Name)> {
  @factors.map(it => (it.id, it.name))
    + @factors.flat_map(factor => factor.levels.map(it => (it.id, it.name)))
    + @ladder.map(it => (it.id, it.name))
}

// Finds a name that a reader couldn't tell from an earlier one.
fn repeated(names: [Name]) -> Text? {
  claim (result is none) == look_different(names)

  Text(names[try first_repeat(names.map(name => guide_name_key(name)))])
}

// Names in the guide have the same key if they differ only in case, spacing, typeface or invisible
// characters.
fn guide_name_key(name: Str) -> Text {
  var visible = ""
  for character in unicode.nfkd(name).chars {
    if not is_space_or_invisible(character) { visible.push_char(character) }
  }

  unicode.name_key(visible)
}

// The position of the first item that's equal to an earlier one.
fn first_repeat<T: Key + Copy>(items: [T]) -> Int? {
  claim (result is none) == items.all_distinct(item => item)

  var seen = Set<T>()
  for at, item in items {
    invariant items[..at].all_distinct(it => it)
      and every it: T { seen.has(it) == items[..at].has(it) }

    if seen.has(item) { return at }
    seen.add(item)
  }

  none
}
