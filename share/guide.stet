// The guide is what the administrator defines: the factors that make misconduct more serious, and
// the ladder of responses. Rulings refer to its parts by id, so they survive a change of wording.
import ./writing { Hint, Name, name_key }

pub data Level { key id: Int, name: Name }

pub data Factor {
  key id: Int,
  name: Name,
  question: Hint = "",
  levels: List<Level> = [],  // from the mildest to the worst
  is_retired: Bool = false,
}

pub data Response { key id: Int, name: Name, description: Hint = "", is_retired: Bool = false }

pub data Guide {
  factors: List<Factor> = [],
  ladder: List<Response> = [],  // from the mildest to the harshest
}

// The id of the level that each factor was given, by the factor's id. An unknown one is left out.
pub type Ratings = Map<Int, Int>

pub fn Guide.active_factors(self) -> List<Factor> {
  @factors.filter(factor => not factor.is_retired)
}

pub fn Guide.active_responses(self) -> List<Response> {
  @ladder.filter(response => not response.is_retired)
}

// ## Comparing

// How far up this factor's levels a case is. The mildest is 0, and so is an unknown.
pub fn Factor.severity(self, ratings: Ratings) -> Int {
  claim result >= 0
  claim if not ratings.has(@id) { result == 0 }
  claim if ratings.get(@id) is some(rated) and @levels.any(level => level.id == rated) {
    result < @levels.size and @levels[result].id == rated
  }

  level_id = ratings.get(@id) else return 0
  @levels.find_where(level => level.id == level_id) else 0
}

// Whether the first case is no worse than the second on every factor that's in use.
pub fn Guide.is_no_worse(self, first: Ratings, second: Ratings) -> Bool {
  claim result == every factor in @factors {
    if not factor.is_retired { factor.severity(first) <= factor.severity(second) }
  }

  not @factors.any(it => not it.is_retired and it.severity(first) > it.severity(second))
}

// How far up the ladder a response is, from 0. One that has been given never leaves the ladder.
pub fn Guide.rung(self, response_id: Int) -> Int {
  claim 0 <= result < @ladder.size and @ladder[result].id == response_id

  @ladder.find_where(response => response.id == response_id) else panic("it's on the ladder")
}

// ## Checking

// Whether a moderator may give these ratings and this response.
pub fn Guide.offers(self, ratings: Ratings, response_id: Int) -> Bool {
  active = Guide { factors: @active_factors(), ladder: @active_responses() }
  active.missing_part(ratings, response_id) is none
}

// The ratings that these levels give. It takes one for each factor, and none that isn't offered.
pub fn Guide.ratings_of(self, level_ids: [Int]) -> Ratings {
  var ratings = Ratings()
  for factor in @active_factors() {
    level = factor.levels.first_where(it => level_ids.has(it.id)) else continue
    ratings[factor.id] = level.id
  }

  ratings
}

// Returns the id of a factor, level or response that a ruling uses and this guide lacks.
pub fn Guide.missing_part(self, ratings: Ratings, response_id: Int) -> Int? {
  for factor_id, level_id in ratings {
    factor = @factors.first_where(it => it.id == factor_id) else return factor_id
    if not factor.levels.any(it => it.id == level_id) { return level_id }
  }

  if @ladder.any(it => it.id == response_id) { none } else { response_id }
}

// Says why a moderator couldn't rule by this guide, or gives none if she could.
pub fn Guide.problem(self) -> Text? {
  if @active_factors().is_empty() { return "The guide needs a factor to rate." }
  if @active_responses().size < 2 { return "The ladder needs two responses to choose from." }

  for factor in @factors {
    if factor.levels.size < 2 { return "“{factor.name}” needs at least two levels." }
    if repeated(factor.levels.map(level => level.name)) is some(name) {
      return "“{factor.name}” has two levels called “{name}”."
    }
  }

  if repeated(@factors.map(factor => factor.name)) is some(name) {
    return "Two factors are called “{name}”."
  }

  if repeated(@ladder.map(response => response.name)) is some(name) {
    return "Two responses are called “{name}”."
  }

  parts = @parts()
  if Set.of(parts.map(part => part.0)).size < parts.size {
    return "Two parts of the guide have the same id."
  }

  none
}

// The name of the factor, level or response that has this id.
pub fn Guide.name_of(self, id: Int) -> Text? {
  @parts().first_where(part => part.0 == id).map(part => Text(part.1))
}

fn Guide.parts(self) -> List<(Int, Name)> {
  @factors.map(it => (it.id, it.name))
    + @factors.flat_map(factor => factor.levels.map(it => (it.id, it.name)))
    + @ladder.map(it => (it.id, it.name))
}

// Finds a name that a reader couldn't tell from an earlier one.
fn repeated(names: [Name]) -> Text? {
  var seen = Set<Text>()
  for name in names {
    plain = name_key(name)
    if seen.has(plain) { return Text(name) }
    seen.add(plain)
  }

  none
}
