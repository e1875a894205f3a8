// The guide is what the administrator defines: the factors that make misconduct more serious, and
// the ladder of responses. Rulings refer to its parts by id, so they survive a change of wording.
import unicode
import ./writing { Hint, Name }

pub data Level { key id: Int, name: Name }

pub data Factor {
  key id: Int,
  name: Name,
  question: Hint = "",
  levels: List<Level> = [],  // from the mildest to the worst
  is_retired: Bool = false,
}

pub data Response { key id: Int, name: Name, description: Hint = "", is_retired: Bool = false }

pub data Guide {
  factors: List<Factor> = [],
  ladder: List<Response> = [],  // from the mildest to the harshest
}

pub fn Guide.active_factors(self) -> List<Factor> {
  @factors.filter(factor => not factor.is_retired)
}

pub fn Guide.active_responses(self) -> List<Response> {
  @ladder.filter(response => not response.is_retired)
}

// Says why a moderator couldn't rule by this guide, or gives none if she could.
pub fn Guide.problem(self) -> Text? {
  if @active_factors().is_empty() { return "The guide needs a factor to rate." }
  if @active_responses().size < 2 { return "The ladder needs two responses to choose from." }

  for factor in @factors {
    if factor.levels.size < 2 { return "“{factor.name}” needs at least two levels." }
    if repeated(factor.levels.map(level => level.name)) is some(name) {
      return "“{factor.name}” has two levels called “{name}”."
    }
  }

  if repeated(@factors.map(factor => factor.name)) is some(name) {
    return "Two factors are called “{name}”."
  }

  if repeated(@ladder.map(response => response.name)) is some(name) {
    return "Two responses are called “{name}”."
  }

  ids = @ids()
  if Set.of(ids).size < ids.size { return "Two parts of the guide have the same id." }
  none
}

fn Guide.ids(self) -> List<Int> {
  levels = @factors.flat_map(factor => factor.levels.map(level => level.id))
  levels + @factors.map(factor => factor.id) + @ladder.map(response => response.id)
}

// Finds a name that a reader couldn't tell from an earlier one.
fn repeated(names: [Name]) -> Text? {
  var seen = Set<Text>()
  for name in names {
    plain = unicode.name_key(name)
    if seen.has(plain) { return Text(name) }
    seen.add(plain)
  }

  none
}
