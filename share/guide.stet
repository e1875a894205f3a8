// The guide is what the administrator defines: the factors that make misconduct more serious, and
// the ladder of responses. Rulings refer to its parts by id, so they survive a change of wording.
import ./writing { Hint, Name }

pub data Level { key id: Int, name: Name }

pub data Factor {
  key id: Int,
  name: Name,
  question: Hint = "",
  levels: List<Level> = [],  // from the mildest to the worst
  is_retired: Bool = false,
}

pub data Response { key id: Int, name: Name, description: Hint = "", is_retired: Bool = false }

pub data Guide {
  factors: List<Factor> = [],
  ladder: List<Response> = [],  // from the mildest to the harshest
}

pub fn Guide.active_factors(self) -> List<Factor> {
  @factors.filter(factor => not factor.is_retired)
}
