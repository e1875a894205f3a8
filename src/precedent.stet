// Rulings, and the range of responses that they imply for a new report.
import ../share/guide { Guide, Ratings }
import ../share/range { Bound, Exceptions, Fit, Range }

pub type Status = standing | in_review | upheld | overturned

// The part of a case that later ones are compared with. What people wrote about it is kept apart.
pub data Ruling {
  number: Int,
  ratings: Ratings,
  response_id: Int,
  status: Status,
  moderator_id: Text,
  ruled_at: Moment,
  edition: Int,  // of the guide, when it was saved
  range: Range,  // what earlier cases implied then, on that edition's ladder
  fit: Fit,  // with that range
  replaces: Int? = none,  // an overturned case about the same report
  exceptions: Exceptions = Exceptions {},  // as they were then, on that ladder too

  // The place among its remarks of the one that marked it as an exception, unless it has since been
  // made a precedent again.
  marked_in: Int? = none,
}

// An exception is right for reasons that the guide doesn't capture. Overturning ends it.
pub fn Ruling.is_exception(self) -> Bool {
  claim result == (@marked_in is not none and @status != :overturned)

  @marked_in is not none and @status is not :overturned
}

pub fn Ruling.stands(self) -> Bool {
  claim result == (@status != :overturned)

  @status is :standing | :in_review | :upheld
}

// Whether it's a precedent, which later ranges go by.
pub fn Ruling.guides(self) -> Bool {
  claim result == (@status != :overturned and not @is_exception())

  @stands() and @marked_in is none
}

// Of several cases that tie for an end of the range, it cites the last.
pub fn range_for(guide: Guide, rulings: [Ruling], ratings: Ratings) -> Range {
  // No case that counts is outside an end, and each end is the response to such a case.
  claim every it in rulings {
    if it.guides() and guide.is_no_worse(it.ratings, ratings) {
      result.floor is some(floor) and floor.rung >= guide.rung(it.response_id)
    }
  }

  claim every it in rulings {
    if it.guides() and guide.is_no_worse(ratings, it.ratings) {
      result.ceiling is some(ceiling) and ceiling.rung <= guide.rung(it.response_id)
    }
  }

  claim if result.floor is some(floor) {
    any it in rulings {
      it.guides() and guide.is_no_worse(it.ratings, ratings) and cites(guide, floor, it)
    }
  }

  claim if result.ceiling is some(ceiling) {
    any it in rulings {
      it.guides() and guide.is_no_worse(ratings, it.ratings) and cites(guide, ceiling, it)
    }
  }

  var range = Range {}
  for earlier in rulings {
    if not earlier.guides() { continue }
    rung = guide.rung(earlier.response_id)
    bound = Bound { rung, case_number: earlier.number }

    // Comparing the ratings is the slow part, so it comes last.
    if rung >= (range.floor?.rung else rung) and guide.is_no_worse(earlier.ratings, ratings) {
      range.floor = bound
    }

    if rung <= (range.ceiling?.rung else rung) and guide.is_no_worse(ratings, earlier.ratings) {
      range.ceiling = bound
    }
  }

  range
}

pub fn exceptions_for(guide: Guide, rulings: [Ruling], ratings: Ratings) -> Exceptions {
  claim (result.count > 0) == any it in rulings {
    it.is_exception()
      and (guide.is_no_worse(it.ratings, ratings) or guide.is_no_worse(ratings, it.ratings))
  }

  // It cites an exception that was at least as bad. None got less, and no newer one got the same.
  claim every it in rulings {
    if it.is_exception() and guide.is_no_worse(ratings, it.ratings) {
      result.mildest is some(mildest)
        and mildest.rung <= guide.rung(it.response_id)
        and (if mildest.rung == guide.rung(it.response_id) { mildest.case_number >= it.number })
    }
  }

  claim if result.mildest is some(mildest) {
    any it in rulings {
      it.is_exception() and guide.is_no_worse(ratings, it.ratings) and cites(guide, mildest, it)
    }
  }

  var found = Exceptions {}
  for earlier in rulings {
    if not earlier.is_exception() { continue }
    is_as_bad = guide.is_no_worse(ratings, earlier.ratings)
    if is_as_bad or guide.is_no_worse(earlier.ratings, ratings) { found.count += 1 }
    if not is_as_bad { continue }

    bound = Bound { rung: guide.rung(earlier.response_id), case_number: earlier.number }
    best = found.mildest else bound
    if bound.rung < best.rung
        or (bound.rung == best.rung and bound.case_number >= best.case_number) {
      found.mildest = bound
    }
  }

  found
}

spec fn cites(guide: Guide, bound: Bound, ruling: Ruling) -> Bool {
  bound.case_number == ruling.number and bound.rung == guide.rung(ruling.response_id)
}

// ## What must never happen

// A response that needs no reason while some factors are unknown is fair whatever they turn out to
// be.
pub proof fn doubt_never_hurts(
  guide: Guide,
  rulings: [Ruling],
  known: Ratings,
  fewer: Ratings,
  rung: Int,
) {
  require every factor_id: Int {
    if fewer.has(factor_id) { fewer.get(factor_id) == known.get(factor_id) }
  }

  require range_for(guide, rulings, fewer).objection(exceptions_for(guide, rulings, fewer), rung)
    is none
  claim every it in rulings {
    if it.status != :overturned and guide.is_no_worse(known, it.ratings) {
      rung <= guide.rung(it.response_id)
    }
  }
}

// A moderator is only asked for a reason when a case that was at least as bad really got less.
pub proof fn reason_is_asked_only_when_due(
  guide: Guide,
  rulings: [Ruling],
  ratings: Ratings,
  rung: Int,
) {
  require range_for(guide, rulings, ratings)
      .objection(exceptions_for(guide, rulings, ratings), rung)
    is not none
  claim any it in rulings {
    it.status != :overturned
      and guide.is_no_worse(ratings, it.ratings)
      and guide.rung(it.response_id) < rung
  }
}

// Following the range never gives a milder case more than a worse one, whichever came first, unless
// the earlier one is an exception.
pub proof fn following_the_range_is_fair(
  guide: Guide,
  rulings: [Ruling],
  ratings: Ratings,
  rung: Int,
) {
  require not range_for(guide, rulings, ratings).fit(rung).is_departure()
  claim every it in rulings {
    if it.status != :overturned and not it.is_exception() {
      (if guide.is_no_worse(ratings, it.ratings) { rung <= guide.rung(it.response_id) })
        and (if guide.is_no_worse(it.ratings, ratings) { guide.rung(it.response_id) <= rung })
    }
  }
}
