// The list of every case, to search, filter and sort.
import text_search
import extra/data_table { FilterOption, Query, ServerPage }
import server/backend { User }
import ./access
import ./account
import ./cases { Summary }
import ./precedent { Ruling }
import ./state { State }

export query search(user: User, db: State, query: Query) -> ServerPage<Summary> {
  var found = access.rulings(db, user)
  keep_checked(edit found, query.filter_values("response"), it => "{it.response_id}")
  keep_checked(edit found, query.filter_values("fit"), it => it.fit.name)
  keep_checked(edit found, query.filter_values("status"), it => it.status.name)
  keep_checked(edit found, query.filter_values("moderator"), it => it.moderator_id)
  if query.filter_value("exceptions") == "only" { found.retain(it => it.is_exception()) }

  words = query.search_words()
  if not words.is_empty() { found.retain(ruling => has_words(db, user, ruling, words)) }

  // The rulings are already in order of their numbers, which is also the order of their dates.
  order = query.order("-ruled_at")
  if order.field == "response" {
    guide = db.guide()
    found.sort_by(ruling => guide.rung(ruling.response_id))
  }

  if order.is_descending { found.reverse() }
  page = query.page_of(found)
  rows = page.rows.map(ruling => cases.summary(db, user, ruling))
  ServerPage { rows, total: page.total, query: page.query }
}

fn keep_checked(edit rulings: List<Ruling>, checked: [Text], value_of: fn(Ruling) -> Text) {
  if not checked.is_empty() { rulings.retain(ruling => checked.has(value_of(ruling))) }
}

fn has_words(db: State, user: User, ruling: Ruling, words: [Text]) -> Bool {
  report = access.report(db, user, ruling.number)
  text = text_search.fold("{report.title} {report.details} {report.reason else ""}")
  words.all(word => word == "{ruling.number}" or text.contains(word))
}

// The figures are for the whole book, whatever is filtered. Each case is in just one of the four.
pub data Overview {
  in_range: Int,  // with those that were the first of their kind
  harsher: Int,
  milder: Int,
  overturned: Int,
  responses: List<FilterOption>,
  moderators: List<FilterOption>,
}

export query overview(user: User, db: State) -> Overview {
  rulings = access.rulings(db, user)
  moderator_ids = Set.of(rulings.map(ruling => ruling.moderator_id))
  var moderators = List<FilterOption>()
  for id in moderator_ids {
    moderators.push(FilterOption { value: id, label: account.name_of(db, id) })
  }

  Overview {
    in_range: rulings.count(it => it.stands() and not it.fit.is_departure()),
    harsher: rulings.count(it => it.stands() and it.fit is :harsher),
    milder: rulings.count(it => it.stands() and it.fit is :milder),
    overturned: rulings.count(it => not it.stands()),
    responses: db.guide().ladder.map(it => FilterOption { value: "{it.id}", label: it.name }),
    moderators: moderators.sorted_by(option => text_search.fold(option.label)),
  }
}
