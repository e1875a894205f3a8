// Reading the guide, and publishing a new edition of it.
import calls { Edit }
import server/backend { Staff, Tx, User }
import ../share/direction { isolated }
import ../share/guide { Guide }
import ./account
import ./state { Edition, State }

// `edition` is 0, and `published` is none, until there's a guide.
pub data CurrentGuide { edition: Int, guide: Guide, published: Published? }
pub data Published { author: Text, at: Moment }

export query current(_: User, db: State) -> CurrentGuide {
  edition = db.editions.size()
  published = db.editions.get(edition).map(saved => Published {
    author: account.name_of(db, saved.author_id),
    at: saved.published_at,
  })

  CurrentGuide { edition, guide: db.guide(), published }
}

// `used_ids` are the parts that can't be removed, since a ruling has used them.
pub data Editable { guide: Guide, used_ids: Set<Int> }

export query to_edit(_: Staff, db: State) -> Editable {
  var used_ids = Set<Int>()
  for ruling in db.rulings.all().values() {
    for id in ruling.ratings.keys() + ruling.ratings.values() + [ruling.response_id] {
      used_ids.add(id)
    }
  }

  Editable { guide: db.guide(), used_ids }
}

// Refuses if another administrator has published since this one began to edit.
export mutation publish(_: Staff, edit db: State, edit tx: Tx, change: Edit<Guide>) -> Guide {
  spec sent = edited_from(change, (old db).guide())
  claim if succeeds { db.guide() == result and sent == result }
  claim if sent is some(edited) and can_follow(old db, edited) { succeeds }

  in_force = db.guide()
  guide = change.over(in_force)
  if guide.problem() is some(problem) { fail calls.invalid(problem) }
  if guide == in_force { return guide }

  for ruling in db.rulings.all().values() {
    missing = guide.missing_part(ruling.ratings, ruling.response_id) else continue
    name = in_force.name_of(missing) else panic("the guide in force has all that rulings use")
    fail calls.invalid("A ruling has used “{isolated(name)}”, so it has to stay in the guide.")
      .with_code("part_in_use")
  }

  edition = Edition { guide, author_id: tx.user_id, published_at: tx.now }
  db.editions.insert(db.editions.size() + 1, edition)
  guide
}

// ## For the claims

// The guide that an administrator sent, or none if she began from another.
spec fn edited_from(change: Edit<Guide>, in_force: Guide) -> Guide? {
  some(change.over(in_force) catch _ { return none })
}

spec fn can_follow(db: State, guide: Guide) -> Bool {
  guide.problem() is none and every ruling in db.rulings.all().values() {
    guide.missing_part(ruling.ratings, ruling.response_id) is none
  }
}
