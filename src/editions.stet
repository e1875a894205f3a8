// Reading the guide, and publishing a new edition of it.
import server/backend { User }
import ../share/guide { Guide }
import ./account
import ./state { State }

// `edition` is 0, and `published` is none, until there's a guide.
pub data CurrentGuide { edition: Int, guide: Guide, published: Published? }
pub data Published { author: Text, at: Moment }

export query current(_: User, db: State) -> CurrentGuide {
  edition = db.editions.size()
  published = db.editions.get(edition).map(saved => Published {
    author: account.name_of(db, saved.author_id),
    at: saved.published_at,
  })

  CurrentGuide { edition, guide: db.guide(), published }
}
