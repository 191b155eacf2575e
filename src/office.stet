// What the staff's screens are drawn from.
import server/backend { User }
import ../share/corrections
import ../share/poster { Poster, Proposal }
import ../share/schedules { Schedules }
import ./access
import ./state { State }

pub data Published { poster: Poster, notice: Text }

pub data Overview {
  schedules: Schedules,
  published: Published?,
  proposal: Proposal?,
  may_edit: Bool,
  may_publish: Bool,
}

export query overview(user: User, db: State) -> Overview {
  schedules = access.schedules(db, user)
  latest = access.public_edition(db)
  number = (latest?.number else 0) + 1
  Overview {
    schedules,
    published: latest.map(edition => Published { poster: edition.poster, notice: edition.notice }),
    proposal: poster.draft(schedules).map(draft => Proposal { number, poster: draft }),
    may_edit: access.is_clerk(user.role),
    may_publish: access.is_postmaster(user.role),
  }
}

// How many things the proposed correction would change.
export query unpublished_count(user: User, db: State) -> Int {
  latest = access.public_edition(db) else return 0
  draft = poster.draft(access.schedules(db, user)) else return 0
  corrections.between(latest.poster, draft).count()
}
