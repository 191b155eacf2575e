// Publishing the poster, and showing it.
import calls { Seen }
import server/backend { Tx }
import ../share/corrections
import ../share/display { Display, Entry }
import ../share/poster { Notice, Proposal }
import ./access
import ./season
import ./state { Edition, State }

// Gives none until the first poster has been published.
export query current(db: State) -> Display? by anyone {
  edition = try access.public_edition(db)
  display_of(edition, access.public_entries(db, edition))
}

fn display_of(edition: Edition, entries: [Entry]) -> Display {
  Display {
    number: edition.number,
    published_at: edition.published_at,
    season: edition.poster.season,
    notice: edition.notice,
    groups: display.group_by_date(entries),
  }
}

// `seen` is only compared. What's published is worked out here, from the saved schedules.
// allow(mass-assignment): nothing in `seen` is saved.
export mutation publish(edit db: State, edit tx: Tx, seen: Seen<Proposal>, notice: Notice) {
  access.check_postmaster(tx)
  draft = poster.draft(db.schedules()) else fail calls.invalid("Set the holiday first.")
  number = db.editions.size() + 1
  seen.check_unchanged(
    Proposal { number, poster: draft },
    message: "The proposal has changed since you read it, so nothing was published. Look it over again.",
  )

  season.check_is_ahead(draft.season, tx.now)
  if draft.lines.is_empty() {
    fail calls.invalid("A poster needs at least one destination.")
  }

  var edition = Edition {
    number,
    poster: draft,
    notice,
    published_at: tx.now,
    last_change: db.history.size(),
  }

  if db.latest_edition() is some(latest) {
    if latest.poster == draft and latest.notice == notice {
      fail calls.invalid("The poster already says all of that.")
    }

    edition.marks = corrections.marks(latest.poster, latest.marks, draft)
  }

  db.editions.insert(number, edition)
}
