// Publishing the poster, and showing it.
import calls { Seen }
import server/backend { Tx, User }
import ../share/corrections
import ../share/display { Display, Entry }
import ../share/poster { Notice, Proposal }
import ./access
import ./account
import ./season
import ./state { Edition, State }

// Gives none until the first poster has been published.
export query current(db: State) -> Display? by anyone {
  edition = try access.public_edition(db)
  display_of(edition, access.public_entries(db, edition))
}

pub data EditionSummary { key number: Int, holiday: Text, published_at: Moment, publisher: Text }

// Gives the newest first.
export query list(user: User, db: State) -> List<EditionSummary> {
  access.editions(db, user).reversed().map(edition => EditionSummary {
    number: edition.number,
    holiday: edition.poster.season.holiday,
    published_at: edition.published_at,
    publisher: account.name_of(db, edition.publisher_id),
  })
}

export query archived(user: User, db: State, number: Int) -> Display {
  edition = access.editions(db, user).first_where(it => it.number == number)
    else fail calls.not_found("There's no such edition.")
  display_of(edition, edition.entries())
}

fn display_of(edition: Edition, entries: [Entry]) -> Display {
  Display {
    number: edition.number,
    published_at: edition.published_at,
    season: edition.poster.season,
    notice: edition.notice,
    groups: display.group_by_date(entries),
  }
}

// `seen` is only compared. What's published is worked out here, from the saved schedules.
// allow(mass-assignment): nothing in `seen` is saved.
export mutation publish(edit db: State, edit tx: Tx, seen: Seen<Proposal>, notice: Notice) {
  access.check_postmaster(tx)
  draft = poster.draft(db.schedules()) else fail calls.invalid("Set the holiday first.")
  number = db.editions.size() + 1
  seen.check_unchanged(
    Proposal { number, poster: draft },
    message: "The proposal has changed since you read it, so nothing was published. Look it over again.",
  )

  season.check_is_ahead(draft.season, tx.now)
  if draft.lines.is_empty() {
    fail calls.invalid("A poster needs at least one destination.")
  }

  var edition = Edition {
    number,
    poster: draft,
    notice,
    published_at: tx.now,
    publisher_id: tx.user_id,
    last_change: db.history.size(),
  }

  if db.latest_edition() is some(latest) {
    if latest.poster == draft and latest.notice == notice {
      fail calls.invalid("The poster already says all of that.")
    }

    edition.marks = corrections.marks(latest.poster, latest.marks, draft)
  }

  db.editions.insert(number, edition)
}
