// What the staff's screens are drawn from.
import server/backend { User }
import ../share/calendar { Day }
import ../share/corrections
import ../share/holds
import ../share/poster { Poster, Proposal }
import ../share/schedules { LineId, Schedules }
import ../share/warnings
import ./access
import ./state { State }

pub data Published { poster: Poster, notice: Text }

pub data Overview {
  schedules: Schedules,
  published: Published?,
  proposal: Proposal?,
  due_dates: List<Day>,  // the ones that mail is held back for
  may_edit: Bool,
  may_publish: Bool,
}

export query overview(user: User, db: State) -> Overview {
  spec on_display = db.editions.row(db.editions.size())
  claim succeeds
    and result.schedules == db.schedules()
    and result.published?.poster == on_display?.poster
    and result.proposal?.poster == poster.draft(db.schedules())

  // Staff aren't left without the holds for the poster that visitors see, or for the next one.
  claim if succeeds and on_display is some(edition) {
    result.due_dates.has(edition.poster.season.arrive_by)
  }

  claim if succeeds and db.season is some(season) { result.due_dates.has(season.arrive_by) }

  schedules = access.schedules(db, user)
  latest = access.public_edition(db)
  number = (latest?.number else 0) + 1
  Overview {
    schedules,
    published: latest.map(edition => Published { poster: edition.poster, notice: edition.notice }),
    proposal: poster.draft(schedules).map(draft => Proposal { number, poster: draft }),
    due_dates: holds.due_dates(latest?.poster.season, schedules.season),
    may_edit: access.is_clerk(user.role),
    may_publish: access.is_postmaster(user.role),
  }
}

// How many things the proposed correction would change.
export query unpublished_count(user: User, db: State) -> Int {
  spec published = db.editions.row(db.editions.size())?.poster
  claim succeeds
    and result
      == if published is some(old_poster) and poster.draft(db.schedules()) is some(new_poster) {
        corrections.between(old_poster, new_poster).count()
      } else {
        0
      }

  // No warning is left up for visitors while the postmaster is told that nothing needs correcting.
  claim if succeeds and result == 0 and db.season is not none and published is some(shown) {
    every id: LineId {
      if shown.line(id) is some(line) {
        warnings.for_line(db.schedules(), line, shown.season.arrive_by) is none
      }
    }
  }

  latest = access.public_edition(db) else return 0
  draft = poster.draft(access.schedules(db, user)) else return 0
  count = corrections.between(latest.poster, draft).count()
  proof corrections.count_is_zero_just_if_nothing_differs(latest.poster, draft)
  prove every id: LineId {
    if count == 0 and latest.poster.line(id) is some(line) { draft.lines.has(line) }
  }

  prove every line in draft.lines {
    db.schedules().route_for(line) is some(route)
      and line.date == db.schedules().deadline(route, draft.season.arrive_by)
  }

  count
}
