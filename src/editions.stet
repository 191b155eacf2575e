// Publishing the poster, and showing it.
import calls { Seen }
import time { Date }
import server/backend { Tx, User }
import ../share/classes { Class }
import ../share/corrections
import ../share/display { Display, Entry }
import ../share/pointers
import ../share/poster { Notice, Proposal }
import ../share/schedules { Line, LineId, Schedules }
import ../share/warnings
import ./access
import ./account
import ./roles { Role }
import ./season
import ./state { Edition, State }

// Gives none until the first poster has been published.
export query current(db: State) -> Display? by anyone {
  spec latest = db.editions.row(db.editions.size())
  claim succeeds and (result is none) == (latest is none)

  // The poster is as it was published, whatever has happened to the schedules since.
  claim if succeeds and result is some(shown) and latest is some(published) {
    is_faithful(shown, published)
  }

  // Each line has its own warning, by the saved schedules and the due date that's on the poster.
  claim if succeeds and result is some(shown) {
    every group in shown.groups {
      every entry in group.entries {
        entry.warning == warnings.for_line(db.schedules(), entry.line, shown.season.arrive_by)
      }
    }
  }

  claim if succeeds and result is some(shown) { lets_nobody_down(shown, db.schedules()) }

  edition = try access.public_edition(db)
  display_of(edition, access.public_entries(db, edition))
}

// Whether the display has the edition's heading, and just its lines, each under its own date.
spec fn is_faithful(shown: Display, edition: Edition) -> Bool {
  lines = edition.poster.lines
  has_heading = shown.number == edition.number
    and shown.published_at == edition.published_at
    and shown.season == edition.poster.season
    and shown.notice == edition.notice
  has_every_date = every line in lines { shown.groups.any(group => group.date == line.date) }
  has_lines = every group in shown.groups {
    not group.entries.is_empty()
      and group.entries.map(entry => entry.line) == lines.filter(line => line.date == group.date)
      and every entry in group.entries {
        entry.change == edition.marks.first_where(mark => mark.is_of(entry.line))
      }
  }

  has_heading and has_every_date and display.is_in_date_order(shown.groups) and has_lines
}

// Whether someone who finds their destination with no warning can post on the date that's above it,
// and have their mail arrive by the day that the heading promises.
spec fn lets_nobody_down(shown: Display, schedules: Schedules) -> Bool {
  due = shown.season.arrive_by.day_number()
  every group in shown.groups {
    every entry in group.entries {
      if entry.warning is none and group.date is some(date) and date.day_number() >= due - 365 {
        warnings.is_good_day(schedules, entry.line, date.day_number(), due)
          and not warnings.is_bad_day_for(
            schedules,
            entry.line.name,
            entry.line.class,
            date.day_number(),
            due,
          )
      }
    }
  }
}

// Two offices with the same latest edition and the same warnings send visitors the same reply, and
// neither refuses, however their schedules, reasons, history and staff differ.
pub proof fn visitors_learn_only_the_warnings(one: State, other: State) {
  require one.latest_edition() == other.latest_edition()
  require if one.latest_edition()?.poster is some(published) {
    every line in published.lines {
      warnings.for_line(one.schedules(), line, published.season.arrive_by)
        == warnings.for_line(other.schedules(), line, published.season.arrive_by)
    }
  }

  claim current(one) == current(other)
}

// A visitor who follows a pointer finds that date on the poster, for the same place. It hasn't
// passed, the counter is open then, and mail by that class arrives by the day that's promised.
pub proof fn pointers_let_nobody_down(db: State, entries: [Entry], entry: Entry, today: Date) {
  require current(db) is some(shown)
    and db.editions.row(db.editions.size()) is some(edition)
    and edition.poster.lists_each_once()
    and entries == shown.groups.flat_map(group => group.entries)
    and entries.has(entry)

  claim if pointers.for_entry(entries, entry, today) is some(pointer)
      and db.editions.row(db.editions.size())?.poster is some(published) {
    line = Line { ..entry.line, class: pointer.class, date: pointer.date }
    (day, due) = (pointer.date.day_number(), published.season.arrive_by.day_number())
    published.lines.has(line)
      and day >= today.day_number()
      and (day < due - 365 or warnings.is_good_day(db.schedules(), line, day, due))
  }

  shown = current(db) else return
  edition = db.editions.row(db.editions.size()) else return
  prove every group in shown.groups {
    every it in group.entries { group.entries.map(other => other.line).has(it.line) }
  }

  prove every it in entries {
    edition.poster.lines.has(it.line)
      and it.warning == warnings.for_line(db.schedules(), it.line, edition.poster.season.arrive_by)
  }

  prove every it in entries {
    if it.line.id == entry.line.id { it.line.name == entry.line.name }
  }

  // The pointer repeats one of these entries, so that entry's lack of a warning vouches for it.
  pointer = pointers.for_entry(entries, entry, today) else return
  prove any it in entries {
    it.warning is none
      and it.line == Line { ..entry.line, class: pointer.class, date: pointer.date }
  }

  prove every it in entries {
    due = edition.poster.season.arrive_by.day_number()
    if it.warning is none and it.line.date is some(date) and date.day_number() >= due - 365 {
      warnings.is_good_day(db.schedules(), it.line, date.day_number(), due)
    }
  }
}

pub data EditionSummary { key number: Int, holiday: Text, published_at: Moment, publisher: Text }

// Gives the newest first.
export query list(user: User, db: State) -> List<EditionSummary> {
  access.editions(db, user).reversed().map(edition => EditionSummary {
    number: edition.number,
    holiday: edition.poster.season.holiday,
    published_at: edition.published_at,
    publisher: account.name_of(db, edition.publisher_id),
  })
}

export query archived(user: User, db: State, number: Int) -> Display {
  claim if succeeds {
    result.number == number
      and db.editions.entries().any(((_, saved)) => is_faithful(result, saved))
  }

  edition = access.editions(db, user).first_where(it => it.number == number)
    else fail calls.not_found("There's no such edition.")
  display_of(edition, edition.entries())
}

fn display_of(edition: Edition, entries: [Entry]) -> Display {
  proved require edition.has_just_entries(entries)
  claim is_faithful(result, edition)
  claim every group in result.groups {
    every entry in group.entries { entries.has(entry) }
  }

  prove every date: Date? {
    entries.filter(entry => entry.line.date == date).map(entry => entry.line)
      == edition.poster.lines.filter(line => line.date == date)
  } by {
    filtering_keeps_lines(entries, date)
  }

  Display {
    number: edition.number,
    published_at: edition.published_at,
    season: edition.poster.season,
    notice: edition.notice,
    groups: display.group_by_date(entries),
  }
}

proof fn filtering_keeps_lines(entries: [Entry], date: Date?) {
  claim entries.filter(entry => entry.line.date == date).map(entry => entry.line)
    == entries.map(entry => entry.line).filter(line => line.date == date)
}

// `seen` is only compared. What's published is worked out here, from the saved schedules.
// allow(mass-assignment): nothing in `seen` is saved.
export mutation publish(edit db: State, edit tx: Tx, seen: Seen<Proposal>, notice: Notice) {
  spec agreed = seen.value
  spec previous = old db.editions.row(db.editions.size())
  spec is_up_to_date = agreed.number == old db.editions.size() + 1
    and agreed.poster == poster.draft(old db.schedules())
  spec is_new = previous?.poster != agreed.poster
    or previous.map(it => poster.wording(it.notice)) != poster.wording(notice)
  claim succeeds
    == (tx.role >= Role.postmaster.rank()
      and is_up_to_date
      and is_new
      and not agreed.poster.lines.is_empty()
      and agreed.poster.season.arrive_by >= time.date(tx.now - 12h))

  // What the postmaster was shown becomes the latest edition, which is the one that visitors get.
  claim if succeeds {
    db.editions.row(db.editions.size()) is some(saved)
      and saved.poster == agreed.poster
      and saved.notice == notice
      and if previous is some(replaced) {
        saved.marks == corrections.marks(replaced.poster, replaced.marks, agreed.poster)
      } else {
        saved.marks.is_empty()
      }
  }

  // Each class of every saved destination is on it once, under its own name, and nothing else is.
  claim if succeeds {
    agreed.poster.lists_each_once() and every id: Text, class: Class {
      if db.destinations.row(id)?.plan is some(plan) and plan.route(class) is not none {
        agreed.poster.line(LineId { id, class })?.name == plan.name
      } else {
        agreed.poster.line(LineId { id, class }) is none
      }
    }
  }

  access.check_postmaster(tx)
  draft = poster.draft(db.schedules()) else fail calls.invalid("Set the holiday first.")
  number = db.editions.size() + 1
  seen.check_unchanged(
    Proposal { number, poster: draft },
    message: "The proposal has changed since you read it, so nothing was published. Look it over again.",
  )

  season.check_is_ahead(draft.season, tx.now)
  if draft.lines.is_empty() {
    fail calls.invalid("A poster needs at least one destination.")
  }

  var edition = Edition {
    number,
    poster: draft,
    notice,
    published_at: tx.now,
    publisher_id: tx.user_id,
    last_change: db.history.size(),
  }

  if db.latest_edition() is some(latest) {
    if latest.poster == draft and poster.wording(latest.notice) == poster.wording(notice) {
      fail calls.invalid("The poster already says all of that.")
    }

    edition.marks = corrections.marks(latest.poster, latest.marks, draft)
  }

  db.editions.insert(number, edition)
}
