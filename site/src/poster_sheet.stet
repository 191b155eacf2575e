// Draws a poster, for the screen and for paper.
import icons { Icon }
import locale
import time { Date }
import ../../share/classes
import ../../share/display { Entry, Group }
import ../../share/labels
import ../../share/pointers { Pointer }
import ../../share/schedules { LineId, Season }
import ../../share/words

// `groups` is the whole edition, however little of it the search finds. Given `today`, it counts
// down to each date, and points from those that can't be used. `children` is the small print.
pub view PosterSheet(
  season: Season,
  notice: Str,
  groups: List<Group>,
  search: Str = "",
  today: Date? = none,
  children: view(),
) {
  live entries = groups.flat_map(group => group.entries)
  live names_classes = @entries.any(entry => entry.line.class != :standard)
  live found = matching(groups, search, @names_classes)
  live pointing = if today is some(now) { pointers.by_line(@entries, now) } else { Map() }

  <article class="poster">
    <header>
      <p class="office">{season.office}</p>
      <h1>"Last posting dates " <em>"for {season.holiday}"</em></h1>
      <p>"To arrive by {words.long_date(season.arrive_by)}"</p>
    </header>
    if not notice.is_blank() { <p class="notice">{notice}</p> }
    <ol>
      for group in @found key group.date {
        <DateGroup
          group={group}
          year={season.arrive_by.year}
          today={today}
          names_classes={@names_classes}
          pointing={@pointing}
        />
      }
    </ol>
    <footer>
      <SearchNote
        search={search}
        found={@found.sum(group => group.entries.size)}
        total={@entries.size}
        names_classes={@names_classes}
      />
      children()
    </footer>
  </article>
}

fn matching(groups: [Group], search: Str, names_classes: Bool) -> List<Group> {
  groups.filter_map(group => {
    entries = group.entries.filter(entry => {
      labels.is_found_by(
        classes.title(entry.line.name, entry.line.class, not names_classes),
        search,
      )
    })

    if entries.is_empty() { none } else { Group { date: group.date, entries } }
  })
}

// The browser can print during a search, and paper has no search box.
view SearchNote(search: Str, found: Int, total: Int, names_classes: Bool) {
  live whole = if names_classes {
    total.with_noun("line", "lines")
  } else {
    total.with_noun("destination", "destinations")
  }

  if found < total {
    if found == 0 {
      <p class="empty">"Nothing matches “{search}”. Please ask at the counter."</p>
    }
    <p><strong>"This shows {found} of the poster's {@whole}."</strong></p>
  }
}

view DateGroup(
  group: Group,
  year: Int,
  today: Date?,
  names_classes: Bool,
  pointing: Map<LineId, Pointer>,
) {
  live is_past = group.date is some(date) and today is some(now) and date < now
  live is_good_for_some = group.entries.any(entry => entry.warning is none)

  <li class="group" class.past={@is_past}>
    <div class="date">
      if group.date is some(date) {
        <h3>
          <small>"{words.weekday(date).title} "</small>
          "{words.month(date)} {date.day}"
          if date.year != year { ", {date.year}" }
        </h3>
      } else {
        <h3><small>"No date "</small>"Ask at the counter"</h3>
      }
    </div>
    <ul class.with-classes={names_classes}>
      for entry in group.entries key entry.line.line_id() {
        <DestinationEntry
          entry={entry}
          year={year}
          names_class={names_classes}
          pointer={pointing.get(entry.line.line_id())}
        />
      }
    </ul>
    // Counting down to a date that's good for nobody would invite people to wait.
    if @is_good_for_some and group.date is some(date) and today is some(now) {
      <p class="countdown screen-only">{words.countdown(now, date)}</p>
    }
  </li>
}

view DestinationEntry(entry: Entry, year: Int, names_class: Bool, pointer: Pointer?) {
  <li class.warned={entry.warning is not none}>
    <span class="name">
      {entry.line.name}
      if names_class {
        " " <span class="mail-class">{entry.line.class.title}</span>
      }
    </span>
    if entry.warning is some(warning) {
      <strong class="caution"><Icon name={icons.triangle_alert}/>{warning.title}</strong>
      <small>{warning.advice}</small>
    } else if entry.change is some(change) {
      <span class="changed">
        if change.from is some(was) {
          "Changed from {words.date_in(was, year)}"
        } else {
          "New date"
        }
      </span>
    }
    if pointer is some(other) {
      <strong class="pointer">
        "Try {other.class.title}, by {words.date_in(other.date, year)}"
      </strong>
    }
  </li>
}

pub view EditionLine(number: Int, published_at: Moment) {
  <p>"Edition {number}, published {locale.date_time(published_at)}"</p>
}
