// Draws a poster, for the screen and for paper.
import icons { Icon }
import locale
import time { Date }
import ../../share/display { Entry, Group }
import ../../share/schedules { Season }
import ../../share/words

// Given `today`, it counts down to each date. `children` is the small print.
pub view PosterSheet(
  season: Season,
  notice: Str,
  groups: List<Group>,
  today: Date? = none,
  children: view(),
) {
  <article class="poster">
    <header>
      <p class="office">{season.office}</p>
      <h1>"Last posting dates " <em>"for {season.holiday}"</em></h1>
      <p>"To arrive by {words.long_date(season.arrive_by)}"</p>
    </header>
    if not notice.is_blank() { <p class="notice">{notice}</p> }
    <ol>
      for group in groups key group.date {
        <DateGroup group={group} year={season.arrive_by.year} today={today}/>
      }
    </ol>
    <footer>children()</footer>
  </article>
}

view DateGroup(group: Group, year: Int, today: Date?) {
  live is_past = group.date is some(date) and today is some(now) and date < now
  live holds_for_some = group.entries.any(entry => entry.warning is none)

  <li class="group" class.past={@is_past}>
    if group.date is some(date) {
      <h3>
        <small>"{words.weekday(date).title} "</small>
        "{words.month(date)} {date.day}"
        if date.year != year { ", {date.year}" }
      </h3>
    } else {
      <h3><small>"No date "</small>"Ask at the counter"</h3>
    }
    <ul>
      for entry in group.entries key (entry.line.id, entry.line.class) {
        <DestinationEntry entry={entry} year={year}/>
      }
    </ul>
    // Counting down to a date that holds for nobody would invite people to wait.
    if @holds_for_some and group.date is some(date) and today is some(now) {
      <p class="countdown screen-only">{words.countdown(now, date)}</p>
    }
  </li>
}

view DestinationEntry(entry: Entry, year: Int) {
  <li class.warned={entry.warning is not none}>
    <span class="name">{entry.line.name}</span>
    if entry.warning is some(warning) {
      <strong class="caution"><Icon name={icons.triangle_alert}/>{warning.title}</strong>
      <small>{warning.advice}</small>
    } else if entry.change is some(change) {
      <span class="changed">
        if change.from is some(was) {
          "Changed from {words.date_in(was, year)}"
        } else {
          "New date"
        }
      </span>
    }
  </li>
}

pub view EditionLine(number: Int, published_at: Moment) {
  <p>"Edition {number}, published {locale.date_time(published_at)}"</p>
}
