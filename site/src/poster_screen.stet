// The public's screen, which has the latest poster.
import icons { Icon }
import ../../share/display { Display, Group }
import ../../share/labels
import ../../src/editions
import ./layout { Shell }
import ./poster_sheet { EditionLine, PosterSheet }
import ./today

view PosterScreen() at "/" in Shell {
  live current = await Server.editions.current()

  if @current is some(shown) {
    <CurrentPoster shown={shown}/>
  } else {
    <div class="empty">
      <Icon name={icons.mailbox}/>
      <h1>"Last posting dates"</h1>
      <p>"The dates haven't been published yet. Please ask at the counter."</p>
    </div>
  }
}

view CurrentPoster(shown: Display) {
  var search = ""
  live groups = matching(shown.groups, @search)
  live found = @groups.sum(group => group.entries.size)
  live total = shown.groups.sum(group => group.entries.size)

  <title>"Last posting dates for {shown.season.holiday}"</title>
  <div class="poster-tools screen-only">
    <input
      type="search"
      aria-label="Find a destination"
      placeholder="Where are you sending it?"
      value={edit @search}
    />
    <button on.click={Window.print()} disabled={not @search.is_empty()}>
      <Icon name={icons.printer}/>"Print"
    </button>
  </div>
  <PosterSheet season={shown.season} notice={shown.notice} groups={@groups} today={today.date}>
    if @groups.is_empty() {
      <p class="empty">"Nothing matches “{@search}”. Please ask at the counter."</p>
    }
    // The browser can print during a search, and paper has no search box.
    if @found < @total {
      <p>
        <strong>
          "This shows {@found} of the poster's {@total.with_noun("destination", "destinations")}."
        </strong>
      </p>
    }
    <EditionLine number={shown.number} published_at={shown.published_at}/>
  </PosterSheet>
}

fn matching(groups: [Group], search: Str) -> List<Group> {
  groups.filter_map(group => {
    entries = group.entries.filter(entry => labels.is_found_by(entry.line.name, search))
    if entries.is_empty() { none } else { Group { date: group.date, entries } }
  })
}
