// The public's screen, which has the latest poster.
import icons { Icon }
import ../../share/display { Display }
import ../../src/editions
import ./layout { Shell }
import ./poster_sheet { EditionLine, PosterSheet }
import ./today

view PosterScreen() at "/" in Shell {
  live current = await Server.editions.current()

  if @current is some(shown) {
    <CurrentPoster shown={shown}/>
  } else {
    <div class="empty">
      <Icon name={icons.mailbox}/>
      <h1>"Last posting dates"</h1>
      <p>"The dates haven't been published yet. Please ask at the counter."</p>
    </div>
  }
}

view CurrentPoster(shown: Display) {
  var search = ""

  <title>"Last posting dates for {shown.season.holiday}"</title>
  <div class="poster-tools screen-only">
    <input
      type="search"
      aria-label="Find a destination"
      placeholder="Where are you sending it?"
      value={edit @search}
    />
    <button on.click={Window.print()} disabled={not @search.is_empty()}>
      <Icon name={icons.printer}/>"Print"
    </button>
  </div>
  <PosterSheet
    season={shown.season}
    notice={shown.notice}
    groups={shown.groups}
    search={@search}
    today={today.date}
  >
    <EditionLine number={shown.number} published_at={shown.published_at}/>
  </PosterSheet>
}
