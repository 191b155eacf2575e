// One edition of the poster, as it was published.
import ../../src/editions
import ./layout { Shell }
import ./poster_sheet { EditionLine, PosterSheet }

view EditionScreen(number: Int) at "/history/editions/{number}" in Shell {
  live shown = await Server.editions.archived(number)

  <title>"Edition {number}"</title>
  <p class="alert">
    <span>
      "This is edition {number} as it was published, without any warnings. "
      <a href="/">"See today's poster."</a>
    </span>
  </p>
  <PosterSheet season={@shown.season} notice={@shown.notice} groups={@shown.groups}>
    <EditionLine number={number} published_at={@shown.published_at}/>
  </PosterSheet>
}
