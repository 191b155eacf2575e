// Where the postmaster prepares the poster.
import ../../src/office
import ./layout { Shell }
import ./season_form { SeasonForm }

view PublishScreen() at "/publish" in Shell {
  live overview = await Server.office.overview()

  <title>"Publish"</title>
  <h1>"Publish"</h1>
  if @overview.may_publish { <SeasonForm saved={@overview.schedules.season}/> }
}
