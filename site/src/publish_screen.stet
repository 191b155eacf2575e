// Where the postmaster reviews the next poster, and publishes it.
import calls
import router
import widgets/toasts
import ../../share/display { Entry }
import ../../share/poster { Poster, Proposal }
import ../../src/editions
import ../../src/history
import ../../src/office { Published }
import ./correction_list { CorrectionList }
import ./layout { Shell }
import ./poster_sheet { PosterSheet }
import ./season_form { SeasonForm }

view PublishScreen() at "/publish" in Shell {
  live overview = await Server.office.overview()
  live causes = await Server.history.causes()

  <title>"Publish"</title>
  <hgroup>
    <h1>"Publish"</h1>
    <p>"The poster's dates change only when the postmaster publishes a new edition."</p>
  </hgroup>
  if @overview.proposal is some(proposal) and not proposal.poster.lines.is_empty() {
    if @overview.published is some(published) {
      <CorrectionList published={published.poster} draft={proposal.poster} causes={@causes}/>
    }
    if @overview.may_publish {
      <PublishForm proposal={proposal} published={@overview.published}/>
    }
  } else {
    <p class="empty">"A poster needs a holiday and at least one destination."</p>
  }
  if @overview.may_publish { <SeasonForm saved={@overview.schedules.season}/> }
  if @overview.proposal is some(proposal) { <Preview poster={proposal.poster}/> }
}

view PublishForm(proposal: Proposal, published: Published?) {
  live decision = calls.deciding_on(proposal)

  <form
    class="card"
    on.submit={
      await Server.editions.publish(@decision.seen, form)
      toasts.show("Published. Remember to replace any printed copies.", kind: :success)
      router.push("/")
    }
  >
    <label>
      "Notice to visitors"
      <textarea
        name="notice"
        rows="2"
        placeholder="Optional. It goes above the dates."
        value={published?.notice else ""}
      ></textarea>
    </label>
    <footer><button class="primary">"Publish the poster"</button></footer>
  </form>
}

view Preview(poster: Poster) {
  live groups = display.group_by_date(poster.lines.map(line => Entry { line }))

  <section>
    <h2>"The next edition's dates"</h2>
    <PosterSheet season={poster.season} notice="" groups={@groups}>"This is a draft."</PosterSheet>
  </section>
}
