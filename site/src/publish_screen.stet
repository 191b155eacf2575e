// Where the postmaster reviews the next poster, and publishes it.
import calls
import locale
import router
import widgets/toasts
import ../../share/class_order
import ../../share/display { Entry }
import ../../share/holds
import ../../share/poster { Poster, Proposal }
import ../../share/schedules { Line }
import ../../share/words
import ../../src/editions
import ../../src/history
import ../../src/office { Published }
import ./correction_list { CorrectionList }
import ./hold_list { HoldSection }
import ./layout { Shell }
import ./poster_sheet { PosterSheet }
import ./season_form { SeasonForm }
import ./today

view PublishScreen() at "/publish" in Shell {
  live overview = await Server.office.overview()
  live candidates = await Server.history.causes()
  live held = holds.by_due_date(@overview.due_dates, due => holds.all(@overview.schedules, due))

  <title>"Publish"</title>
  <hgroup>
    <h1>"Publish"</h1>
    <p>"The poster's dates change only when the postmaster publishes a new edition."</p>
  </hgroup>
  if @overview.proposal is some(proposal) and not proposal.poster.lines.is_empty() {
    if @overview.published is some(published) {
      <CorrectionList
        published={published.poster}
        draft={proposal.poster}
        changes={@candidates}
        schedules={@overview.schedules}
      />
    }
    <Cautions lines={proposal.poster.lines}/>
    <OutOfOrder poster={proposal.poster}/>
  } else {
    <p class="alert">"A poster needs a holiday and at least one destination."</p>
  }
  <HoldSection held={@held} schedules={@overview.schedules}/>
  if @overview.may_publish {
    <div class="columns">
      if @overview.proposal is some(proposal) {
        <section>
          <h2>"Edition {proposal.number}"</h2>
          <PublishForm proposal={proposal} published={@overview.published}/>
        </section>
      }
      <SeasonForm saved={@overview.schedules.season}/>
    </div>
  }
  if @overview.proposal is some(proposal) { <Preview poster={proposal.poster}/> }
}

// These can be published, since they're true, but the postmaster should know.
view Cautions(lines: List<Line>) {
  live passed = lines.filter(line => today.is_after(line.date)).map(line => line.title_among(lines))
  live cut_off = lines.filter(line => line.date is none).map(line => line.title_among(lines))

  if not @passed.is_empty() {
    <p class="alert warning">
      "The last posting date has already passed for {locale.list(@passed)}."
    </p>
  }
  if not @cut_off.is_empty() {
    <p class="alert warning">"No day gets mail to {locale.list(@cut_off)} in time."</p>
  }
}

view OutOfOrder(poster: Poster) {
  live lines = class_order.out_of_order(poster.lines)
  live names = Map.of(@lines, line => (copy line.id, copy line.name))

  for id, name in @names {
    dates = @lines.filter(line => line.id == id).reversed().map(line => {
      Text("{line.class.title}: {words.deadline(line.date, poster.season.arrive_by.year)}")
    })
    <p class="alert warning out-of-order">
      "The classes for {name} are out of order ({dates.join("; ")})."
    </p>
  }
}

view PublishForm(proposal: Proposal, published: Published?) {
  live decision = calls.deciding_on(proposal)

  <form
    on.submit={
      await Server.editions.publish(@decision.seen, form)
      toasts.show("Published. Remember to replace any printed copies.", kind: :success)
      router.push("/")
    }
  >
    <label>
      "Notice to visitors"
      <textarea
        name="notice"
        rows="2"
        placeholder="Optional. It goes above the dates."
        value={published?.notice else ""}
      ></textarea>
    </label>
    <footer><button class="primary">"Publish the poster"</button></footer>
  </form>
}

view Preview(poster: Poster) {
  live groups = display.group_by_date(poster.lines.map(line => Entry { line }))

  <section>
    <h2>"The next edition's dates"</h2>
    <PosterSheet season={poster.season} notice="" groups={@groups}>"This is a draft."</PosterSheet>
  </section>
}
