// Every change to the schedules and every edition, newest first.
import locale
import ../../src/editions { EditionSummary }
import ../../src/history { ShownChange }
import ./layout { Shell }
import ./move_list { MoveList }

view HistoryScreen(through: Int? = none) at "/history" in Shell {
  live page = await Server.history.page(through)
  live published = await Server.editions.list()

  <title>"History"</title>
  <hgroup><h1>"History"</h1><p>"Who changed what, and which dates it moved."</p></hgroup>
  <div class="columns">
    <section class="wide">
      <h2>"Changes"</h2>
      if @page.changes.is_empty() { <p class="empty">"Nothing has been changed yet."</p> }
      <ul class="list changes">
        for change in @page.changes { <ChangeRow change={change}/> }
      </ul>
      <nav class="row">
        if through is not none { <a href="/history">"Newest changes"</a> }
        if @page.older is some(older) {
          <a class="end" href="/history?through={older}">"Older changes"</a>
        }
      </nav>
    </section>
    <EditionList published={@published}/>
  </div>
}

view ChangeRow(change: ShownChange) {
  <li>
    <div>
      <strong>{change.summary}</strong>
      <small><span class="author">{change.author}</span> " · {locale.date_time(change.at)}"</small>
      if not change.moved.is_empty() {
        // The history covers many holidays, so no year goes without saying.
        <div class="preview"><MoveList moved={change.moved} year={none}/></div>
      }
    </div>
  </li>
}

view EditionList(published: List<EditionSummary>) {
  <section>
    <h2>"Editions"</h2>
    if published.is_empty() { <p class="empty">"Nothing has been published yet."</p> }
    <ul class="list editions">
      for edition in published {
        <li>
          <div>
            <a href="/history/editions/{edition.number}">
              "Edition {edition.number}: {edition.holiday}"
            </a>
            <small>"{edition.publisher} · {locale.date_time(edition.published_at)}"</small>
          </div>
        </li>
      }
    </ul>
  </section>
}
