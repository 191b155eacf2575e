// What a new office sees in place of its destinations.
import ../../src/office { Overview }
import ../../src/sample

pub view FirstSteps(overview: Overview) {
  <div class="card stack short-form">
    <h2>"Make your first poster"</h2>
    <ol>
      <li>"The postmaster " <a href="/publish">"sets the holiday"</a> "."</li>
      <li>"Clerks enter the " <a href="/closed-days">"closed days"</a> "."</li>
      <li>
        "They add each " <a href="/transport">"leg of transport"</a> ", such as a van or a ferry."
      </li>
      <li>"They add destinations here, each with its chain of legs."</li>
      <li>"The postmaster reads the dates, and publishes them."</li>
    </ol>
    if overview.may_publish and overview.schedules.legs.is_empty() {
      <div class="row">
        <button on.click={await Server.sample.load()}>"Load a sample office"</button>
        <small class="muted">"Its routes are made up."</small>
      </div>
    }
  </div>
}
