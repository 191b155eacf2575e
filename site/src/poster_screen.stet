// The public's screen.
import ./layout { Shell }

view PosterScreen() at "/" in Shell {
  <div class="empty">
    <h1>"Last posting dates"</h1>
    <p>"The dates haven't been published yet. Please ask at the counter."</p>
  </div>
}
