// The first screen.
import ./layout { Shell }

view GridScreen() at "/" in Shell {
  <div class="empty"><a href="/releases">"List the releases"</a></div>
}
