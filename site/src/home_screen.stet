// The first address leads to the screen where this person's work is.
import router
import ./layout { Shell }

view HomeScreen() at "/" in Shell {
  task go_on { router.replace("/questions") }

  <p class="muted">"Opening…"</p>
}
