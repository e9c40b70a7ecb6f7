// The first address leads to the screen where this person's work is.
import router
import ../../src/account
import ./layout { Shell }

view HomeScreen() at "/" in Shell {
  live is_staff = await Server.account.is_staff()

  task go_on {
    router.replace(if @is_staff { "/overview" } else { "/questions" })
  }

  <p class="muted">"Opening…"</p>
}
