// Sends whoever has signed in to the screen that they'll want first.
import router
import ../../src/account
import ./layout { Shell }

view HomeScreen() at "/" in Shell {
  live me = await Server.account.me()

  task redirect {
    router.replace(if @me.is_editor { "/desk" } else { "/questions" })
  }
}
