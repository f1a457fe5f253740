// Sends whoever has signed in to the screen that they'll want first.
import router
import ./layout { Shell }

view HomeScreen() at "/" in Shell {
  task redirect { router.replace("/questions") }
}
