// The first screen.
import ./layout { Shell }

view RunsScreen() at "/" in Shell {
  <h1>"Runs"</h1>
}
