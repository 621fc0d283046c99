// The first screen.
import ./layout { Shell }

view HomeScreen() at "/" in Shell {
  <h1>"When repairs force a choice, the people who use the building decide."</h1>
}
