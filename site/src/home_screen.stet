// The first screen, which will list the user's reports.
import ./layout { Shell }

view HomeScreen() at "/" in Shell {
  <h1>"Welcome"</h1>
  <a href="/allowance">"See the daily allowance"</a>
}
