// The first screen.
import ./layout { Shell }

view TonightScreen() at "/" in Shell {
  <title>"Tonight"</title>
  <h1>"Tonight"</h1>
  <a href="/sights">"See what there is to find"</a>
}
