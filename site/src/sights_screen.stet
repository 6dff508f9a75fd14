// Everything that there is to find.
import ../../src/sights
import ./layout { Shell }

view SightsScreen() at "/" in Shell {
  live listed = await Server.sights.list()

  <h1>"Sights"</h1>
  for sight in @listed { <h2>{sight.details.name}</h2> }
}
