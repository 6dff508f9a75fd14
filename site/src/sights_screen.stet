// Everything that there is to find.
import ../../src/sights
import ./layout { Layout }

view SightsScreen() at "/" in Layout {
  live listed = await Server.sights.list()

  <h1>"Sights"</h1>
  <button on.click={Server.sign_out("/")}>"Sign out"</button>
  for sight in @listed { <h2>{sight.details.name}</h2> }
}
