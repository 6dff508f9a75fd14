// Everything that there is to find.
import icons { Icon }
import ../../src/account
import ../../src/sights { ListedSight }
import ./layout { Shell }
import ./sight_forms { NewSightDialog }
import ./sight_parts { KindLine }

view SightsScreen() at "/sights" in Shell {
  live listed = await Server.sights.list()
  live is_guide = await Server.account.is_guide()
  var is_adding = false

  <title>"Sights"</title>
  <header>
    <hgroup>
      <h1>"Things to find"</h1>
      <p>"Each one starts with the guide, and goes from guest to guest."</p>
    </hgroup>
    if @is_guide {
      <button class="primary" on.click={@is_adding = true}>
        <Icon name={icons.plus}/>"Add a sight"
      </button>
    }
  </header>
  if @listed.is_empty() { <p class="empty">"Nothing has been listed yet."</p> }
  <ul class="cards">
    for sight in @listed { <SightCard sight={sight}/> }
  </ul>
  if @is_adding {
    <NewSightDialog
      listed_names={@listed.map(it => Text(it.details.name))}
      on.close={@is_adding = false}
    />
  }
}

view SightCard(sight: ListedSight) {
  <li class="card stack">
    <div>
      <KindLine sight={sight}/>
      <h2><a href="/sights/{sight.id}">{sight.details.name}</a></h2>
    </div>
  </li>
}
