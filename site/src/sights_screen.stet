// Everything that there is to find.
import icons { Icon }
import ../../src/account
import ../../src/sights { Summary }
import ./layout { Shell }
import ./sight_forms { NewSightDialog }
import ./sight_parts { KindLine, WishButton }

view SightsScreen() at "/sights" in Shell {
  live listed = await Server.sights.list()
  live is_guide = await Server.account.is_guide()
  var is_adding = false

  <title>"Sights"</title>
  <header>
    <hgroup>
      <h1>"Things to find"</h1>
      <p>"Each one starts with the guide, and goes from guest to guest."</p>
    </hgroup>
    if @is_guide {
      <button class="primary" on.click={@is_adding = true}>
        <Icon name={icons.plus}/>"Add a sight"
      </button>
    }
  </header>
  if @listed.is_empty() { <p class="empty">"Nothing has been listed yet."</p> }
  <ul class="cards">
    for summary in @listed key summary.sight.id {
      <SightCard summary={summary} is_guide={@is_guide}/>
    }
  </ul>
  if @is_adding {
    <NewSightDialog
      listed_names={@listed.map(it => Text(it.sight.details.name))}
      on.close={@is_adding = false}
    />
  }
}

view SightCard(summary: Summary, is_guide: Bool) {
  <li class="card stack">
    <div>
      <KindLine sight={summary.sight}/>
      <h2><a href="/sights/{summary.sight.id}">{summary.sight.details.name}</a></h2>
    </div>
    <p class="directions excerpt">{summary.sight.details.directions}</p>
    <dl class="tally">
      <div><dt>"Know it here"</dt><dd>{summary.knowing}</dd></div>
      <div><dt>"Waiting"</dt><dd>{summary.waiting}</dd></div>
      <div><dt>"Lessons"</dt><dd>{summary.lessons}</dd></div>
    </dl>
    <div class="row">
      if not is_guide { <WishButton summary={summary}/> }
      <a class="end" href="/sights/{summary.sight.id}">"See its line"</a>
    </div>
  </li>
}
