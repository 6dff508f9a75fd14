// One sight: how to find it, and the people through whom it has been passed down.
import ../../src/account
import ../../src/lineage
import ../../src/sights
import ./drawing { Drawing }
import ./layout { Shell }
import ./lesson_forms { ConfirmForm, MarkForm }
import ./lesson_table { LessonTable }
import ./sight_forms { SightMenu }
import ./sight_parts { KindLine, WishButton }

view SightScreen(id: Text) at "/sights/{id}" in Shell {
  live summary = await Server.sights.one(id)
  live sight = @summary.sight
  live links = await Server.lineage.of(id)
  live may_see_links = await Server.lineage.may_see()
  live is_guide = await Server.account.is_guide()

  <title>{@sight.details.name}</title>
  <header>
    <hgroup>
      <KindLine sight={@sight}/>
      <h1>{@sight.details.name}</h1>
    </hgroup>
    if @is_guide { <SightMenu sight={@sight}/> } else { <WishButton summary={@summary}/> }
  </header>
  if not @sight.details.directions.is_blank() {
    <p class="directions">{@sight.details.directions}</p>
  }

  // The forms come first, since the drawing grows all season.
  if @is_guide {
    <MarkForm sight_id={id} links={@links}/>
  } else if @summary.progress is not :learned and not @links.is_empty() {
    <ConfirmForm sight_id={id} links={@links}/>
  }
  if not @may_see_links {
    <p class="empty">"You'll see who has passed this on once the guide has checked you in."</p>
  } else if @links.is_empty() {
    <p class="empty">"Nobody has learned this yet. The first line starts with the guide."</p>
  } else {
    <Drawing sight_name={@sight.details.name} links={@links}/>
  }
  if not @links.is_empty() {
    <section>
      <h2>"Every lesson"</h2>
      <LessonTable sight_id={id} links={@links}/>
    </section>
  }
}
