// What goes with a sight, wherever it appears.
import icons { Icon }
import ../../src/sights { ListedSight, Summary }
import ../../src/wishes

pub view KindLine(sight: ListedSight) {
  <p class="eyebrow">
    match sight.details.kind {
      :star => <Icon name={icons.star}/>
      :constellation => <Icon name={icons.waypoints}/>
      :planet => <Icon name={icons.orbit}/>
      :deep_sky => <Icon name={icons.sparkles}/>
    }
    {sight.details.kind.label}
    if not sight.is_in_season { " · out of season" }
  </p>
}

pub view WishButton(summary: Summary) {
  live sight = summary.sight

  match summary.progress {
    :learned => <span class="badge success"><Icon name={icons.check}/>"You can find this"</span>
    :wished => {
      <div class="row">
        <a class="badge primary" href="/">"On your list"</a>
        <button
          class="ghost"
          aria-label="Drop my wish for {@sight.details.name}"
          on.click={await Server.wishes.drop(@sight.id)}
        >
          "Drop my wish"
        </button>
      </div>
    }
    :unlearned => {
      if @sight.is_in_season {
        <button
          aria-label="I'd like to learn {@sight.details.name}"
          on.click={await Server.wishes.make(@sight.id)}
        >
          <Icon name={icons.star}/>"I'd like to learn"
        </button>
      }
    }
  }
}
