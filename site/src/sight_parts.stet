// How a sight is labeled, wherever it appears.
import icons { Icon }
import ../../src/sights { ListedSight }

pub view KindLine(sight: ListedSight) {
  <p class="eyebrow">
    match sight.details.kind {
      :star => <Icon name={icons.star}/>
      :constellation => <Icon name={icons.waypoints}/>
      :planet => <Icon name={icons.orbit}/>
      :deep_sky => <Icon name={icons.sparkles}/>
    }
    {sight.details.kind.label}
    if not sight.is_in_season { " · out of season" }
  </p>
}
