// Says that the season isn't saved, for as long as that's so.
import icons { Icon }
import ../saving/saved_best
import ../saving/saved_season
import ../saving/spare

// A reload or a crash could lose some of what this tab has.
live is_play_at_risk = saved_season.has_failed or saved_best.has_failed or spare.is_in_doubt

pub view SaveSign() {
  if @is_play_at_risk {
    <p class="unsaved" role="alert">
      <Icon name={icons.triangle_alert}/>
      "This season couldn't be saved. Your latest play may be lost."
    </p>
  }
}
