// Says that the season isn't saved, for as long as that's so.
import icons { Icon }
import ../state

pub view SaveSign() {
  if state.has_save_failed {
    <p class="unsaved" role="alert">
      <Icon name={icons.triangle_alert}/>
      "This season couldn't be saved. Your latest play may be lost."
    </p>
  }
}
