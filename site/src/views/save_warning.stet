// The line at the foot of the toolbox, for as long as saving fails.
import icons { Icon }
import ../state/saving

pub view SaveWarning() {
  if saving.is_unsaved {
    <p class="save-warning" role="alert">
      <Icon name={icons.triangle_alert}/>"Your progress isn't being saved."
    </p>
  }
}
