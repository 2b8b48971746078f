// Tells a player why their game is gone.
import icons { Icon }
import ../state/unreadable

pub view UnreadableNotice() {
  <div class="unreadable alert warning" role="alert">
    <p>"Your saved game couldn't be read, so a new one has begun."</p>
    <button
      class="icon ghost"
      aria-label="Dismiss the notice"
      on.click={unreadable.dismiss_notice()}
    >
      <Icon name={icons.x}/>
    </button>
  </div>
}
