// Tells a player why their game is gone.
import icons { Icon }
import ../state/game

pub view LossNotice() {
  <div class="loss alert warning" role="alert">
    <p>"Your saved game couldn't be read, so a new one has begun."</p>
    <button class="icon ghost" aria-label="Dismiss the notice" on.click={game.dismiss_loss()}>
      <Icon name={icons.x}/>
    </button>
  </div>
}
