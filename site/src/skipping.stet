// The button that ends the wait for the player's ball.
import icons { Icon }
import ./game

pub view Skip() {
  if game.is_throwing {
    <div class="lane">
      <button class="skip" on.click={game.skip()}><Icon name={icons.skip_forward}/>"Skip"</button>
    </div>
  }
}
