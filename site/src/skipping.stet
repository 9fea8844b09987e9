// The button that ends the wait for the player's ball.
import icons { Icon }
import ./game
import ./in_view
import ./stray_presses

pub view Skip() {
  <div class="lane">
    if stray_presses.keeps_skips_place {
      // This gets the focus if Skip goes while it has it, and passes it on.
      <div class="place" tabindex="-1" on.focus={in_view.focus_throw()}>
        if game.is_throwing {
          <button class="skip" on.click={game.skip()}>
            <Icon name={icons.skip_forward}/>"Skip"
          </button>
        }
      </div>
    }
  </div>
}
