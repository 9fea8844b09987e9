// The button that ends the wait for the player's ball.
import icons { Icon }
import ./controls { focus_throw }
import ./display { Display }
import ./game
import ./stray_presses

pub view Skip() {
  <div class="lane" on.mount={Display.follow_view()}>
    if stray_presses.keeps_skips_place {
      // This gets the focus if Skip goes while it has it, and passes it on.
      <div class="place" tabindex="-1" on.focus={focus_throw()}>
        if game.is_throwing {
          <button class="skip" on.click={game.skip()}>
            <Icon name={icons.skip_forward}/>"Skip"
          </button>
        }
      </div>
    }
  </div>
}
