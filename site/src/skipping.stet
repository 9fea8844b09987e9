// The button that ends the wait for the player's ball.
import icons { Icon }
import ./controls { focus_throw }
import ./display { Display }
import ./double_press
import ./game

// Skip's place outlasts it for a moment. Otherwise a press that came just too late would fall on
// the courtyard and throw.
pub view Skip() {
  var keeps_place = false

  task linger {
    restart on game.is_throwing

    if not game.is_throwing { await sleep(Duration.from_ms(double_press.longest_gap_ms)) }
    @keeps_place = game.is_throwing
  }

  <div class="lane" on.mount={Display.follow_view()}>
    if game.is_throwing or @keeps_place {
      // This gets the focus if Skip goes while it has it, and passes it on.
      <div class="place" tabindex="-1" on.focus={focus_throw()}>
        if game.is_throwing {
          <button class="skip" on.click={game.skip()}>
            <Icon name={icons.skip_forward}/>"Skip"
          </button>
        }
      </div>
    }
  </div>
}
