// What a player is told before play begins.
import icons { Icon }
import ./game

// A browser won't play the tune until something is pressed, so this asks for that press.
pub view Welcome() {
  <div class="welcome">
    <p>
      <strong>"One ball. Make its ricochets play the tune."</strong>
      " Drag in the courtyard to aim, allow for the gale, and let go."
    </p>
    <button class="primary" on.click={game.listen()}>
      <Icon name={icons.volume_2}/>"Hear the tune"
    </button>
  </div>
}
