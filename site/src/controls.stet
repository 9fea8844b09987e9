// The panel for aiming and throwing.
import icons { Icon }
import ./aim { Aim, widest_turn }
import ./dragging
import ./game
import ./weather { Vane }

pub view Controls() {
  <section class="panel" aria-label="Your aim">
    <Vane gale={game.yard.gale}/>
    <div class="dial">
      <label for="direction">"Direction" <b>{game.aimed.direction_in_words()}</b></label>
      <button class="icon ghost" aria-label="Aim left" on.click={game.nudge(turn: -1)}>
        <Icon name={icons.chevron_left}/>
      </button>
      <input
        key={dragging.slider_key}
        id="direction"
        type="range"
        aria-label="Direction"
        aria-valuetext={game.aimed.direction_in_words()}
        min={-widest_turn}
        max={widest_turn}
        value={game.aimed.turn}
        on.keydown={keep_arrows(event)}
        on.input={game.set_aim(Aim { ..game.aimed, turn: value })}
      />
      <button class="icon ghost" aria-label="Aim right" on.click={game.nudge(turn: 1)}>
        <Icon name={icons.chevron_right}/>
      </button>
    </div>
    <div class="dial">
      <label for="power">"Power" <b>"{game.aimed.power}"</b></label>
      <button class="icon ghost" aria-label="Softer" on.click={game.nudge(power: -1)}>
        <Icon name={icons.minus}/>
      </button>
      <input
        key={dragging.slider_key}
        id="power"
        type="range"
        aria-label="Power"
        min="1"
        max="100"
        value={game.aimed.power}
        on.keydown={keep_arrows(event)}
        on.input={game.set_aim(Aim { ..game.aimed, power: value })}
      />
      <button class="icon ghost" aria-label="Harder" on.click={game.nudge(power: 1)}>
        <Icon name={icons.plus}/>
      </button>
    </div>
    // A button that was really disabled would lose the keyboard's focus at each throw.
    <button id="throw" class="primary" aria-disabled={game.is_throwing} on.click={game.throw()}>
      "Throw"
    </button>
  </section>
}

// On a slider, the arrow keys move that slider.
fn keep_arrows(event: KeyEvent) {
  if event.key.starts_with("Arrow") { event.stop_propagation() }
}
