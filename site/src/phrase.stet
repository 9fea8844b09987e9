// The panel that shows the phrase, as a row of bars, and plays it.
import icons { Icon }
import ./best_score { BestScore }
import ./game

pub view Phrase() {
  // How many of its notes have been heard, while it's playing.
  live heard = if game.visit.playing is some(now) and now.activity == :listening {
    now.playback.sounded().size
  } else {
    0
  }

  <section class="panel phrase" aria-label="The tune">
    <hgroup>
      <p class="eyebrow">"Courtyard {game.level.number}"</p>
      <h2>{game.level.title}</h2>
      <BestScore number={game.level.number}/>
    </hgroup>
    <div class="notes">
      for i, note in game.level.puzzle.phrase() key i {
        <button
          class="plain note"
          class.sounding={i + 1 == @heard}
          style.--hue={note.hue}
          style.--length={note.bar_length}
          aria-label="Note {i + 1}, {note.label}"
          on.click={game.try_note(note)}
        >
          <span class="disc">{note.label}</span>
        </button>
      }
    </div>
    <footer>
      <button aria-disabled={game.is_throwing} on.click={game.listen()}>
        <Icon name={icons.volume_2}/>"Listen"
      </button>
      <button
        class="ghost"
        data-tip="Chalk the next leg of the recorded throw"
        aria-describedby="price-of-help"
        aria-disabled={not game.visit.has_more_hints()}
        on.click={game.take_hint()}
      >
        <Icon name={icons.pencil_line}/>"Hint"
      </button>
      <button
        class="ghost"
        data-tip="Watch the whole recorded throw"
        aria-describedby="price-of-help"
        aria-disabled={game.is_throwing}
        on.click={game.watch()}
      >
        <Icon name={icons.eye}/>"Show me"
      </button>
    </footer>
    <p id="price-of-help" class="price-of-help">
      if game.can_earn_star { "Hint and Show me give up this tune’s star." }
    </p>
  </section>
}
