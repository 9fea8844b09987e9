// The dialog for choosing a courtyard.
import icons { Icon }
import widgets/dialog { Dialog }
import ./address
import ./best_score { BestScore }
import ./game
import ./levels { Number }
import ./tunes { Tune }

pub view Songbook(on.close) {
  fn choose(number: Number) {
    address.go_to(number)
    on.close()
  }

  fn choose_at_random() {
    choose(levels.last_number - Random.below(levels.last_number - tunes.songbook.size))
  }

  <Dialog class="songbook" aria-label="The songbook" on.close={on.close()}>
    <header>
      <h2>"The songbook"</h2>
      <button class="icon ghost" aria-label="Close" on.click={on.close()}>
        <Icon name={icons.x}/>
      </button>
    </header>
    <div class="tunes">
      for i, tune in tunes.songbook key i {
        <TuneButton number={i + 1} tune={tune} on.choose={choose(i + 1)}/>
      }
    </div>
    <footer>
      <p>"A ★ is for a perfect throw, made before any help in its courtyard."</p>
      <button on.click={choose_at_random()}><Icon name={icons.dices}/>"Make me up a tune"</button>
    </footer>
  </Dialog>
}

view TuneButton(number: Number, tune: Tune, on.choose) {
  <button class="plain tune" aria-current={number == game.level.number} on.click={on.choose()}>
    <strong>"{number}. {tune.title}"</strong>
    <span class="contour">
      for i, note in tune.notes key i {
        <i style.--hue={note.hue} style.--length={note.bar_length}></i>
      }
    </span>
    <BestScore number={number}/>
  </button>
}
