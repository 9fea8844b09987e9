// A courtyard's best score and any star, as the songbook and the tune's panel both write them.
import ./game
import ./levels { Number }

pub view BestScore(number: Number) {
  if game.saved_progress.best(number) is some(best) {
    <span class="best" class.perfect={best.percent == 100}>
      if best.has_star { "★ " }
      "{best.percent}%"
    </span>
  }
}
