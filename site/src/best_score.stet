// A courtyard's best score and any star, as the songbook and the tune's panel both write them.
import ./levels { Number }
import ./saves

pub view BestScore(number: Number) {
  if saves.best(number) is some(best) {
    <span class="best" class.perfect={best.percent == 100}>
      if best.has_star { "★ " }
      "{best.percent}%"
    </span>
  }
}
