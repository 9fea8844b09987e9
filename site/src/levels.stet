// Courtyards are numbered, and a number always gives the same one. The first few play the
// songbook, and the rest play tunes that are made up.
import random
import ./aim { Aim }
import ./courtyard { Courtyard, Gale }
import ./flight { throw }
import ./layout
import ./puzzle { Puzzle }
import ./tunes { songbook }

pub const last_number = 9999

pub type Number = Int where 1 <= it <= last_number

pub data Level { number: Number, title: Text, puzzle: Puzzle }

// Some rhythms hardly fit in a courtyard, so a made-up tune is swapped after this many attempts.
const attempts_per_tune = 1000

pub fn build(number: Number) -> Level {
  claim result.number == number
  claim result.puzzle.survives_any_slip()

  // It takes some aiming, and it takes the gale.
  claim throw(result.puzzle.yard, Aim {}).notes() != result.puzzle.phrase()
  claim throw(without_gale(result.puzzle.yard), result.puzzle.solution).notes()
    != result.puzzle.phrase()

  var rng = random.new(number)
  decoys = min(1 + number, 5)
  loop {
    tune = if number <= songbook.size { songbook[number - 1] } else { tunes.improvise(edit rng) }
    for _ in 0..attempts_per_tune {
      if layout.attempt(tune, decoys, edit rng) is some(made) {
        return Level { number, title: tune.title, puzzle: made }
      }
    }
  }
}

spec fn without_gale(yard: Courtyard) -> Courtyard {
  Courtyard { ..yard, gale: Gale { mph: 0, heading: 0 } }
}

pub fn after(number: Number) -> Number { number % last_number + 1 }
