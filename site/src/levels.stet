// Courtyards are numbered, and a number always gives the same one. The first few play the
// songbook, and the rest play tunes that are made up.
import random
import ./layout
import ./puzzle { Puzzle }
import ./tunes { songbook }

pub const last_number = 9999

pub type Number = Int where 1 <= it <= last_number

pub data Level { number: Number, title: Text, puzzle: Puzzle }

pub fn build(number: Number) -> Level {
  var rng = random.new(number)
  tune = if number <= songbook.size { songbook[number - 1] } else { tunes.improvise(edit rng) }
  decoys = min(1 + number, 5)
  loop {
    if layout.attempt(tune, decoys, edit rng) is some(made) {
      return Level { number, title: tune.title, puzzle: made }
    }
  }
}

pub fn after(number: Number) -> Number { number % last_number + 1 }
