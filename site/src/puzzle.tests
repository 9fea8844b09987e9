import vectors { vec2 }
import ./courtyard { Gale, Railing }

// The ball zigzags up an alley, which is open beyond `end`. At 45 degrees it first strikes at
// y = 573, and then at 493, 408, 317, 219, 114 and 1.
fn alley(end: F64) -> Courtyard {
  left = Railing { note: :c, from: vec2(450.0, 660.0), to: vec2(450.0, end) }
  right = Railing { note: :g, from: vec2(550.0, 660.0), to: vec2(550.0, end) }
  Courtyard { railings: [left, right], gale: Gale { mph: 0, heading: 0 } }
}

test "the phrase is what the throw played" {
  expect Puzzle.record(alley(370.0), Aim { turn: 90 })?.phrase() == [:g, :c, :g]
  expect Puzzle.record(alley(-50.0), Aim { turn: -90 })?.phrase() == [:c, :g, :c, :g, :c, :g, :c]
}

test "a throw that plays too few notes or too many makes no puzzle" {
  expect Puzzle.record(alley(450.0), Aim { turn: 90 }) is none
  expect Puzzle.record(alley(0.0), Aim { turn: 120 }) is none
}

test "a throw that only just catches a railing isn't forgiving" {
  expect Puzzle.record(alley(370.0), Aim { turn: 90 })?.is_forgiving() == true
  expect Puzzle.record(alley(413.0), Aim { turn: 90 })?.is_forgiving() == false
}
