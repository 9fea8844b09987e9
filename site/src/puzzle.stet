// A puzzle is a courtyard, and a phrase that's known to be playable there.
import ./aim { Aim }
import ./courtyard { Courtyard }
import ./flight { Flight, throw }
import ./notes { Note }

// Other files can't build one of these or change it, so no phrase can be made up.
pub type Puzzle {
  pub readonly yard: Courtyard,
  pub readonly solution: Aim,
  pub readonly recording: Flight,
}
  claim identical(@recording, throw(@yard, @solution))
  claim 3 <= @recording.strikes.size <= 7

// Makes the throw and records it, if what it plays is the right length for a phrase.
pub fn Puzzle.record(yard: Courtyard, solution: Aim) -> Puzzle? {
  claim (result is not none) == (3 <= throw(yard, solution).strikes.size <= 7)
  claim if result is some(made) { identical(made.yard, yard) and made.solution == solution }

  recording = throw(yard, solution)
  if 3 <= recording.strikes.size <= 7 { Puzzle { yard, solution, recording } } else { none }
}

pub fn Puzzle.phrase(self) -> List<Note> {
  claim result == throw(@yard, @solution).notes()
  claim 3 <= result.size <= 7

  @recording.notes()
}

pub spec fn Puzzle.survives_any_slip(self) -> Bool {
  every turn in -1..=1 {
    every power in -2..=2 {
      throw(@yard, @solution.nudged(turn: turn, power: power)).notes() == @phrase()
    }
  }
}

// Whether every aim within half a degree and two points of power plays the phrase too.
pub fn Puzzle.is_forgiving(self) -> Bool {
  claim result == @survives_any_slip()

  for turn in -1..=1 {
    for power in -2..=2 {
      if throw(@yard, @solution.nudged(turn: turn, power: power)).notes() != @phrase() {
        return false
      }
    }
  }

  true
}
