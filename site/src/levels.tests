import ./aim { Aim }
import ./courtyard { Courtyard, Gale }
import ./flight { throw }

test "each tune in the songbook has a courtyard, where it takes the gale and some aiming" {
  for i, tune in songbook {
    level = build(i + 1)
    (yard, solution) = (level.puzzle.yard, level.puzzle.solution)
    expect level.title == tune.title
    expect throw(yard, solution).notes() == tune.notes
    expect yard.railings.size > tune.notes.size

    becalmed = Courtyard { ..yard, gale: Gale { mph: 0, heading: 0 } }
    expect throw(becalmed, solution).notes() != tune.notes
    expect throw(yard, Aim {}).notes() != tune.notes
  }
}

test "the recorded throws keep the songbook's rhythms, to within a twentieth of a second" {
  for i, tune in songbook {
    strikes = build(i + 1).puzzle.recording.strikes
    for j, gap in tune.gaps {
      expect ((strikes[j + 1].tick - strikes[j].tick) * 100 / 240 - gap).abs() < 5
    }
  }
}

test "any number gives a courtyard that's fair, and the same one each time" (number: Number) {
  set_time_limit(120s)
  level = build(number)
  expect level.puzzle.is_forgiving()
  expect level == build(number)
}

expect after(1) == 2 and after(9999) == 1
