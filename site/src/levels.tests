import codec
import sha256 { sha256 }
import ./aim { Aim }
import ./courtyard { Courtyard, Gale }
import ./flight { force_of, throw }
import ./picture { xy }

test "each tune in the songbook has a courtyard, where it takes the gale and some aiming" {
  for i, tune in songbook {
    level = build(i + 1)
    (yard, solution) = (level.puzzle.yard, level.puzzle.solution)
    expect level.title == tune.title
    expect throw(yard, solution).notes() == tune.notes
    expect yard.railings.size > tune.notes.size

    becalmed = Courtyard { ..yard, gale: Gale { mph: 0, heading: 0 } }
    expect throw(becalmed, solution).notes() != tune.notes
    expect throw(yard, Aim {}).notes() != tune.notes
  }
}

test "the recorded throws keep the songbook's rhythms, to within a twentieth of a second" {
  for i, tune in songbook {
    strikes = build(i + 1).puzzle.recording.strikes
    for j, gap in tune.gaps {
      expect ((strikes[j + 1].tick - strikes[j].tick) * 100 / 240 - gap).abs() < 5
    }
  }
}

test "any number gives a courtyard that's fair, and the same one each time" (number: Number) {
  set_time_limit(120s)
  level = build(number)
  expect level.puzzle.is_forgiving()
  expect level == build(number)
}

test "however fast a courtyard's gale drives the ball, a slower hit has less force" (
  number: Number,
) {
  set_time_limit(120s)
  yard = build(number).puzzle.yard
  var top_speed = 0.0
  for turn in -170..=170 by 5 {
    path = throw(yard, Aim { turn, power: 100 }).path
    for tick in 1..path.size {
      top_speed = max(top_speed, (path[tick] - path[tick - 1]).length() * 240.0)
    }
  }

  expect top_speed <= 800.0 and force_of(top_speed - 7.0) < force_of(top_speed)
}

expect after(1) == 2 and after(9999) == 1

// All that a number stands for, with its railings placed to the millimeter.
fn describe(number: Number) -> List<Text> {
  Level { title, puzzle, .. } = build(number)
  (gale, solution) = (puzzle.yard.gale, puzzle.solution)
  var lines: List<Text> = [
    title,
    "{gale.mph} mph toward {gale.heading}",
    "turn {solution.turn}, power {solution.power}",
    puzzle.recording.strikes.map(strike => "{strike.note.label} at {strike.tick}").join(", "),
  ]

  for railing in puzzle.yard.railings {
    lines.push("{railing.note.label} from {xy(railing.from)} to {xy(railing.to)}")
  }

  lines
}

// slow/every-courtyard.sh uses this too.
fn fingerprint(first: Number, last: Number) -> Text {
  var lines = List<Text>()
  for number in first..=last { lines += describe(number) }
  codec.hex(sha256(lines.join("\n"))[..8])
}

// Shared addresses and saved scores hold only a number. So if either of these two tests fails, a
// change has moved the courtyards that players already have.
test "courtyard 13 is the one that it has always been" {
  expect describe(13) == [
    "The Tomcat’s Fancy",
    "32 mph toward 180",
    "turn -25, power 82",
    "D′ at 196, A at 368, C′ at 454, G at 540",
    "D′ from 363.9,225.0 to 421.2,151.8",
    "A from 711.8,154.9 to 790.2,228.2",
    "D′ from 211.6,256.0 to 264.5,179.6",
    "G from 567.2,302.0 to 673.4,261.4",
    "D′ from 302.6,286.7 to 366.5,354.1",
    "C′ from 817.2,352.1 to 735.9,407.7",
    "F from 114.1,564.4 to 166.7,456.0",
    "F from 245.2,501.8 to 355.4,550.6",
    "D′ from 844.0,543.9 to 936.6,550.4",
  ]
}

test "the first fifty courtyards and the last ten are the ones that they have always been" {
  set_time_limit(120s)
  expect fingerprint(1, 12) == "0ca0fc9ff31e95f4"

  // The first tunes of 22, 34 and 41 don't fit, and are swapped.
  expect fingerprint(13, 50) == "05da0a7269353dc9"
  expect fingerprint(9990, 9999) == "7b6a5574a90bc421"
}
