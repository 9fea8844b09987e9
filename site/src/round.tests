import ./notes { Note }

const mice = levels.build(1)

type FrameLength = Int where 1 <= it <= 5000

fn play_out(edit visit: Round, frame_ms: FrameLength = 16) -> List<Note> {
  var heard = List<Note>()
  while visit.playing is not none {
    heard += visit.advance(Duration.from_ms(frame_ms)).map(strike => strike.note)
  }

  heard
}

test "the notes that are heard are the notes that are scored" (aimed: Aim, frame_ms: FrameLength) {
  var visit = Round(mice)
  visit.throw(aimed, is_unaided: true)
  heard = play_out(edit visit, frame_ms: frame_ms)
  expect heard == flight.throw(mice.puzzle.yard, aimed).notes()
  expect visit.latest?.score == scoring.score([:e, :d, :c], heard)
}

test "listening plays the phrase, and isn't a throw" {
  var visit = Round(mice)
  visit.listen()
  expect play_out(edit visit) == [:e, :d, :c]
  expect visit.latest is none and visit.throws == 0
}

test "a throw interrupts the phrase, and nothing interrupts a throw" {
  var visit = Round(mice)
  visit.listen()
  visit.throw(mice.puzzle.solution, is_unaided: true)
  visit.throw(Aim {}, is_unaided: true)
  visit.listen()
  expect play_out(edit visit) == [:e, :d, :c]
  expect visit.latest?.score.percent == 100 and visit.throws == 1
}

test "Listen and Show me start the recording again, even when it's half played" {
  var visit = Round(mice)
  if each(true, false) { visit.listen() } else { visit.watch() }
  expect visit.advance(800ms).size == 1
  if each(true, false) { visit.listen() } else { visit.watch() }
  expect visit.advance(500ms).is_empty()
  expect play_out(edit visit) == [:e, :d, :c]
}

test "one long frame lands a throw just as waiting does" (
  aimed: Aim,
  is_unaided: Bool,
  skip_ms: FrameLength,
) {
  var waited = Round(mice)
  waited.throw(aimed, is_unaided)
  var skipped = copy waited
  heard = skipped.advance(Duration.from_ms(skip_ms)) + skipped.advance(flight.longest_wait)
  expect heard.map(strike => strike.note) == play_out(edit waited)
  expect skipped == waited
}
