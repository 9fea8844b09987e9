fn one_second_flight() -> Flight {
  Flight {
    path: List.filled(240, Point.zero()),
    strikes: [24, 25, 239].map(tick => Strike { tick, railing: 0, note: :c, force: 50 }),
  }
}

test "a strike waits for its moment, and a long frame doesn't lose one" {
  var playing = Playback(one_second_flight())
  expect playing.advance(99ms).is_empty()
  expect playing.advance(500ms).map(strike => strike.tick) == [24, 25]
  expect playing.advance(0s).is_empty()
  expect playing.trail().size == 144 and not playing.is_over()
  expect playing.advance(1h).map(strike => strike.tick) == [239]
  expect playing.trail().size == 240 and playing.is_over()
}
