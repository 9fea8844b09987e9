test "the words for a gale agree with the way that it pushes the ball" {
  gale = Gale { mph: 40, heading: 15 * each(0..24) }
  (words, push) = (direction(gale), gale.push())
  expect words.contains("right") == (push.x > 1.0) and words.contains("left") == (push.x < -1.0)
  expect words.contains("toward") == (push.y > 1.0) and words.contains("away") == (push.y < -1.0)
}
