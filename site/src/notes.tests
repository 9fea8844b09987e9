test "the bars are cut to a C major scale, to within three cents" {
  concert_pitches = [261.63, 293.66, 329.63, 349.23, 392.0, 440.0, 493.88, 523.25, 587.33, 659.26]
  for i, note in Note.all {
    cents = 1200.0 * (note.frequency() / concert_pitches[i]).log2()
    expect cents.abs() < 3.0
  }
}

test "a longer bar rings lower" (one: Note, other: Note) {
  expect (one.bar_length > other.bar_length) == (one.frequency() < other.frequency())
}
