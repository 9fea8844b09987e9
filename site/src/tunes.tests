import codec
import sha256 { sha256 }

// Tunes cost far less than courtyards, so this can cover every number.
test "each number above 12 starts from the tune that it always has" {
  var written = ""
  for number in 13..=9999 {
    var rng = random.new(number)
    made = improvise(edit rng)
    melody = made.notes.map(note => note.label).join(" ")
    rhythm = made.gaps.map(gap => "{gap}").join(" ")
    written.add("{made.title}: {melody}: {rhythm}\n")
  }

  expect codec.hex(sha256(written)[..8]) == "4054975bf84b322b"
}
