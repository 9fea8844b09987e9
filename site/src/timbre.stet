// What a struck bar sounds like: its note, and overtones that come out as it's hit harder.
import ./flight { Force, full_force }
import ./notes { Note }

// The ways that a free bar vibrates. `ratio` multiplies its pitch, and `seconds` is how long that
// takes to die away. `softest` and `hardest` are levels, as percentages of the fundamental's.
pub table Mode | ratio: F64 | seconds: F64 | softest: Int | hardest: Int {
  fundamental  | 1.0        | 2.6          | 100          | 100
  second       | 2.756      | 1.3          | 8            | 85
  third        | 5.404      | 0.7          | 1            | 70
  fourth       | 8.933      | 0.35         | 0            | 55
  fifth        | 13.344     | 0.16         | 0            | 40
  sixth        | 18.638     | 0.06         | 0            | 30
}

// The fundamental's level.
pub const full_level = 1_000_000

pub fn Mode.level(self, force: Force) -> Int {
  // No overtone is as loud as the note itself.
  claim if self == :fundamental { result == full_level } else { 0 <= result < full_level }

  // This rises ever more steeply, from 0 to 10,000 at full force.
  brightness = 10_000 * force * (force + 70) / (full_force * (full_force + 70))
  @softest * 10_000 + (@hardest - @softest) * brightness
}

pub proof fn harder_is_brighter(mode: Mode, soft: Force, hard: Force) {
  claim if soft < hard and mode != :fundamental { mode.level(soft) < mode.level(hard) }
}

// The fundamental's gain, where 1 is the most that a speaker can play.
fn loudness(force: Force) -> F64 { 0.09 + 0.0012 * F64(force) }

// One of the sine waves in a clang. Its gain jumps to `peak`, and dies away over `seconds`.
pub data Tone { hertz: F64, peak: F64, seconds: F64 }

pub fn Mode.tone(self, note: Note, force: Force) -> Tone {
  // The lowest tone has the note's pitch. Even the lightest graze can be heard, since it counts in
  // the score.
  claim if self == :fundamental {
    result.hertz == note.frequency() and 0.05 <= result.peak <= 0.25 and result.seconds >= 1.0
  } else {
    note.frequency() < result.hertz < 16_000.0
  }

  Tone {
    hertz: note.frequency() * @ratio,
    peak: loudness(force) * F64(@level(force)) / F64(full_level),
    seconds: @seconds,
  }
}

// A tone's gain, as a share of the note's own.
spec fn share(mode: Mode, note: Note, force: Force) -> F64 {
  mode.tone(note, force).peak / Mode.fundamental.tone(note, force).peak
}

proof fn share_is_level(mode: Mode, note: Note, force: Force) {
  claim (share(mode, note, force) - F64(mode.level(force)) / 1e6).abs() <= 1e-9
}

pub proof fn harder_sounds_brighter(mode: Mode, note: Note, soft: Force, hard: Force) {
  require soft < hard
  claim mode.tone(note, soft).peak < mode.tone(note, hard).peak
  claim if mode != :fundamental { share(mode, note, soft) < share(mode, note, hard) < 1.0 }

  harder_is_brighter(mode, soft, hard)
  share_is_level(mode, note, soft)
  share_is_level(mode, note, hard)
}
