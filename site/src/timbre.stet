// What a struck bar sounds like: its note, and overtones that come out as it's hit harder.
import ./flight { Force }

// The ways that a free bar vibrates. `ratio` multiplies its pitch, and `seconds` is how long that
// takes to die away. `softest` and `hardest` are levels, as percentages of the fundamental's.
pub table Mode | ratio: F64 | seconds: F64 | softest: Int | hardest: Int {
  fundamental  | 1.0        | 2.6          | 100          | 100
  second       | 2.756      | 1.3          | 8            | 85
  third        | 5.404      | 0.7          | 1            | 70
  fourth       | 8.933      | 0.35         | 0            | 55
  fifth        | 13.344     | 0.16         | 0            | 40
  sixth        | 18.638     | 0.06         | 0            | 30
}

// The fundamental's level.
pub const full_level = 1_000_000

pub fn Mode.level(self, force: Force) -> Int {
  // No overtone is as loud as the note itself.
  claim if self == :fundamental { result == full_level } else { 0 <= result < full_level }

  @softest * 10_000 + (@hardest - @softest) * force * force
}

pub proof fn harder_is_brighter(mode: Mode, soft: Force, hard: Force) {
  claim if soft < hard and mode != :fundamental { mode.level(soft) < mode.level(hard) }
}

// The fundamental's gain. Even the lightest graze can be heard, since it counts in the score.
pub fn loudness(force: Force) -> F64 { 0.09 + 0.0014 * F64(force) }
