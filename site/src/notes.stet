// The notes that railings are tuned to. A note is defined by the length of its bars, in
// millimeters, and its pitch follows from that.

pub table Note | label: Str | bar_length: Int | hue: Int {
  c            | "C"        | 1200            | 4
  d            | "D"        | 1133            | 28
  e            | "E"        | 1069            | 50
  f            | "F"        | 1039            | 92
  g            | "G"        | 980             | 152
  a            | "A"        | 925             | 186
  b            | "B"        | 873             | 214
  high_c       | "C′"       | 849             | 252
  high_d       | "D′"       | 801             | 286
  high_e       | "E′"       | 756             | 326
}

// A bar's frequency times the square of its length is the same for all bars of one stock. This
// stock rings at middle C when it's cut to 1200 mm.
const iron_stock = 261.6256 * 1200.0 * 1200.0

// The pitch in hertz.
pub fn Note.frequency(self) -> F64 {
  length = F64(@bar_length)
  iron_stock / (length * length)
}

pub proof fn longer_rings_lower(one: Note, other: Note) {
  claim (one.bar_length > other.bar_length) == (one.frequency() < other.frequency())

  // No two notes sound alike, since the score tells them apart. A semitone is about 6%.
  claim if Int(one) < Int(other) { one.frequency() * 1.05 < other.frequency() }
}
