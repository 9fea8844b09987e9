// A courtyard as it's seen from above, in centimeters. x runs to the right, and y runs from the
// house at the back toward the thrower at the front.
import vectors { Vec2, vec2 }
import ./notes { Note }

pub type Point = Vec2<F64>

pub const width = 1000.0
pub const depth = 660.0
pub const throwing_spot: Point = vec2(500.0, 610.0)

// A short run of upright bars, which are all cut to one length and ring as one.
pub data Railing { note: Note, from: Point, to: Point }

// `heading` is where the gale blows to, in degrees clockwise from straight ahead.
pub data Gale { mph: Int, heading: Int }

pub data Courtyard { railings: List<Railing>, gale: Gale }

// The unit vector that's this many degrees clockwise from straight ahead.
pub fn bearing(degrees: F64) -> Point {
  angle = degrees.to_radians()
  vec2(angle.sin(), -angle.cos())
}

// `along` is a unit vector. A railing with longer bars is wider too.
pub fn Railing.centered(note: Note, center: Point, along: Point) -> Railing {
  half = along * (F64(note.bar_length) * 0.058)
  Railing { note, from: center - half, to: center + half }
}

pub fn Railing.center(self) -> Point { (@from + @to) / 2.0 }

pub fn Railing.nearest_to(self, point: Point) -> Point {
  run = @to - @from
  @from + run * ((point - @from).dot(run) / run.length_squared()).clamp(0.0, 1.0)
}

pub fn Railing.distance_to(self, point: Point) -> F64 { (point - @nearest_to(point)).length() }

// The ball's acceleration, which grows with the square of the wind's speed.
pub fn Gale.push(self) -> Point { bearing(F64(@heading)) * (0.065 * F64(@mph) * F64(@mph)) }

pub fn is_inside(point: Point, margin: F64 = 0.0) -> Bool {
  margin <= point.x <= width - margin and margin <= point.y <= depth - margin
}
