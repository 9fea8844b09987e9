// Where things in the courtyard fall in the picture. The floor is seen from above and in front, so
// its depth is squashed. There's no perspective, since a far bar mustn't look shorter than it is.
import vectors { vec2 }
import ./courtyard { Point, Railing }

pub const width = 1100.0
pub const height = 730.0

// The floor's back left corner.
pub const corner: Point = vec2(50.0, 205.0)
pub const squash = 0.74

pub fn project(floor: Point) -> Point { corner + vec2(floor.x, floor.y * squash) }

// The place on the floor that's under the pointer, for an event on the whole picture.
pub fn floor_under(event: PointerEvent) -> Point {
  shown = vec2(event.x, event.y) * (width / event.width) - corner
  vec2(shown.x, shown.y / squash)
}

// A point as SVG writes it.
pub fn xy(point: Point) -> Text { "{point.x.to_fixed(1)},{point.y.to_fixed(1)}" }

pub fn bar_height(railing: Railing) -> F64 { F64(railing.note.bar_length) * 0.066 }

// Whether a railing stands between the player and this point of the floor.
pub fn is_in_front(railing: Railing, point: Point) -> Bool {
  run = railing.to - railing.from
  along = (point.x - railing.from.x) / run.x
  -0.25 < along < 1.25 and railing.from.y + run.y * along.clamp(0.0, 1.0) > point.y
}
