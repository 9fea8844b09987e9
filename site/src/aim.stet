// An aim is two whole numbers, so that a player can repeat any throw exactly, including the
// recorded one.
import json { Json }
import ./courtyard { Point, bearing, throwing_spot }

pub const widest_turn = 170

// Half degrees to the right of straight ahead.
pub type Turn = Int where -widest_turn <= it <= widest_turn
pub type Power = Int where 1 <= it <= 100

pub data Aim { turn: Turn = 0, power: Power = 50 }
pub Aim is Json

pub fn Aim.degrees(self) -> F64 { F64(@turn) / 2.0 }

// Gives text such as "28.5° right".
pub fn Aim.direction_in_words(self) -> Text {
  if @turn == 0 { return "straight" }
  side = if @turn < 0 { "left" } else { "right" }
  "{@degrees().abs().to_fixed(1)}° {side}"
}

// In centimeters a second.
pub fn Aim.velocity(self) -> Point { bearing(@degrees()) * (300.0 + 3.0 * F64(@power)) }

// Moves the aim by some steps, and stops at its limits.
pub fn Aim.nudged(self, turn: Int = 0, power: Int = 0) -> Aim {
  claim if -widest_turn <= @turn + turn <= widest_turn { result.turn == @turn + turn }
  claim if 1 <= @power + power <= 100 { result.power == @power + power }

  Aim {
    turn: (Int(@turn) + turn).clamp(-widest_turn, widest_turn),
    power: (Int(@power) + power).clamp(1, 100),
  }
}

// An aim is drawn as an arrow on the floor, whose length shows its power.
const shortest_arrow = 40.0
const arrow_per_power = 2.2

pub fn Aim.arrow_tip(self) -> Point {
  throwing_spot + bearing(@degrees()) * (shortest_arrow + arrow_per_power * F64(@power))
}

// The aim that points at this place on the floor, with the arrow's tip as near to it as it can be.
pub fn Aim.toward(target: Point) -> Aim {
  offset = target - throwing_spot
  turn = 2.0 * offset.x.atan2(-offset.y).to_degrees()
  power = (offset.length() - shortest_arrow) / arrow_per_power
  Aim {
    turn: turn.round().to_int_clamped(-widest_turn, widest_turn),
    power: power.round().to_int_clamped(1, 100),
  }
}
