import vectors { vec2 }

const calm = Gale { mph: 0, heading: 0 }

fn across(note: Note, y: F64) -> Railing { Railing.centered(note, vec2(500.0, y), vec2(1.0, 0.0)) }

test "in calm air the ball flies straight into the hedge, and makes no sound" {
  flown = throw(Courtyard { railings: [], gale: calm }, Aim {})
  expect flown.strikes.is_empty()
  expect flown.path.all(point => point.x == 500.0)

  // 610 cm at 450 cm a second is 325.3 ticks.
  expect flown.path.size == 327
}

test "a gale from the side carries the ball half its push in the first second" {
  flown = throw(Courtyard { railings: [], gale: Gale { mph: 40, heading: 90 } }, Aim {})
  expect (flown.path[ticks_per_second] - vec2(552.0, 160.0)).length() < 0.5
}

test "a railing sounds its own note once, and sends the ball back" {
  flown = throw(Courtyard { railings: [across(:c, 100.0), across(:g, 300.0)], gale: calm }, Aim {})
  expect flown.strikes == [Strike { tick: 158, railing: 1, note: :g, force: 72 }]
  expect flown.path[flown.path.size - 1].y > courtyard.depth
}

test "a faster ball hits harder, and a glancing one softer" {
  square = Courtyard { railings: [across(:c, 300.0)], gale: calm }
  slanted = Railing.centered(:c, vec2(500.0, 300.0), courtyard.bearing(30.0))
  expect throw(square, Aim { power: 100 }).strikes[0].force == 96
  expect throw(square, Aim { power: 1 }).strikes[0].force == 48
  expect throw(Courtyard { railings: [slanted], gale: calm }, Aim {}).strikes[0].force == 36
}

// The force of a hit that's `slant` degrees off square, on a railing that faces this way.
fn force_at(facing: F64, slant: F64, speed: F64) -> Force {
  center = vec2(500.0, 300.0)
  railing = Railing.centered(:c, center, courtyard.bearing(facing + 90.0))
  var ball = Ball {
    position: center + courtyard.bearing(facing) * 13.0,
    velocity: courtyard.bearing(facing + slant) * -speed,
  }

  expect ball.is_hitting(railing)
  force = ball.bounce_off(railing)
  expect not ball.is_hitting(railing)
  force
}

type Slant = Int where 10 <= it <= 80
type Speed = Int where 200 <= it <= 550

test "whichever way a railing faces, a faster or squarer hit has more force" (
  facing: u16,
  slant: Slant,
  speed: Speed,
) {
  force = force_at(F64(facing), F64(slant), F64(speed))
  expect force_at(F64(facing), F64(slant), F64(speed + 50)) > force
  expect force_at(F64(facing), F64(slant + 9), F64(speed)) < force
}

test "a ball that the gale presses along a railing hops, and doesn't rattle" {
  beside = Railing { note: :c, from: vec2(514.01, 0.0), to: vec2(514.01, 660.0) }
  flown = throw(Courtyard { railings: [beside], gale: Gale { mph: 54, heading: 90 } }, Aim {})
  expect flown.notes() == [:c, :c, :c]
}

test "a ball that's trapped stops after eight seconds" {
  trap = Courtyard { railings: [across(:c, 400.0), across(:d, 640.0)], gale: calm }
  expect throw(trap, Aim {}).path.size == 1920
}

type Mph = Int where 0 <= it <= 54

// Fifteen railings in a grid, each at its own slant.
fn thicket(slant: u16, gale: Gale) -> Courtyard {
  railings = List.filled_by(15, i => {
    center = vec2(140.0 + 180.0 * F64(i % 5), 110.0 + 180.0 * F64(i / 5))
    Railing.centered(Note.all[i % 10], center, courtyard.bearing(F64(Int(slant) * (i + 1))))
  })

  Courtyard { railings, gale }
}

test "every swerve is one strike, and nothing else is" (
  aimed: Aim,
  slant: u16,
  mph: Mph,
  heading: u16,
) {
  yard = thicket(slant, Gale { mph, heading })
  flown = throw(yard, aimed)
  for tick in 1..flown.path.size - 1 {
    bend = flown.path[tick + 1] - flown.path[tick] * 2.0 + flown.path[tick - 1]
    has_swerved = (bend * 240.0 * 240.0 - yard.gale.push()).length() > 1.0
    expect flown.strikes.count(strike => strike.tick == tick) == (if has_swerved { 1 } else { 0 })
  }
}

test "the ball never passes through a railing" (aimed: Aim, slant: u16, mph: Mph, heading: u16) {
  yard = thicket(slant, Gale { mph, heading })
  path = throw(yard, aimed).path
  for tick in 1..path.size {
    stride = (path[tick] - path[tick - 1]).length()
    expect yard.railings.all(railing => railing.distance_to(path[tick]) > stride)
  }
}
