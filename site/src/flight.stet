// The ball's physics. A whole flight is worked out at once, in fixed ticks, so the same throw
// always plays the same notes, however fast the screen draws it.
import ./aim { Aim }
import ./courtyard { Courtyard, Gale, Point, Railing }
import ./notes { Note }
import ./ricochets { follows_the_ball, has_every_bounce, is_a_bounce }

// At this rate the fastest ball moves less than its reach in a tick, so it can't skip a railing.
pub const ticks_per_second = 240
pub const longest_flight = 8 * ticks_per_second
pub const longest_wait = Duration.from_seconds(longest_flight / ticks_per_second)

// How near the ball's center is to a railing's line when they touch.
pub const reach = 14.0

// Rubber keeps most of its speed, and always springs clear. Without `least_rebound`, the gale could
// pin the ball to a railing, and one strike would turn into a rattle of notes.
const springiness = 0.93
const least_rebound = 45.0

// Force goes up by one for this many centimeters a second. Full force is out of a ball's reach,
// even with the gale behind it, or the hardest hits would all sound alike.
const impact_per_force = 6.2
pub const full_force = 130

pub type Force = Int where 0 <= it <= full_force

// `railing` is a position in the courtyard's list.
pub data Strike { tick: Int, railing: Int, note: Note, force: Force }

// `path` has the ball's position at each tick, until it's in the hedge or its time is up.
pub data Flight { path: List<Point>, strikes: List<Strike> }

pub fn Flight.notes(self) -> List<Note> {
  // The phrase and the score read these, and the speaker reads the strikes, so they have to agree.
  claim result.size == @strikes.size and every i, strike in @strikes { result[i] == strike.note }

  @strikes.map(strike => strike.note)
}

pub fn throw(yard: Courtyard, aimed: Aim) -> Flight {
  spec thrown = Ball.thrown(aimed)
  claim 1 <= result.path.size <= longest_flight
  claim every strike in result.strikes {
    0 <= strike.tick < result.path.size
      and 0 <= strike.railing < yard.railings.size
      and strike.note == yard.railings[strike.railing].note
  }

  claim every i in 1..result.strikes.size { result.strikes[i - 1].tick < result.strikes[i].tick }

  // Only the gale and its bounces move the ball, until it's in the hedge or its time is up.
  claim follows_the_ball(result.path, yard, thrown)
  claim every tick, point in result.path {
    (tick == result.path.size - 1) == (tick == longest_flight - 1 or not courtyard.is_inside(point))
  }

  // There's no bounce without a strike, and no strike without a bounce.
  claim has_every_bounce(result.strikes, yard, thrown, result.path.size)
  claim every strike in result.strikes { is_a_bounce(strike, yard, thrown) }

  var ball = Ball.thrown(aimed)
  var path: List<Point> = [ball.position], strikes = List<Strike>()
  while path.size < longest_flight and courtyard.is_inside(ball.position) {
    invariant identical(ball, ricochets.leaving(yard, thrown, path.size - 1))
    invariant follows_the_ball(path, yard, thrown)
    invariant identical(path[path.size - 1], ball.position)
    invariant has_every_bounce(strikes, yard, thrown, path.size)
    invariant every strike in strikes { is_a_bounce(strike, yard, thrown) }

    ball.drift(yard.gale)
    if yard.railings.find_where(railing => ball.is_hitting(railing)) is some(hit) {
      force = ball.bounce_off(yard.railings[hit])
      strikes.push(Strike { tick: path.size, railing: hit, note: yard.railings[hit].note, force })
    }

    path.push(ball.position)
  }

  Flight { path, strikes }
}

pub data Ball { position: Point, velocity: Point }

pub fn Ball.thrown(aimed: Aim) -> Ball {
  Ball { position: courtyard.throwing_spot, velocity: aimed.velocity() }
}

// Moves the ball on by one tick.
pub fn Ball.drift(edit self, gale: Gale) {
  @velocity += gale.push() / F64(ticks_per_second)
  @position += @velocity / F64(ticks_per_second)
}

// A ball that has just bounced may still touch the railing, but it's moving away.
pub fn Ball.is_hitting(self, railing: Railing) -> Bool {
  away = @position - railing.nearest_to(@position)
  away.length_squared() < reach * reach and away.dot(@velocity) < 0.0
}

// The unit vector that points from the railing to the ball.
fn Ball.away_from(self, railing: Railing) -> Point {
  (@position - railing.nearest_to(@position)).normalize_or_zero()
}

pub spec fn Ball.speed_toward(self, railing: Railing) -> F64 { -@velocity.dot(@away_from(railing)) }

pub fn Ball.bounce_off(edit self, railing: Railing) -> Force {
  outward = @away_from(railing)
  impact = -@velocity.dot(outward)
  @velocity += outward * (impact + max(impact * springiness, least_rebound))
  force_of(impact)
}

// `impact` is the ball's speed toward the railing, in centimeters a second.
pub fn force_of(impact: F64) -> Force { (impact / impact_per_force).to_int_clamped(0, full_force) }

pub proof fn faster_hits_harder(slow: F64, fast: F64) {
  claim if slow <= fast { force_of(slow) <= force_of(fast) }

  // A force is a whole number, so it takes a little more speed to be sure of a step up. No gale
  // takes a ball past 800 cm a second, as levels.tests checks.
  claim if 0.0 <= slow <= 800.0 and slow + 7.0 <= fast { force_of(slow) < force_of(fast) }
}
