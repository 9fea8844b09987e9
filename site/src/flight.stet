// The ball's physics. A whole flight is worked out at once, in fixed ticks, so the same throw
// always plays the same notes, however fast the screen draws it.
import ./aim { Aim }
import ./courtyard { Courtyard, Gale, Point, Railing }
import ./notes { Note }

// At this rate the fastest ball moves less than its reach in a tick, so it can't skip a railing.
pub const ticks_per_second = 240
pub const longest_flight = 8 * ticks_per_second

// How near the ball's center is to a railing's line when they touch.
pub const reach = 14.0

// Rubber keeps most of its speed, and always springs clear. Without `least_rebound`, the gale could
// pin the ball to a railing, and one strike would turn into a rattle of notes.
const springiness = 0.93
const least_rebound = 45.0

// A strike at this speed or more has full force.
const hardest_impact = 620.0

pub type Force = Int where 0 <= it <= 100

// `railing` is a position in the courtyard's list.
pub data Strike { tick: Int, railing: Int, note: Note, force: Force }

// `path` has the ball's position at each tick, until it's in the hedge or its time is up.
pub data Flight { path: List<Point>, strikes: List<Strike> }

pub fn Flight.notes(self) -> List<Note> { @strikes.map(strike => strike.note) }

pub fn throw(yard: Courtyard, aimed: Aim) -> Flight {
  claim 1 <= result.path.size <= longest_flight
  claim every strike in result.strikes {
    0 <= strike.tick < result.path.size
      and 0 <= strike.railing < yard.railings.size
      and strike.note == yard.railings[strike.railing].note
  }

  claim every i in 1..result.strikes.size { result.strikes[i - 1].tick < result.strikes[i].tick }

  var ball = Ball.thrown(aimed)
  var path: List<Point> = [ball.position], strikes = List<Strike>()
  while path.size < longest_flight and courtyard.is_inside(ball.position) {
    ball.drift(yard.gale)
    if yard.railings.find_where(railing => ball.is_hitting(railing)) is some(hit) {
      force = ball.bounce_off(yard.railings[hit])
      strikes.push(Strike { tick: path.size, railing: hit, note: yard.railings[hit].note, force })
    }

    path.push(ball.position)
  }

  Flight { path, strikes }
}

pub data Ball { position: Point, velocity: Point }

pub fn Ball.thrown(aimed: Aim) -> Ball {
  Ball { position: courtyard.throwing_spot, velocity: aimed.velocity() }
}

// Moves the ball on by one tick.
pub fn Ball.drift(edit self, gale: Gale) {
  @velocity += gale.push() / F64(ticks_per_second)
  @position += @velocity / F64(ticks_per_second)
}

// A ball that has just bounced may still touch the railing, but it's moving away.
fn Ball.is_hitting(self, railing: Railing) -> Bool {
  away = @position - railing.nearest_to(@position)
  away.length_squared() < reach * reach and away.dot(@velocity) < 0.0
}

pub fn Ball.bounce_off(edit self, railing: Railing) -> Force {
  outward = (@position - railing.nearest_to(@position)).normalize_or_zero()
  impact = -@velocity.dot(outward)
  @velocity += outward * (impact + max(impact * springiness, least_rebound))
  (100.0 * impact / hardest_impact).to_int_clamped(0, 100)
}
