// What it means for a flight's strikes to be just the ball's bounces. Nothing here runs: it's what
// the claims in flight.stet are checked against.
import ./courtyard { Courtyard, Gale, Point, Railing }
import ./flight { Ball, Strike, force_of }

// The ball as it comes to this tick, before any bounce there.
spec fn arriving(yard: Courtyard, thrown: Ball, tick: Int) -> Ball {
  drifted(leaving(yard, thrown, tick - 1), yard.gale)
}

// The ball as it leaves this tick. It has bounced off the first railing that it was hitting.
pub spec fn leaving(yard: Courtyard, thrown: Ball, tick: Int) -> Ball {
  if tick <= 0 { return thrown }
  ball = drifted(leaving(yard, thrown, tick - 1), yard.gale)
  hit = yard.railings.find_where(railing => ball.is_hitting(railing)) else return ball
  bounced(ball, yard.railings[hit])
}

pub spec fn follows_the_ball(path: [Point], yard: Courtyard, thrown: Ball) -> Bool {
  every tick, point in path { identical(point, leaving(yard, thrown, tick).position) }
}

pub spec fn has_every_bounce(strikes: [Strike], yard: Courtyard, thrown: Ball, ticks: Int) -> Bool {
  every tick in 1..ticks {
    if any railing in yard.railings { arriving(yard, thrown, tick).is_hitting(railing) } {
      any strike in strikes { strike.tick == tick }
    }
  }
}

// The ball is hitting that railing at that tick, and the force is that of its speed toward it.
pub spec fn is_a_bounce(strike: Strike, yard: Courtyard, thrown: Ball) -> Bool {
  ball = arriving(yard, thrown, strike.tick)
  strike.tick > 0
    and yard.railings.find_where(railing => ball.is_hitting(railing)) == strike.railing
    and strike.force == force_of(ball.speed_toward(yard.railings[strike.railing]))
}

// A claim can't make a call that edits, so these two work on copies.
fn drifted(ball: Ball, gale: Gale) -> Ball {
  var moved = ball
  moved.drift(gale)
  moved
}

fn bounced(ball: Ball, railing: Railing) -> Ball {
  var turned = ball
  _ = turned.bounce_off(railing)
  turned
}
