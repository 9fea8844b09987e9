// Lays a courtyard out around a tune. It throws a ball at random, and plants a railing in its way
// whenever a note is due. That only proposes a courtyard: the phrase comes from `Puzzle.record`,
// which makes the throw again once every railing is in place.
import random { Rng }
import vectors { vec2 }
import ./aim { Aim }
import ./courtyard { Courtyard, Gale, Point, Railing, bearing }
import ./flight { Ball, ticks_per_second }
import ./notes { Note }
import ./puzzle { Puzzle }
import ./tunes { Tune }

// How far the ball stays from a railing that it isn't meant to strike.
const clearance = 36.0

// Most attempts run out of room, and give none.
pub fn attempt(tune: Tune, decoys: Int, edit rng: Rng) -> Puzzle? {
  gale = Gale { mph: 32 + rng.below(19), heading: 15 * rng.below(24) }
  solution = Aim { turn: rng.below(281) - 140, power: 30 + rng.below(61) }
  var draft = Draft { gale, ball: Ball.thrown(solution) }

  // The last leg is a short one, to see the ball clear of the last railing.
  legs = tune.gaps + [10]
  draft = try draft.flown_for(45 + rng.below(50))
  for i, note in tune.notes { draft = try draft.bounced(note, legs[i], edit rng) }
  draft.fly_out()
  draft.add_decoys(decoys, edit rng)

  // They're sorted from back to front, which is the order to draw them in.
  railings = draft.railings.sorted_by(railing => railing.center().y.to_int_clamped())
  made = try Puzzle.record(Courtyard { railings, gale }, solution)
  if made.phrase() == tune.notes and made.is_forgiving() and is_a_challenge(made) {
    made
  } else {
    none
  }
}

// The aim that a player starts with doesn't win, and the recorded throw needs its gale.
fn is_a_challenge(made: Puzzle) -> Bool {
  becalmed = Courtyard { ..made.yard, gale: Gale { mph: 0, heading: 0 } }
  flight.throw(made.yard, Aim {}).notes() != made.phrase()
    and flight.throw(becalmed, made.solution).notes() != made.phrase()
}

type Draft { gale: Gale, ball: Ball, railings: List<Railing> = [], path: List<Point> = [] }

// Gives none if the ball would come near the hedge, or near any railing but the one it has left.
fn Draft.flown_for(self, hundredths: Int) -> Draft? {
  var ball = @ball, leg = List<Point>()
  earlier = @railings[..max(@railings.size - 1, 0)]
  for _ in 0..hundredths * ticks_per_second / 100 {
    ball.drift(@gale)
    if not courtyard.is_inside(ball.position, margin: 30.0) { return none }
    if earlier.any(railing => railing.distance_to(ball.position) < clearance) { return none }
    leg.push(ball.position)
  }

  Draft { ..copy self, ball, path: copy @path + leg }
}

// Plants a railing where the ball is, at a slant that leaves room for the next leg, and flies that.
fn Draft.bounced(self, note: Note, hundredths: Int, edit rng: Rng) -> Draft? {
  for _ in 0..16 {
    slant = (rng.float() * 110.0 - 55.0).to_radians()
    inward = @ball.velocity.normalize_or_zero().rotate(vec2(slant.cos(), slant.sin()))
    center = @ball.position + inward * (flight.reach - 0.1)
    railing = Railing.centered(note, center, inward.perpendicular())

    // The end of the path is the ball's approach to this railing.
    before_approach = @path[..max(@path.size - ticks_per_second / 5, 0)]
    if not has_room(railing, @railings, before_approach) { continue }

    var next = Draft { ..copy self, railings: copy @railings + [railing] }
    _ = next.ball.bounce_off(railing)
    if next.flown_for(hundredths) is some(flown) { return flown }
  }

  none
}

fn Draft.fly_out(edit self) {
  while courtyard.is_inside(@ball.position) {
    @ball.drift(@gale)
    @path.push(@ball.position)
  }
}

// Adds up to `count` railings that the recorded throw never touches.
fn Draft.add_decoys(edit self, count: Int, edit rng: Rng) {
  wanted = @railings.size + count
  for _ in 0..200 {
    if @railings.size == wanted { return }
    center = vec2(rng.float() * courtyard.width, rng.float() * courtyard.depth)
    note = Note.all[rng.below(Note.all.size)]
    railing = Railing.centered(note, center, bearing(rng.float() * 180.0))
    if has_room(railing, @railings, @path) { @railings.push(railing) }
  }
}

fn has_room(railing: Railing, others: [Railing], path: [Point]) -> Bool {
  faces_the_player(railing)
    and [railing.from, railing.to].all(end => courtyard.is_inside(end, margin: 40.0))
    and railing.distance_to(courtyard.throwing_spot) > 120.0
    and others.all(other => are_apart(railing, other))
    and path.all(point => railing.distance_to(point) >= clearance)
}

// A railing that's seen end on would be drawn as one bar.
fn faces_the_player(railing: Railing) -> Bool {
  (railing.to - railing.from).normalize_or_zero().x.abs() > 0.42
}

fn are_apart(a: Railing, b: Railing) -> Bool {
  (a.center() - b.center()).length() > 140.0
    and [a.from, a.to].all(end => b.distance_to(end) > 64.0)
    and [b.from, b.to].all(end => a.distance_to(end) > 64.0)
}
