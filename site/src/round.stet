// A player's visit to one courtyard: what's playing there now, and how the last throw went.
import ./aim { Aim }
import ./courtyard { Point, throwing_spot }
import ./flight { Flight, Strike }
import ./levels { Level }
import ./playback { Playback }
import ./progress { Best }
import ./scoring { Score }

// The recorded throw can be listened to without being seen, or watched. A player's throw is unaided
// if the courtyard had had no help when the ball left. It can be replayed once it has a result.
pub type Activity =
  | listening
  | watching
  | throwing(aimed: Aim, is_unaided: Bool)
  | replaying(aimed: Aim)

pub data Performance { activity: Activity, playback: Playback }

spec fn Performance.aim(self, level: Level) -> Aim {
  match @activity {
    :throwing(aimed, _) | :replaying(aimed) => aimed
    :listening | :watching => level.puzzle.solution
  }
}

// A throw has either just landed, or been made again from its entry in the notebook.
pub type Source = landing(is_unaided: Bool) | notebook

pub data Attempt { aimed: Aim, source: Source, flown: Flight, score: Score }

spec fn Attempt.is_real(self, level: Level) -> Bool {
  identical(@flown, flight.throw(level.puzzle.yard, @aimed))
    and @score == scoring.score(level.puzzle.phrase(), @flown.notes())
    and (@score.percent == 100) == (@flown.notes() == level.puzzle.phrase())
}

// The throw that an entry in this courtyard's notebook stands for.
pub fn recall(level: Level, aimed: Aim) -> Attempt {
  claim result.aimed == aimed and result.source == :notebook and result.is_real(level)

  flown = flight.throw(level.puzzle.yard, aimed)
  score = scoring.score(level.puzzle.phrase(), flown.notes())
  Attempt { aimed, source: :notebook, flown, score }
}

pub type Round {
  pub readonly level: Level,
  pub readonly playing: Performance? = none,
  // The last throw to land, or an entry that has been chosen since.
  pub readonly latest: Attempt? = none,
  pub readonly throws: Int = 0,
  // How many legs of the recorded throw are chalked on the floor.
  pub readonly hints: Size = 0,
}
  claim @hints <= @level.puzzle.recording.strikes.size
  // What's heard is a real throw in this courtyard, and so is what's scored.
  claim if @playing is some(now) {
    identical(now.playback.flown, flight.throw(@level.puzzle.yard, now.aim(@level)))
  }
  claim if @latest is some(attempt) { attempt.is_real(@level) }
  // A replay is of the throw whose result is showing.
  claim if @playing?.activity is some(:replaying(aimed)) { @latest?.aimed == aimed }

pub fn Round.new(level: Level) -> Round { Round { level } }

// A claim that reads the page's Round needs to be shown that one can exist.
pub spec fn example() -> Round { Round(levels.build(1)) }

pub fn Round.is_throwing(self) -> Bool { @playing is some(now) and now.activity is :throwing(_, _) }

pub fn Round.is_replaying(self) -> Bool { @playing is some(now) and now.activity is :replaying(_) }

// Whether a player could be expecting a strike: they can see a ball flying, or the tune isn't over.
pub fn Round.may_strike(self) -> Bool {
  now = @playing else return false
  now.activity != :listening or now.playback.sounded().size < now.playback.flown.strikes.size
}

// This is playing from its beginning. The type's claims say which throw that is.
spec fn Round.has_just_started(self, activity: Activity) -> Bool {
  @playing is some(now)
    and now.activity == activity
    and now.playback.elapsed == 0s
    and now.playback.sounded().is_empty()
}

pub fn Round.ball_position(self) -> Point {
  if @playing is some(now)
      and now.activity != :listening
      and now.playback.trail().last() is some(at) {
    at
  } else {
    throwing_spot
  }
}

// The player's throw so far, or else the one whose result is showing.
pub fn Round.trail(self) -> Flight? {
  if @playing is some(now) and now.activity is :throwing(_, _) {
    Flight { path: now.playback.trail(), strikes: now.playback.sounded() }
  } else {
    @latest?.flown
  }
}

// The score and any star that the result has earned. One from the notebook earns nothing.
pub fn Round.earned(self) -> Best? {
  claim match (@latest, result) {
    (some(landed), some(best)) => landed.source is :landing(is_unaided)
      and best.number == @level.number
      and best.percent == landed.score.percent
      and best.has_star == (is_unaided and landed.flown.notes() == @level.puzzle.phrase())
    (some(recalled), none) => recalled.source == :notebook
    (none, _) => result is none
  }

  Attempt { score, source, .. } = try @latest
  :landing(is_unaided) = source else return none
  has_star = score.percent == 100 and is_unaided
  Best { number: @level.number, percent: score.percent, has_star }
}

// There's only one ball, so this does nothing until it's back.
pub fn Round.throw(edit self, aimed: Aim, is_unaided: Bool) {
  claim if old @is_throwing() {
    identical(self, old self)
  } else {
    @has_just_started(:throwing(aimed, is_unaided))
      and identical(self, Round { ..old self, playing: @playing, throws: old @throws + 1 })
  }

  if @is_throwing() { return }
  flown = flight.throw(@level.puzzle.yard, aimed)
  @playing = Performance { activity: :throwing(aimed, is_unaided), playback: Playback(flown) }
  @throws += 1
}

// Plays the phrase from its start. It never cuts a throw short.
pub fn Round.listen(edit self) {
  claim if old @is_throwing() {
    identical(self, old self)
  } else {
    @has_just_started(:listening) and identical(self, Round { ..old self, playing: @playing })
  }

  if @is_throwing() { return }
  @playing = Performance { activity: :listening, playback: Playback(@level.puzzle.recording) }
}

// Makes the recorded throw for the player to see. It's chalked as it goes, and isn't scored.
pub fn Round.watch(edit self) {
  claim if old @is_throwing() {
    identical(self, old self)
  } else {
    @has_just_started(:watching)
      and identical(self, Round { ..old self, playing: @playing, hints: max(old @hints, 1) })
  }

  if @is_throwing() { return }
  @playing = Performance { activity: :watching, playback: Playback(@level.puzzle.recording) }
  @hints = max(@hints, 1)
}

// Shows an entry's result at once, and stops anything that's playing, except the player's own ball.
pub fn Round.choose(edit self, aimed: Aim) {
  claim if old @is_throwing() {
    identical(self, old self)
  } else {
    @latest?.aimed == aimed
      and @latest?.source == :notebook
      and identical(self, Round { ..old self, playing: none, latest: @latest })
  }

  if @is_throwing() { return }
  @playing = none
  @latest = recall(@level, aimed)
}

// Plays the throw whose result is showing, if there is one. It isn't scored again.
pub fn Round.replay(edit self) {
  claim if not old @is_throwing() and old @latest is some(shown) {
    @has_just_started(:replaying(shown.aimed))
      and identical(self, Round { ..old self, playing: @playing })
  } else {
    identical(self, old self)
  }

  if @is_throwing() { return }
  Attempt { aimed, flown, .. } = @latest else return
  @playing = Performance { activity: :replaying(aimed), playback: Playback(flown) }
}

pub fn Round.has_more_hints(self) -> Bool { @hints < @level.puzzle.recording.strikes.size }

pub fn Round.take_hint(edit self) {
  spec legs = (old @level).puzzle.recording.strikes.size
  claim identical(self, Round { ..old self, hints: min(old @hints + 1, legs) })

  if @has_more_hints() { @hints += 1 }
}

// As much of the recorded throw as the hints have shown.
pub fn Round.chalk(self) -> Flight? {
  if @hints == 0 { return none }
  Flight { path, strikes } = @level.puzzle.recording
  Flight { path: path[..strikes[@hints - 1].tick + 1], strikes: strikes[..@hints] }
}

// Lets time pass, and returns the strikes to sound. A throw is scored when it ends.
pub fn Round.advance(edit self, time: Duration) -> List<Strike> {
  // What's returned carries on from what has been sounded, and nothing ends with a strike unheard.
  claim match (old @playing, @playing) {
    (some(before), some(after)) => before.playback.sounded() + result == after.playback.sounded()
    (some(before), none) => before.playback.sounded() + result == before.playback.flown.strikes
    (none, _) => result.is_empty()
  }

  claim if old @playing is some(before)
      and before.activity is :throwing(thrown, was_unaided)
      and @playing is none {
    @latest?.aimed == thrown and @latest?.source == :landing(was_unaided)
  } else {
    identical(@latest, old @latest)
  }

  // What's still playing has moved on by just that much time, and its path hasn't run out.
  claim if @playing is some(after) {
    old @playing is some(before)
      and after.activity == before.activity
      and after.playback.elapsed == before.playback.elapsed + time
      and after.playback.tick() < after.playback.flown.path.size
  }

  // Nothing outlasts the longest wait, so that much time is a skip.
  claim if time >= flight.longest_wait
      and old @playing is some(before)
      and before.playback.elapsed >= 0s {
    @playing is none
  }

  // Help is never forgotten, and only watching counts as more of it.
  claim if old @playing?.activity == :watching {
    @hints >= old @hints
  } else {
    @hints == old @hints
  }

  claim identical(@level, old @level) and @throws == old @throws

  edit now = @playing else return []
  due = now.playback.advance(time)
  if now.activity == :watching { @hints = max(@hints, now.playback.sounded().size) }
  if not now.playback.is_over() { return due }

  if now.activity is :throwing(aimed, is_unaided) {
    flown = now.playback.flown
    score = scoring.score(@level.puzzle.phrase(), flown.notes())
    @latest = Attempt { aimed, source: :landing(is_unaided), flown, score }
  }

  @playing = none
  due
}

// However the time is cut into frames, a ball that has landed leaves the same result, throw number
// and chalk. So a skip, whose last frame is the longest wait, gives just what waiting does.
pub proof fn every_wait_ends_alike(thrown: Round, frames: [Duration], other_frames: [Duration]) {
  require thrown.is_throwing()
  claim if thrown.landed_after(frames) is some(one)
      and thrown.landed_after(other_frames) is some(other) {
    identical(one, other)
  }
}

fn Round.landed_after(self, frames: [Duration]) -> Round? {
  require @is_throwing()
  claim if result is some(landed) { landed.is_outcome_of(self) }

  var later = self
  for frame in frames {
    invariant later.is_outcome_of(self)
      or (later.playing?.activity == @playing?.activity
        and identical(later, Round { ..self, playing: later.playing }))

    _ = later.advance(frame)
  }

  if later.playing is none { later } else { none }
}

spec fn Round.is_outcome_of(self, thrown: Round) -> Bool {
  thrown.playing?.activity is some(:throwing(aimed, is_unaided))
    and @latest?.aimed == aimed
    and @latest?.source == :landing(is_unaided)
    and identical(self, Round { ..thrown, playing: none, latest: @latest })
}
