// The page's state, and what a player can do to it.
import ./aim { Aim }
import ./levels
import ./round { Round }

pub var visit = Round(levels.build(1))
pub var aimed = Aim {}

pub live level = @visit.level
pub live yard = @level.puzzle.yard
pub live is_throwing = @visit.is_throwing()

// The last throw's result is put away while the next is in the air.
pub live outcome = if @is_throwing { none } else { @visit.latest }

pub fn set_aim(to: Aim) { @aimed = to }

pub fn nudge(turn: Int = 0, power: Int = 0) { @aimed = @aimed.nudged(turn: turn, power: power) }

pub fn throw() { @visit.throw(@aimed) }

task perform {
  run while @visit.playing is not none

  var last_frame = await Window.next_frame()
  loop {
    now = await Window.next_frame()

    // A hidden tab gets no frames. The ball waits for it, or its notes would all come at once.
    seconds = min(now - last_frame, 100.0) / 1000.0
    last_frame = now
    _ = @visit.advance(Duration.from_float_seconds(seconds) else panic("a frame has no length"))
  }
}
