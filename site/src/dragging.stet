// Aiming with a mouse or a finger: press in the courtyard, drag the arrow, and let go to throw.
import ./aim { Aim }
import ./game
import ./picture { floor_under }

data Drag { pointer: Int, aim_before: Aim }

var drag: Drag? = none

pub fn is_holding(event: PointerEvent) -> Bool { @drag?.pointer == event.id }

pub fn begin(event: PointerEvent) {
  if event.button != 0 or @drag is not none { return }
  @drag = Drag { pointer: event.id, aim_before: game.aimed }
  follow(event)
}

pub fn follow(event: PointerEvent) {
  if is_holding(event) { game.set_aim(Aim.toward(floor_under(event))) }
}

pub fn release(event: PointerEvent) {
  if not is_holding(event) { return }
  @drag = none
  game.throw()
}

pub fn cancel() {
  if @drag.take() is some(held) { game.set_aim(held.aim_before) }
}

// A context menu would swallow the release. A finger that's held still is only taking aim.
pub fn interrupt(event: PointerEvent) {
  if event.touch { event.prevent_default() } else { cancel() }
}

task cancel_on_leaving {
  loop {
    await Window.wait_for(["blur", "pagehide"])
    cancel()
  }
}
