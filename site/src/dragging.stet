// Aiming with a mouse or a finger: press in the courtyard, drag the arrow, and let go to throw.
import browser
import ./aim { Aim }
import ./game
import ./picture { floor_under }

data Drag { pointer: Int, aim_before: Aim }

var drag: Drag? = none

// A slider moves as soon as a finger is on it, though that may be the first of two.
var aim_before_slide: Aim? = none

// How often a finger has joined another.
pub var pinches = 0

pub fn is_holding(event: PointerEvent) -> Bool { @drag?.pointer == event.id }

pub fn begin(event: PointerEvent) {
  if event.button != 0 or @drag is not none { return }
  @drag = Drag { pointer: event.id, aim_before: game.aimed }
  follow(event)
}

pub fn follow(event: PointerEvent) {
  if is_holding(event) { game.set_aim(Aim.toward(floor_under(event))) }
}

pub fn release(event: PointerEvent) {
  if not is_holding(event) { return }
  @drag = none
  game.throw()
}

pub fn cancel() {
  if @drag.take() is some(held) { game.set_aim(held.aim_before) }
  if @aim_before_slide.take() is some(before) { game.set_aim(before) }
}

// A context menu would swallow the release. A finger that's held still is only taking aim.
pub fn interrupt(event: PointerEvent) {
  if event.touch { event.prevent_default() } else { cancel() }
}

// A pinch can have a finger anywhere on the page. Each touch is heard just after its pointerdown,
// so this also calls off a drag that the second finger began.
task cancel_on_pinching {
  window.on_touchstart(event => count_fingers(event), capture: true)
  window.on_touchend(_ => @aim_before_slide = none)
  window.on_touchcancel(_ => @aim_before_slide = none)
  await until false
}

fn count_fingers(event: TouchEvent) {
  if event.touches.size > 1 {
    cancel()
    @pinches += 1
  } else if event.target_element?.matches("input") == true {
    @aim_before_slide = game.aimed
  }
}

task cancel_on_leaving {
  loop {
    await Window.wait_for(["blur", "pagehide"])
    cancel()
  }
}
