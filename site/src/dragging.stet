// Aiming with a mouse or a finger: press in the courtyard, drag the arrow, and let go to throw. A
// drag of the arrow or of a slider can be called off, which puts the aim back.
import browser
import ./aim { Aim }
import ./game
import ./picture { floor_under }

type Handle = arrow(pointer: Int) | slider

data Drag { handle: Handle, aim_before: Aim }

// There are two only if a mouse has the arrow while a finger has a slider. The slider's comes
// first.
var drags = List<Drag>()

// A browser has no call that takes a slider from whoever is holding it. So the sliders are drawn
// with this key, and changing it replaces them.
pub var slider_key = 0

pub fn is_holding(event: PointerEvent) -> Bool {
  @drags.any(drag => drag.handle == :arrow(event.id))
}

pub fn begin(event: PointerEvent) {
  if event.button != 0 or @drags.any(drag => drag.handle is :arrow(_)) { return }
  @drags.push(Drag { handle: :arrow(event.id), aim_before: game.aimed })
  follow(event)
}

pub fn follow(event: PointerEvent) {
  if is_holding(event) { game.set_aim(Aim.toward(floor_under(event))) }
}

pub fn release(event: PointerEvent) {
  if not is_holding(event) { return }
  finish(:arrow(event.id))
  game.throw()
}

// Ends a drag, and keeps the aim that it has set.
fn finish(handle: Handle) { @drags.retain(drag => drag.handle != handle) }

pub fn cancel() {
  if @drags.first() is some(drag) { game.set_aim(drag.aim_before) }
  @drags.clear()
}

// After a plain `cancel`, a slider that's still held can move the aim again. After this it can't.
pub fn cancel_and_free_sliders() {
  cancel()
  @slider_key += 1
}

// A context menu would swallow the release. A finger that's held still is only taking aim.
pub fn interrupt(event: PointerEvent) {
  if event.touch { event.prevent_default() } else { cancel() }
}

// A pinch can have a finger anywhere on the page. Each touch is heard just after its pointerdown,
// so this also calls off a drag that the second finger began.
task cancel_on_pinching {
  window.on_touchstart(event => add_finger(event), capture: true)
  window.on_touchend(_ => finish(:slider))
  window.on_touchcancel(_ => finish(:slider))
  await until false
}

fn add_finger(event: TouchEvent) {
  if event.touches.size > 1 {
    cancel_and_free_sliders()
  } else if event.target_element?.matches("input") == true {
    // A slider moves as soon as a finger is on it, though that may be the first of two.
    finish(:slider)
    @drags.insert(0, Drag { handle: :slider, aim_before: game.aimed })
  }
}

task cancel_on_leaving {
  loop {
    await Window.wait_for(["blur", "pagehide"])
    cancel()
  }
}
