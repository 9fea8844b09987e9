// Aiming with a mouse or a finger: press in the courtyard, drag the arrow, and let go to throw.
import ./aim { Aim }
import ./game
import ./picture { floor_under }

data Drag { pointer: Int, aim_before: Aim }

var drag: Drag? = none

// The latest press on the page that didn't start a drag.
var other_press: PointerEvent? = none

pub const double_press_ms = 500
const double_press_pixels = 30.0

pub fn is_holding(event: PointerEvent) -> Bool { @drag?.pointer == event.id }

// The page calls this, and so must each dialog, since a press doesn't bubble out of one.
pub fn notice_press(event: PointerEvent) {
  if not is_holding(event) { @other_press = event }
}

// A button or a dialog in front of the courtyard goes at the first press of a double click or tap.
// The second one isn't meant as a throw.
fn has_fallen_through(event: PointerEvent) -> Bool {
  first = @other_press else return false
  distance = (event.client_x - first.client_x).hypot(event.client_y - first.client_y)
  event.time_stamp - first.time_stamp < F64(double_press_ms) and distance < double_press_pixels
}

// The press that the shield lies over.
var shielded: PointerEvent? = none

// A press that scrolls the courtyard into view can bring Throw or a slider under the finger. The
// shield takes the second half of a double press there.
pub action shield(press: PointerEvent) {
  restart if running

  @shielded = press
  await sleep(Duration.from_ms(double_press_ms))
  @shielded = none
}

pub view Shield() {
  if @shielded is some(press) {
    <div
      class="shield"
      style.position="fixed"
      style.left="{press.client_x - double_press_pixels}px"
      style.top="{press.client_y - double_press_pixels}px"
      style.padding="{double_press_pixels}px"
    ></div>
  }
}

pub fn begin(event: PointerEvent) {
  if event.button != 0 or @drag is not none or has_fallen_through(event) { return }
  @drag = Drag { pointer: event.id, aim_before: game.aimed }
  follow(event)
}

pub fn follow(event: PointerEvent) {
  if is_holding(event) { game.set_aim(Aim.toward(floor_under(event))) }
}

pub fn release(event: PointerEvent) {
  if not is_holding(event) { return }
  @drag = none
  game.throw()
}

pub fn cancel() {
  if @drag.take() is some(held) { game.set_aim(held.aim_before) }
}

// A context menu would swallow the release. A finger that's held still is only taking aim.
pub fn interrupt(event: PointerEvent) {
  if event.touch { event.prevent_default() } else { cancel() }
}

task cancel_on_leaving {
  loop {
    await Window.wait_for(["blur", "pagehide"])
    cancel()
  }
}
