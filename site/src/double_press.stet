// The second half of a double tap or click does nothing, unless it's on what the first pressed.
//
// Stet has such a guard too, but a slow page gets past it. This one goes by when each press was
// made, and hears it before any control or dialog does.
import browser
import ./display { Display, Spot }

pub const longest_gap_ms = 500
const widest_slip_pixels = 30.0

// The browser's events don't keep to a test's clock, so a test has to time them itself.
pub port Timing {
  // In milliseconds. On a busy page, this can be well before the event is heard.
  time_of(event: Event) -> F64
}

pub data TimeStamps {}

pub TimeStamps is Timing {
  fn time_of(self, event: Event) -> F64 { event.time_stamp }
}

// A touch that turns into a scroll or a pinch is never lifted, so it's no first half.
data Press { control: Element, spot: Spot, lifted_at: F64? = none }

// The latest press that counted.
var latest: Press? = none

// The press that the one under way is the second half of.
var first_half: Press? = none

task guard {
  window.on_pointerdown(event => begin(event), capture: true)
  window.on_pointerup(event => lift(event), capture: true)

  // The page may have changed since the press began. A key's click has a `detail` of 0.
  window.on_click(
    event => if event.detail > 0 and has_strayed(event) { drop(event) },
    capture: true,
  )

  // A slider follows the touch itself. On anything else, the finger may still scroll the page.
  window.on_touchstart(
    event => if has_strayed(event) and control_under(event).matches("input") { drop(event) },
    capture: true,
    passive: false,
  )

  await until false
}

fn begin(event: browser.PointerEvent) {
  spot = Display.spot_of(event) else return
  press = Press { control: control_under(event), spot }
  @first_half = if @latest is some(first) and first.is_doubled_by(spot, Timing.time_of(event)) {
    first
  } else {
    none
  }

  // Each part of the courtyard is another aim, so if it has moved, something new is under the
  // press.
  has_moved = @first_half is some(first) and first.spot.courtyard_top != spot.courtyard_top
  if has_strayed(event) or (has_moved and press.control.matches(".yard")) {
    drop(event)
  } else {
    @latest = press
  }
}

fn lift(event: Event) {
  if @latest is some(press) and press.lifted_at is none {
    @latest = Press { ..press, lifted_at: Timing.time_of(event) }
  }
}

fn Press.is_doubled_by(self, spot: Spot, time: F64) -> Bool {
  lifted_at = @lifted_at else return false
  slip = (spot.x - @spot.x).hypot(spot.y - @spot.y)
  time - lifted_at <= F64(longest_gap_ms) and slip <= widest_slip_pixels
}

// Skip is drawn afresh for each throw, but to the player an equal button is the same one.
fn has_strayed(event: Event) -> Bool {
  @first_half is some(first) and not first.control.is_equal_node(control_under(event))
}

fn control_under(event: Event) -> Element {
  target = event.target_element else panic("a press is always on an element")
  target.closest("button, input, .yard") else target
}

fn drop(event: Event) {
  event.prevent_default()
  event.stop_propagation()
}
