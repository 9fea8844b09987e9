// A press strays if the page changes under it, so that it reaches something that the player never
// saw there. That can happen at three moments, and each has its own guard here.
//
// - Between the halves of a double press, anywhere on the page. `guard_second_halves` drops the
//   second half, unless it's on what the first pressed.
// - Just before a single press on Skip, if the ball lands by itself. There was no first half, so
//   `keeps_skips_place` has Skip's place take the press.
// - Within one tap on the courtyard, if its throw brings Skip up under the finger. There's no
//   second half, so `withhold_click` ends the tap without a click.
import browser
import page
import ./game

const longest_gap_ms = 500
const widest_slip_pixels = 30.0

// A point on the screen itself, so neither scrolling nor zooming moves it.
pub data Spot { x: F64, y: F64 }

// The simulated browser has no positions, so a test fakes these unless it cares about them.
pub port Positions {
  spot_of(press: browser.PointerEvent) -> Spot?
  courtyard_top() -> F64?
}

pub data ScreenPositions {}

pub ScreenPositions is Positions {
  fn spot_of(self, press: browser.PointerEvent) -> Spot? {
    Spot { x: press.screen_x, y: press.screen_y }
  }

  fn courtyard_top(self) -> F64? { page.rect(".yard")?.y }
}

// The browser's events don't keep to a test's clock, so a test has to time them itself.
pub port Timing {
  // In milliseconds. On a busy page, this can be well before the event is heard.
  time_of(event: Event) -> F64
}

pub data TimeStamps {}

pub TimeStamps is Timing {
  fn time_of(self, event: Event) -> F64 { event.time_stamp }
}

// What a press is on. Each part of the courtyard is another aim, so once that has moved it's a new
// target. Any other control is the same wherever it goes, and has no `top`.
data Target { control: Element, top: F64? }

fn target_of(event: Event) -> Target {
  control = control_under(event)
  Target { control, top: if control.matches(".yard") { Positions.courtyard_top() } else { none } }
}

fn control_under(event: Event) -> Element {
  element = event.target_element else panic("a press is always on an element")
  element.closest("button, input, .yard") else element
}

// Skip is drawn afresh for each throw, but to the player an equal button is the same one.
fn Target.is_same_as(self, other: Target) -> Bool {
  @top == other.top and @control.is_equal_node(other.control)
}

// A touch that turns into a scroll or a pinch is never lifted, so it's no first half.
data Press { target: Target, spot: Spot, lifted_at: F64? = none }

// The latest press that counted.
var latest: Press? = none

// The press that the one under way is the second half of.
var first_half: Press? = none

// Stet has such a guard too, but a slow page gets past it. This one goes by when each press was
// made, and hears it before any control or dialog does.
task guard_second_halves {
  window.on_pointerdown(event => begin(event), capture: true)
  window.on_pointerup(event => lift(event), capture: true)

  // The page may have changed since the press began. A key's click has a `detail` of 0.
  window.on_click(
    event => if event.detail > 0 and has_strayed(event) { drop(event) },
    capture: true,
  )

  // A slider follows the touch itself. On anything else, the finger may still scroll the page.
  window.on_touchstart(
    event => if has_strayed(event) and control_under(event).matches("input") { drop(event) },
    capture: true,
    passive: false,
  )

  await until false
}

fn begin(event: browser.PointerEvent) {
  spot = Positions.spot_of(event) else return
  @first_half = if @latest is some(first) and first.is_doubled_by(spot, Timing.time_of(event)) {
    first
  } else {
    none
  }

  if has_strayed(event) { drop(event) } else { @latest = Press { target: target_of(event), spot } }
}

fn lift(event: Event) {
  if @latest is some(press) and press.lifted_at is none {
    @latest = Press { ..press, lifted_at: Timing.time_of(event) }
  }
}

fn Press.is_doubled_by(self, spot: Spot, time: F64) -> Bool {
  lifted_at = @lifted_at else return false
  slip = (spot.x - @spot.x).hypot(spot.y - @spot.y)
  time - lifted_at <= F64(longest_gap_ms) and slip <= widest_slip_pixels
}

fn has_strayed(event: Event) -> Bool {
  @first_half is some(first) and not first.target.is_same_as(target_of(event))
}

fn drop(event: Event) {
  event.prevent_default()
  event.stop_propagation()
}

// Skip's place outlasts it for a moment, or a press that came just too late would fall on the
// courtyard and throw.
pub live keeps_skips_place = game.is_throwing or @was_just_throwing

var was_just_throwing = false

task outlast_skip {
  restart on game.is_throwing

  if not game.is_throwing { await sleep(Duration.from_ms(longest_gap_ms)) }
  @was_just_throwing = game.is_throwing
}

// A browser sends a tap's click to whatever is under the finger once it has lifted.
pub fn withhold_click(touch_end: BasicEvent) { touch_end.prevent_default() }
