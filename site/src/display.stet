// Where things are on the screen. It's behind a port, so that a test needs Chromium only if it
// cares about that.
import browser
import page

// `x` and `y` are on the screen itself, so neither scrolling nor zooming moves them.
pub data Spot { x: F64, y: F64, courtyard_top: F64 }

pub port Display {
  spot_of(press: browser.PointerEvent) -> Spot?
}

pub data BrowserDisplay {}

pub BrowserDisplay is Display {
  fn spot_of(self, press: browser.PointerEvent) -> Spot? {
    Spot { x: press.screen_x, y: press.screen_y, courtyard_top: (try page.rect(".yard")).y }
  }
}
