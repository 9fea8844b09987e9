// Double taps and double clicks. The page is never slow here, so test/fingers.mjs tries that.
import test_tabs { BrowserTab, css, wait }
import ./player { Earpiece, heard, open_touch_screen, shown_aim, tap_window }
import ./speaker { Speaker }
import ./tunes

with test_tabs, Speaker = Earpiece {}

fn double_tap(tab: BrowserTab, x: F64, y: F64) {
  tap_window(tab, x, y)
  wait(200ms)
  tap_window(tab, x, y)
}

test "a double tap on any tune in the songbook plays that tune, and does nothing else" {
  set_time_limit(120s)
  tab = open_touch_screen(1, 390, 844)
  for i, tune in reverse tunes.songbook {
    tab.tap("Songbook")
    wait(1s)
    before = heard()
    button = tab.bounding_box(css(".tune:nth-child({i + 1})"))
    (x, y) = if i == 11 { (275.0, 728.0) } else { (button.x + 75.0, button.y + 20.0) }
    double_tap(tab, x, y)
    wait(10s)
    expect tab.is_visible(tune.title) and heard() == before + tune.notes
    expect tab.count(css(".best, .percent, .entry")) == 0 and shown_aim(tab) == ["straight", "50"]
    expect tab.is_visible("Hint and Show me give up this tune’s star.")
  }
}
