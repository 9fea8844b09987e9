// The courtyard and Throw stay where they are as a ball leaves and lands.
import test_tabs { BoundingBox, BrowserTab, css, wait }
import ./double_press { Timing }
import ./player { Earpiece, TestClock, aim_at, open_touch_screen, throw_at }
import ./speaker { Speaker }

with test_tabs, Speaker = Earpiece {}, Timing = TestClock {}

fn places(tab: BrowserTab) -> List<BoundingBox> { tab.bounding_boxes(css(".yard, #throw")) }

fn scroll(tab: BrowserTab, distance: F64) { tab.scroll_by(css(".verdict .summary"), 0.0, distance) }

test "at the foot of the page, nothing moves for a shorter result or a longer one" {
  set_time_limit(120s)
  (width, height) = each((320, 640), (390, 844))
  is_skipped = each(false, true)
  tab = open_touch_screen(4, width, height)
  throw_at(tab, 7, 47)
  for (turn, power, notes) in [(0, 1, 1), (7, 47, 13)] {
    aim_at(tab, turn, power)
    scroll(tab, 2000.0)
    before = places(tab)
    tab.tap("Throw")
    wait(300ms)
    expect places(tab) == before

    // On the smaller screen, Skip is scrolled away with the courtyard.
    if not is_skipped { wait(9s) } else if width == 320 { tab.press("s") } else { tab.tap("Skip") }
    expect tab.count(css(".struck .disc:not(.gap)")) == notes and places(tab) == before
    if notes == 1 { expect tab.texts(css(".percent")) == ["25%"] }
  }
}
