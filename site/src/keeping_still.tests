// The courtyard and Throw stay where they are as a ball leaves and lands.
import random
import test_tabs { BoundingBox, BrowserTab, css, wait }
import ./aim { Aim }
import ./known_aims { thirteen_notes_in_4 }
import ./player { Earpiece, TestClock, aim_at, open_touch_screen, throw_at }
import ./speaker { Speaker }
import ./stray_presses { Timing }

with test_tabs, Speaker = Earpiece {}, Timing = TestClock {}

fn places(tab: BrowserTab) -> List<BoundingBox> { tab.bounding_boxes(css(".yard, #throw")) }

fn scroll(tab: BrowserTab, distance: F64) { tab.scroll_by(css("main"), 0.0, distance) }

test "at the foot of the page, nothing moves for a shorter result or a longer one" {
  set_time_limit(120s)
  (width, height) = each((320, 640), (390, 844))
  is_skipped = each(false, true)
  tab = open_touch_screen(4, width, height)
  throw_at(tab, thirteen_notes_in_4)
  for (aimed, notes) in [(Aim { turn: 0, power: 1 }, 1), (thirteen_notes_in_4, 13)] {
    aim_at(tab, aimed)
    scroll(tab, 2000.0)
    before = places(tab)
    tab.tap("Throw")
    wait(300ms)
    expect places(tab) == before

    // On the smaller screen, Skip is scrolled away with the courtyard.
    if not is_skipped { wait(9s) } else if width == 320 { tab.press("s") } else { tab.tap("Skip") }
    expect tab.count(css(".struck .disc:not(.gap)")) == notes and places(tab) == before
    if notes == 1 { expect tab.texts(css(".percent")) == ["25%"] }
  }
}

// In courtyard 4, these play from 13 notes down to none. There are enough to overfill the notebook.
const aims = [
  (0, 50), (-17, 34), (7, 47), (0, 1), (-170, 100), (50, 50), (20, 64), (-57, 64), (97, 84),
  (170, 1), (-17, 34), (170, 2),
]

test "however the page is scrolled, no throw moves anything as it leaves or lands" {
  set_time_limit(120s)
  (width, height) = each((320, 640), (667, 375), (900, 500), (600, 1080))
  tab = open_touch_screen(4, width, height)
  tab.click("Hear the tune")
  var rng = random.new(width)
  for (turn, power) in aims {
    aim_at(tab, Aim { turn, power })
    for key in ["t", "s"] {
      scroll(tab, 2000.0)
      if rng.below(2) == 0 { scroll(tab, -F64(1 + rng.below(400))) }
      before = places(tab)
      if key == "s" and rng.below(4) == 0 { wait(9s) } else { tab.press(key) }
      expect tab.is_visible("Skip") == (key == "t") and places(tab) == before
    }
  }

  // Any room that was kept for this is given back, once it's out of view.
  scroll(tab, -2000.0)
  scroll(tab, 2000.0)
  page = tab.bounding_box(css("main"))
  expect page.y + page.height > F64(height) - 1.0
}
