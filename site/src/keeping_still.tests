// The courtyard and Throw stay where they are as a ball leaves and lands.
import random
import test_tabs { BrowserTab, css, wait }
import ./aim { Aim }
import ./boxes { courtyard_and_throw }
import ./known_aims { assorted_in_4, long_tune_in_4, one_note_in_4, straight, thirteen_notes_in_4 }
import ./player { Earpiece, TestClock, aim_at, open_touch_screen, throw_at }
import ./speaker { Speaker }
import ./stray_presses { Timing }

with test_tabs, Speaker = Earpiece {}, Timing = TestClock {}

fn scroll(tab: BrowserTab, distance: F64) { tab.scroll_by(css("main"), 0.0, distance) }

test "at the foot of the page, nothing moves for a shorter result or a longer one" {
  set_time_limit(120s)
  (width, height) = each((320, 640), (390, 844))
  is_skipped = each(false, true)
  tab = open_touch_screen(4, width, height)
  throw_at(tab, thirteen_notes_in_4)
  for (aimed, notes) in [(one_note_in_4, 1), (thirteen_notes_in_4, 13)] {
    aim_at(tab, aimed)
    scroll(tab, 2000.0)
    before = courtyard_and_throw(tab)
    tab.tap("Throw")
    wait(300ms)
    expect courtyard_and_throw(tab) == before

    // On the smaller screen, Skip is scrolled away with the courtyard.
    if not is_skipped { wait(9s) } else if width == 320 { tab.press("s") } else { tab.tap("Skip") }
    expect tab.count(css(".struck .disc:not(.gap)")) == notes and courtyard_and_throw(tab) == before
    if notes == 1 { expect tab.texts(css(".percent")) == ["25%"] }
  }
}

// In courtyard 4, these play from 13 notes down to none. There are enough to overfill the notebook.
const aims = [straight, long_tune_in_4, thirteen_notes_in_4, one_note_in_4]
  + assorted_in_4[..5]
  + [Aim { turn: 170, power: 1 }, long_tune_in_4, Aim { turn: 170, power: 2 }]

test "however the page is scrolled, no throw moves anything as it leaves or lands" {
  set_time_limit(120s)
  (width, height) = each((320, 640), (667, 375), (900, 500), (600, 1080))
  tab = open_touch_screen(4, width, height)
  tab.click("Hear the tune")
  var rng = random.new(width)
  for aimed in aims {
    aim_at(tab, aimed)
    for key in ["t", "s"] {
      scroll(tab, 2000.0)
      if rng.below(2) == 0 { scroll(tab, -F64(1 + rng.below(400))) }
      before = courtyard_and_throw(tab)
      if key == "s" and rng.below(4) == 0 { wait(9s) } else { tab.press(key) }
      expect tab.is_visible("Skip") == (key == "t") and courtyard_and_throw(tab) == before
    }
  }

  // Any room that was kept for this is given back, once it's out of view.
  scroll(tab, -2000.0)
  scroll(tab, 2000.0)
  page = tab.bounding_box(css("main"))
  expect page.y + page.height > F64(height) - 1.0
}
