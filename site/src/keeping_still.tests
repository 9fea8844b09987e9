// The courtyard and Throw stay where they are as a ball leaves and lands. test/keeping_still.mjs
// tries that with scroll bars.
import random
import test_tabs { BrowserTab, css, wait }
import ./aim { Aim }
import ./boxes { courtyard_and_throw, is_within, window }
import ./known_aims {
  assorted_in_4, long_tune_in_4, nineteen_notes_in_16, one_note_in_4, straight, thirteen_notes_in_4,
}
import ./levels
import ./player {
  Earpiece, TestClock, aim_at, best_by_title, courtyard, heard, open_courtyard, open_touch_screen,
  throw_at,
}
import ./saved_text { fill_notebook, open_phone_with_notebook }
import ./speaker { Speaker }
import ./stray_presses { Timing }

with test_tabs, Speaker = Earpiece {}, Timing = TestClock {}

fn scroll(tab: BrowserTab, distance: F64) { tab.scroll_by(css("main"), 0.0, distance) }

test "at the foot of the page, nothing moves for a shorter result or a longer one" {
  set_time_limit(120s)
  (width, height) = each((320, 640), (390, 844))
  is_skipped = each(false, true)
  tab = open_touch_screen(4, width, height)
  throw_at(tab, thirteen_notes_in_4)
  for (aimed, notes) in [(one_note_in_4, 1), (thirteen_notes_in_4, 13)] {
    aim_at(tab, aimed)
    scroll(tab, 2000.0)
    before = courtyard_and_throw(tab)
    tab.tap("Throw")
    wait(300ms)
    expect courtyard_and_throw(tab) == before

    // On the smaller screen, Skip is scrolled away with the courtyard.
    if not is_skipped { wait(9s) } else if width == 320 { tab.press("s") } else { tab.tap("Skip") }
    expect tab.count(css(".struck .disc:not(.gap)")) == notes and courtyard_and_throw(tab) == before
    if notes == 1 { expect tab.texts(css(".percent")) == ["25%"] }
  }
}

// In courtyard 4, these play from 13 notes down to none. There are enough to overfill the notebook.
const aims = [straight, long_tune_in_4, thirteen_notes_in_4, one_note_in_4]
  + assorted_in_4[..5]
  + [Aim { turn: 170, power: 1 }, long_tune_in_4, Aim { turn: 170, power: 2 }]

test "however the page is scrolled, no throw moves anything as it leaves or lands" {
  set_time_limit(120s)
  (width, height) = each((320, 640), (667, 375), (900, 500), (600, 1080))
  tab = open_touch_screen(4, width, height)
  tab.click("Hear the tune")
  var rng = random.new(width)
  for aimed in aims {
    aim_at(tab, aimed)
    for key in ["t", "s"] {
      scroll(tab, 2000.0)
      if rng.below(2) == 0 { scroll(tab, -F64(1 + rng.below(400))) }
      before = courtyard_and_throw(tab)
      if key == "s" and rng.below(4) == 0 { wait(9s) } else { tab.press(key) }
      expect tab.is_visible("Skip") == (key == "t") and courtyard_and_throw(tab) == before
    }
  }

  // Any room that was kept for this is given back, once it's out of view.
  scroll(tab, -2000.0)
  scroll(tab, 2000.0)
  page = tab.bounding_box(css("main"))
  expect page.y + page.height > F64(height) - 1.0
}

test "at 1280 by 800 it all shows at once, and the courtyard stays still as entries are added" {
  set_time_limit(120s)
  tab = open_courtyard(4)
  tab.resize(1280, 800)
  yard = tab.bounding_box(courtyard)
  fill_notebook(tab)
  expect tab.bounding_box(courtyard) == yard
  throw_at(tab, thirteen_notes_in_4)
  expect tab.count(css(".entry")) == 8 and tab.bounding_box(courtyard) == yard

  parts = tab.bounding_boxes(css(".yard, #throw, .verdict, .notebook"))
  for i, part in parts {
    expect is_within(part, window(1280, 800)) and not parts[..i].any(other => other.overlaps(part))
  }

  expect is_within(tab.bounding_box(css(".line-up ol")), tab.bounding_box(css(".verdict")))
  tab.scroll_by(css("h1"), 0.0, 500.0)
  expect tab.bounding_box(courtyard) == yard
}

test "a line-up of 19 notes scrolls in its own panel, and moves nothing" {
  tab = open_courtyard(16)
  tab.resize(1280, 800)
  before = tab.bounding_boxes(css(".yard, .verdict"))
  throw_at(tab, nineteen_notes_in_16)
  expect heard().size == 19 and tab.bounding_boxes(css(".yard, .verdict")) == before
  expect is_within(tab.bounding_box(css(".summary")), before[1])
  tab.scroll_by(css(".line-up"), 0.0, 500.0)
  expect is_within(tab.bounding_box(css(".line-up li:last-child")), before[1])
}

test "Skip shows with the whole courtyard, and moves neither that nor Throw as it comes and goes" {
  set_time_limit(120s)
  (width, height) = each((1280, 800), (320, 640))
  tab = if width == 320 { open_phone_with_notebook(width, height) } else { open_courtyard(4) }
  tab.resize(width, height)

  // The welcome would move the courtyard as it went.
  tab.click("Hear the tune")
  tab.scroll_by(css(".phrase"), 0.0, 250.0)
  before = courtyard_and_throw(tab)
  tab.click("Throw")
  wait(300ms)
  expect courtyard_and_throw(tab) == before
  expect is_within(tab.bounding_box("Skip"), before[0])
  expect is_within(before[0], window(width, height))
  tab.click("Skip")
  expect tab.is_visible("Throw 1") and courtyard_and_throw(tab) == before
}

test "the score that a skip brings doesn't wrap a long title, and so move the courtyard or Throw" {
  set_time_limit(120s)

  // Each title just fits on one line of its panel, but not beside a star.
  (number, width, height) = each((11, 320, 640), (28, 1280, 800))
  solution = levels.build(number).puzzle.solution
  tab = open_courtyard(number)
  tab.resize(width, height)
  aim_at(tab, solution)
  tab.press("t")
  tab.scroll_by(courtyard, 0.0, -500.0)
  before = courtyard_and_throw(tab)
  tab.click("Skip")
  expect best_by_title(tab) == ["★ 100%"] and courtyard_and_throw(tab) == before
}
