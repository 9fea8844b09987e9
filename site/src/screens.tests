// How the notebook and Skip share the screen with the courtyard, Throw and the result.
import test_tabs { css, open_blank_tab, wait }
import ./boxes { courtyard_and_throw, is_within, shows_courtyard, window }
import ./known_aims { drifter, nineteen_notes_in_16, slow_win, thirteen_notes_in_4 }
import ./levels
import ./player {
  Earpiece, TestClock, aim_at, best_by_title, entry, heard, open_courtyard, pinned, press_window,
  shown_aim, tap_window, throw_at,
}
import ./saved_text { fill_notebook, open_phone_with_notebook }
import ./speaker { Speaker }
import ./stray_presses { Timing }

with test_tabs, Speaker = Earpiece {}, Timing = TestClock {}

test "at 1280 by 800 it all shows at once, and the courtyard stays still as entries are added" {
  set_time_limit(120s)
  tab = open_courtyard(4)
  tab.resize(1280, 800)
  yard = tab.bounding_box(css(".yard"))
  fill_notebook(tab)
  expect tab.bounding_box(css(".yard")) == yard
  throw_at(tab, thirteen_notes_in_4)
  expect tab.count(css(".entry")) == 8 and tab.bounding_box(css(".yard")) == yard

  parts = tab.bounding_boxes(css(".yard, #throw, .verdict, .notebook"))
  for i, part in parts {
    expect is_within(part, window(1280, 800)) and not parts[..i].any(other => other.overlaps(part))
  }

  expect is_within(tab.bounding_box(css(".line-up ol")), tab.bounding_box(css(".verdict")))
  tab.scroll_by(css("h1"), 0.0, 500.0)
  expect tab.bounding_box(css(".yard")) == yard
}

test "a line-up of 19 notes scrolls in its own panel, and moves nothing" {
  tab = open_courtyard(16)
  tab.resize(1280, 800)
  before = tab.bounding_boxes(css(".yard, .verdict"))
  throw_at(tab, nineteen_notes_in_16)
  expect heard().size == 19 and tab.bounding_boxes(css(".yard, .verdict")) == before
  expect is_within(tab.bounding_box(css(".summary")), before[1])
  tab.scroll_by(css(".line-up"), 0.0, 500.0)
  expect is_within(tab.bounding_box(css(".line-up li:last-child")), before[1])
}

test "B brings the best into view in a list that scrolls" {
  tab = open_courtyard(4)
  tab.resize(1280, 720)
  fill_notebook(tab)
  list = tab.bounding_box(css(".notebook ol"))
  expect not is_within(tab.bounding_box(entry(7)), list)
  tab.press("b")
  expect is_within(tab.bounding_box(css(".chosen")), list)
}

test "on the narrowest phone, all 13 notes of an entry can be read" {
  set_time_limit(120s)
  tab = open_phone_with_notebook(320, 640)
  throw_at(tab, thirteen_notes_in_4)
  expect tab.texts(css(".entry:first-child .played")) == ["C E F G F A F G F E C E F"]
  discs = tab.bounding_boxes(css(".entry:first-child .disc"))
  for i, disc in discs {
    expect disc.width >= 16.0 and is_within(disc, tab.bounding_box(entry(1)))
    expect not discs[..i].any(other => other.overlaps(disc))
  }

  expect not tab.overflows_horizontally(css("html, .panel, .notebook ol, .line-up"))
}

test "on a phone, a tap on an entry or on Replay shows the whole courtyard, and one on a pin doesn't scroll" {
  set_time_limit(120s)
  (width, height) = each((320, 640), (844, 390))
  tab = open_phone_with_notebook(width, height)
  for target in [entry(7), "Replay"] {
    tab.focus("Pin straight at power 50")
    expect not shows_courtyard(tab, width, height)
    tab.tap(target)
    expect shows_courtyard(tab, width, height)
    wait(1s)
  }

  expect tab.count(css(".chosen, .replaying")) == 2
  tab.tap("Pin straight at power 50")
  expect pinned(tab) == ["straight at 50"]
  expect is_within(tab.bounding_box("Pin straight at power 50"), window(width, height))
}

test "a double tap on an entry doesn't press the control that scrolls under it, but a later tap does" {
  set_time_limit(120s)
  tab = open_phone_with_notebook(320, 640)
  tab.focus("Pin straight at power 50")
  tab.tap(entry(1))
  control = tab.bounding_box(each("Throw", "Power"))
  (x, y) = (control.x + 10.0, control.y + control.height / 2.0)
  wait(1s)
  tab.scroll_by(css(".verdict h2"), 0.0, tab.bounding_box(entry(1)).y + 20.0 - y)
  tap_window(tab, x, y)
  expect shows_courtyard(tab, 320, 640)
  for pause in [200ms, 600ms] {
    wait(pause)
    tap_window(tab, x, y)
    is_as_chosen = tab.count(css(".chosen")) == 1 and shown_aim(tab) == ["85.0° left", "100"]
    expect is_as_chosen == (pause == 200ms)
  }
}

test "Skip shows with the whole courtyard, and moves neither that nor Throw as it comes and goes" {
  set_time_limit(120s)
  (width, height) = each((1280, 800), (320, 640))
  tab = if width == 320 { open_phone_with_notebook(width, height) } else { open_courtyard(4) }
  tab.resize(width, height)

  // The welcome would move the courtyard as it went.
  tab.click("Hear the tune")
  tab.scroll_by(css(".phrase"), 0.0, 250.0)
  before = courtyard_and_throw(tab)
  tab.click("Throw")
  wait(300ms)
  expect courtyard_and_throw(tab) == before
  expect is_within(tab.bounding_box("Skip"), before[0])
  expect is_within(before[0], window(width, height))
  tab.click("Skip")
  expect tab.is_visible("Throw 1") and courtyard_and_throw(tab) == before
}

test "Skip stays in view when the top of the courtyard is scrolled away" {
  tab = open_phone_with_notebook(320, 640)
  tab.tap("Throw")
  tab.scroll_by("Power", 0.0, tab.bounding_box(css(".yard")).y + 80.0)
  expect tab.bounding_box(css(".yard")).y < -70.0
  expect is_within(tab.bounding_box("Skip"), window(320, 640))
}

test "a tap that throws doesn't press the Skip that appears under it" {
  tab = open_phone_with_notebook(320, 640)
  tab.tap("Hear the tune")
  tab.finger_down(css(".yard"), 100.0, 60.0)
  tab.finger_up()
  expect tab.is_visible("Skip") and not tab.is_visible("Throw 1")
}

test "a double press on Skip, or one that's just too late, presses nothing else" {
  set_time_limit(120s)
  is_phone = each(true, false)
  tab = open_blank_tab()
  if is_phone { tab.add_touch_screen() }
  tab.visit("/")
  tab.set_frame_rate(10)
  if is_phone { tab.resize(320, 640) } else { tab.resize(1280, 800) }

  // A win brings up Next courtyard.
  (thrown, is_late) = each((drifter, false), (slow_win, false), (drifter, true))
  aim_at(tab, thrown)
  aimed = shown_aim(tab)
  tab.press("t")
  tab.scroll_by(css(".yard"), 0.0, -500.0)
  (skip, yard) = (tab.bounding_box("Skip"), tab.bounding_box(css(".yard")))
  (x, y) = (skip.x + skip.width - 5.0, skip.y + skip.height / 2.0)
  if is_late { wait(5500ms) } else { press_window(tab, x, y, is_phone) }
  wait(200ms)
  expect not tab.is_visible("Skip")
  press_window(tab, x, y, is_phone)
  expect tab.is_visible("Throw 1") and not tab.is_visible("Replaying") and shown_aim(tab) == aimed
  expect tab.is_focused("Throw") and tab.bounding_box(css(".yard")) == yard

  // Later, that corner is the courtyard's again.
  wait(600ms)
  press_window(tab, x, y, is_phone)
  expect tab.is_visible("Skip")
}

test "the score that a skip brings doesn't wrap a long title, and so move the courtyard or Throw" {
  set_time_limit(120s)

  // Each title just fits on one line of its panel, but not beside a star.
  (number, width, height) = each((11, 320, 640), (28, 1280, 800))
  solution = levels.build(number).puzzle.solution
  tab = open_courtyard(number)
  tab.resize(width, height)
  aim_at(tab, solution)
  tab.press("t")
  tab.scroll_by(css(".yard"), 0.0, -500.0)
  before = courtyard_and_throw(tab)
  tab.click("Skip")
  expect best_by_title(tab) == ["★ 100%"] and courtyard_and_throw(tab) == before
}
