// What's brought into view, and what stays there. test/messages.mjs tries Skip at any zoom.
import test_tabs { css, open_tab, wait }
import ./boxes { is_within, shows_courtyard, window }
import ./keys
import ./player { Earpiece, TestClock, courtyard, entry, open_courtyard, pinned }
import ./saved_text { fill_notebook, open_phone_with_notebook }
import ./speaker { Speaker }
import ./stray_presses { Timing }

with test_tabs, Speaker = Earpiece {}, Timing = TestClock {}

test "B brings the best into view in a list that scrolls" {
  tab = open_courtyard(4)
  tab.resize(1280, 720)
  fill_notebook(tab)
  list = tab.bounding_box(css(".notebook ol"))
  expect not is_within(tab.bounding_box(entry(7)), list)
  tab.press("b")
  expect is_within(tab.bounding_box(css(".chosen")), list)
}

test "on a phone, a tap on an entry or on Replay shows the whole courtyard, and one on a pin doesn't scroll" {
  set_time_limit(120s)
  (width, height) = each((320, 640), (844, 390))
  tab = open_phone_with_notebook(width, height)
  for target in [entry(7), "Replay"] {
    tab.focus("Pin straight at power 50")
    expect not shows_courtyard(tab, width, height)
    tab.tap(target)
    expect shows_courtyard(tab, width, height)
    wait(1s)
  }

  expect tab.count(css(".chosen, .replaying")) == 2
  tab.tap("Pin straight at power 50")
  expect pinned(tab) == ["straight at 50"]
  expect is_within(tab.bounding_box("Pin straight at power 50"), window(width, height))
}

test "aiming by keys in a small window doesn't scroll the courtyard away" {
  tab = open_tab("/")
  tab.resize(800, 800)
  expect shows_courtyard(tab, 800, 800)
  tab.press("left")
  expect shows_courtyard(tab, 800, 800)
}

test "a key that aims brings Throw into view too, if the window can hold it with the courtyard" {
  tab = open_tab("/")
  tab.resize(390, 640)
  before = tab.bounding_box("Throw")
  expect before.y > 640.0 and shows_courtyard(tab, 390, 640)
  tab.press("left")
  throw = tab.bounding_box("Throw")
  expect throw.y + throw.height < 640.0 and shows_courtyard(tab, 390, 640)
}

test "every shortcut but Throw and Skip shows the whole courtyard, in a window of any shape" {
  set_time_limit(120s)
  (width, height) = each((360, 560), (683, 330), (960, 400))
  tab = open_tab("/")
  tab.resize(width, height)
  tab.click("Hear the tune")
  for command in keys.commands {
    tab.focus("Aim left")
    before = tab.bounding_box("Throw")
    tab.press(command.keys)
    expect tab.is_focused("Throw")
    if command.id is :throw | :skip {
      expect tab.bounding_box("Throw") == before
    } else {
      expect shows_courtyard(tab, width, height)
    }
  }
}

test "Skip stays in view when the top of the courtyard is scrolled away" {
  tab = open_phone_with_notebook(320, 640)
  tab.tap("Throw")
  tab.scroll_by("Power", 0.0, tab.bounding_box(courtyard).y + 80.0)
  expect tab.bounding_box(courtyard).y < -70.0
  expect is_within(tab.bounding_box("Skip"), window(320, 640))
}
