// The page fits a screen of any size.
import test_tabs { css, open_blank_tab, open_tab }
import ./boxes { is_within }
import ./known_aims { thirteen_notes_in_4, win_in_10 }
import ./player { Earpiece, TestClock, courtyard, entry, throw_at }
import ./saved_text { open_phone_with_notebook }
import ./speaker { Speaker }
import ./stray_presses { Timing }

with test_tabs, Speaker = Earpiece {}, Timing = TestClock {}

test "on the narrowest phone, all 13 notes of an entry can be read" {
  set_time_limit(120s)
  tab = open_phone_with_notebook(320, 640)
  throw_at(tab, thirteen_notes_in_4)
  expect tab.texts(css(".entry:first-child .played")) == ["C E F G F A F G F E C E F"]
  discs = tab.bounding_boxes(css(".entry:first-child .disc"))
  for i, disc in discs {
    expect disc.width >= 16.0 and is_within(disc, tab.bounding_box(entry(1)))
    expect not discs[..i].any(other => other.overlaps(disc))
  }

  expect not tab.overflows_horizontally(css("html, .panel, .notebook ol, .line-up"))
}

test "the longest tune and its result fit a phone" {
  set_time_limit(120s)
  tab = open_tab("/?yard=10")
  tab.resize(360, 740)
  tab.set_frame_rate(10)
  throw_at(tab, win_in_10)
  expect tab.count(css(".struck")) == 7 and not tab.overflows_horizontally(css("html"))
}

test "the courtyard fits a phone that's held sideways" {
  tab = open_tab("/")
  tab.resize(800, 360)
  expect tab.bounding_box(courtyard).height < 360.0
}

test "any screen can show the whole courtyard, with room to scroll by, and no panel spills out" {
  set_time_limit(120s)
  tab = open_blank_tab()
  if each(false, true) { tab.add_touch_screen() }
  tab.visit("/?yard=10")
  for width in [320, 360, 568, 800, 844, 1280] {
    for height in [300, 360, 600, 900] {
      tab.resize(width, height)
      yard = tab.bounding_box(courtyard)
      (beside, above) = (F64(width) - yard.width, F64(height) - yard.height)
      expect yard.width >= 300.0 and min(beside, above) >= 0.0
      expect not tab.overflows_horizontally(css("html, .panel"))

      // A swipe on the courtyard throws, so a finger needs a strip outside it.
      expect max(beside / 2.0, above) >= 44.0
    }
  }
}
