import test_tabs { open_tab, wait }
import ./boxes { shows_courtyard }
import ./player { Earpiece, TestClock, heard, pick_tune, shown_aim }
import ./speaker { Speaker }
import ./stray_presses { Timing }

with test_tabs, Speaker = Earpiece {}, Timing = TestClock {}

test "a tune can be heard and played with the keyboard alone" {
  set_time_limit(120s)
  tab = open_tab("/")
  tab.press("l")
  wait(4s)
  for _ in 0..58 { tab.press("right") }
  for _ in 0..15 { tab.press("up") }
  tab.press("left")
  tab.press("down")
  expect shown_aim(tab) == ["28.5° right", "64"]
  tab.press(each("t", "space", "enter"))
  wait(4s)
  expect heard() == [:e, :d, :c, :e, :d, :c] and tab.is_visible("Note perfect!")
}

test "aiming by keys in a small window doesn't scroll the courtyard away" {
  tab = open_tab("/")
  tab.resize(800, 800)
  expect shows_courtyard(tab, 800, 800)
  tab.press("left")
  expect shows_courtyard(tab, 800, 800)
}

test "a key that aims brings Throw into view too, if the window can hold it with the courtyard" {
  tab = open_tab("/")
  tab.resize(390, 640)
  before = tab.bounding_box("Throw")
  expect before.y > 640.0 and shows_courtyard(tab, 390, 640)
  tab.press("left")
  throw = tab.bounding_box("Throw")
  expect throw.y + throw.height < 640.0 and shows_courtyard(tab, 390, 640)
}

test "every shortcut but Throw and Skip shows the whole courtyard, in a window of any shape" {
  set_time_limit(120s)
  (width, height) = each((360, 560), (683, 330), (960, 400))
  tab = open_tab("/")
  tab.resize(width, height)
  tab.click("Hear the tune")
  for command in commands {
    tab.focus("Aim left")
    before = tab.bounding_box("Throw")
    tab.press(command.keys)
    expect tab.is_focused("Throw")
    if command.id is :throw | :skip {
      expect tab.bounding_box("Throw") == before
    } else {
      expect shows_courtyard(tab, width, height)
    }
  }
}

test "a slider keeps its own arrow keys" {
  tab = open_tab("/")
  tab.press_in("Power", "right")
  expect shown_aim(tab) == ["straight", "51"]
}

test "the keys still work after going Back with a slider in focus" {
  tab = open_tab("/")
  pick_tune(tab, 4)
  tab.focus("Power")
  tab.back()
  tab.press("up")
  expect shown_aim(tab) == ["straight", "51"]
}
