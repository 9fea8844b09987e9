import test_tabs { open_tab, wait }
import ./player { Earpiece, TestClock, heard, pick_tune, shown_aim }
import ./speaker { Speaker }
import ./stray_presses { Timing }

with test_tabs, Speaker = Earpiece {}, Timing = TestClock {}

test "a tune can be heard and played with the keyboard alone" {
  set_time_limit(120s)
  tab = open_tab("/")
  tab.press("l")
  wait(4s)
  for _ in 0..58 { tab.press("right") }
  for _ in 0..15 { tab.press("up") }
  tab.press("left")
  tab.press("down")
  expect shown_aim(tab) == ["28.5° right", "64"]
  tab.press(each("t", "space", "enter"))
  wait(4s)
  expect heard() == [:e, :d, :c, :e, :d, :c] and tab.is_visible("Note perfect!")
}

test "a slider keeps its own arrow keys" {
  tab = open_tab("/")
  tab.press_in("Power", "right")
  expect shown_aim(tab) == ["straight", "51"]
}

test "the keys still work after going Back with a slider in focus" {
  tab = open_tab("/")
  pick_tune(tab, 4)
  tab.focus("Power")
  tab.back()
  tab.press("up")
  expect shown_aim(tab) == ["straight", "51"]
}
