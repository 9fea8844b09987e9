// Aiming by a drag, and what calls one off.
import test_tabs { css, open_tab, wait }
import ./player {
  Earpiece, TestClock, aim_at, courtyard, has_thrown, heard, pick_tune, press_at, shown_aim,
  tune_button,
}
import ./speaker { Speaker }
import ./stray_presses { Timing }

with test_tabs, Speaker = Earpiece {}, Timing = TestClock {}

test "dragging moves the arrow's tip, and letting go throws" {
  tab = open_tab("/")
  tab.set_frame_rate(10)
  tab.point_at(courtyard, 550.0, 20.0)
  expect shown_aim(tab) == ["straight", "50"]
  tab.pointer_down()
  expect shown_aim(tab) == ["straight", "100"]

  // This is 181 cm from the thrower, at 30 degrees.
  tab.point_at(courtyard, 640.4, 540.5)
  expect shown_aim(tab) == ["30.0° right", "64"] and not has_thrown(tab)
  tab.pointer_up()
  wait(3s)
  expect has_thrown(tab) and heard() == [:e, :d, :c]
}

test "Escape calls a drag off, and a right click doesn't start one" {
  tab = open_tab("/")
  tab.point_at(courtyard, 30.0, 30.0)
  tab.pointer_down()
  tab.press("escape")
  tab.point_at(courtyard, 60.0, 30.0)
  tab.pointer_up()
  tab.right_click(courtyard)
  expect shown_aim(tab) == ["straight", "50"] and not has_thrown(tab)
}

test "an interrupted touch doesn't throw" {
  tab = open_tab("/")
  tab.finger_down(courtyard, 550.0, 20.0)
  expect shown_aim(tab) == ["straight", "100"]
  tab.cancel_touch()
  expect shown_aim(tab) == ["straight", "50"] and not has_thrown(tab)
  tab.tap(courtyard)
  expect has_thrown(tab)
}

test "going Back calls a drag off" {
  tab = open_tab("/")
  tab.set_frame_rate(10)
  pick_tune(tab, 4)
  tab.type("Power", "80")
  tab.point_at(courtyard, 640.0, 540.0)
  tab.pointer_down()
  tab.back()
  tab.point_at(courtyard, 400.0, 400.0)
  if each(true, false) { tab.pointer_up() } else { tab.press("escape") }
  wait(9s)
  expect tab.is_visible("Three Blind Mice") and not has_thrown(tab)
  expect tab.count(css(".percent, .best")) == 0 and shown_aim(tab) == ["straight", "50"]
}

test "whatever is dragged, and however a courtyard is left, the rest of the drag does nothing" {
  set_time_limit(120s)
  tab = open_tab("/")
  tab.set_frame_rate(10)
  pick_tune(tab, 4)
  aim_at(tab, Aim { turn: 20, power: 80 })
  (held, y) = each((courtyard, 400.0), ("Direction", 8.0), ("Power", 8.0))
  tab.point_at(held, 30.0, y)
  tab.pointer_down()
  expect shown_aim(tab) != ["10.0° right", "80"]
  match each("Back", "Back and Forward", "Songbook") {
    "Back" => tab.back()
    "Back and Forward" => {
      tab.back()
      tab.forward()
    }
    else => {
      tab.press_in("Songbook", "enter")
      tab.press_in(tune_button(2), "enter")
    }
  }

  tab.point_at(held, 50.0, y)
  if held == courtyard and each(false, true) { tab.press("escape") }
  tab.pointer_up()
  expect shown_aim(tab) == ["straight", "50"] and not has_thrown(tab)
  wait(600ms)
  press_at(tab, courtyard, 550.0, 400.0, false)
  expect has_thrown(tab)
}

test "leaving the page calls a drag off, in case the browser brings the page back as it was" {
  tab = open_tab("/")
  tab.point_at(courtyard, 30.0, 400.0)
  tab.pointer_down()
  tab.fire_event(courtyard, "pagehide")
  tab.pointer_up()
  expect shown_aim(tab) == ["straight", "50"] and not has_thrown(tab)
}
