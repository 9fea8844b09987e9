import test_tabs { css, open_tab, wait }
import ./known_aims { drifter, win }
import ./player {
  Earpiece, TestClock, aim_at, has_thrown, heard, open_touch_screen, pick_tune, press_at, shown_aim,
  tune_button,
}
import ./speaker { Speaker }
import ./stray_presses { Timing }

with test_tabs, Speaker = Earpiece {}, Timing = TestClock {}

const yard = css(".yard")

test "dragging moves the arrow's tip, and letting go throws" {
  tab = open_tab("/")
  tab.set_frame_rate(10)
  tab.point_at(yard, 550.0, 20.0)
  expect shown_aim(tab) == ["straight", "50"]
  tab.pointer_down()
  expect shown_aim(tab) == ["straight", "100"]

  // This is 181 cm from the thrower, at 30 degrees.
  tab.point_at(yard, 640.4, 540.5)
  expect shown_aim(tab) == ["30.0° right", "64"] and not has_thrown(tab)
  tab.pointer_up()
  wait(3s)
  expect has_thrown(tab) and heard() == [:e, :d, :c]
}

test "Escape calls a drag off, and a right click doesn't start one" {
  tab = open_tab("/")
  tab.point_at(yard, 30.0, 30.0)
  tab.pointer_down()
  tab.press("escape")
  tab.point_at(yard, 60.0, 30.0)
  tab.pointer_up()
  tab.right_click(yard)
  expect shown_aim(tab) == ["straight", "50"] and not has_thrown(tab)
}

test "a double click on Hear the tune plays the tune" {
  tab = open_tab("/")
  tab.set_frame_rate(10)
  tab.point_at("Hear the tune", 20.0, 15.0)
  for _ in 0..2 {
    tab.pointer_down()
    tab.pointer_up()
    wait(150ms)
  }

  wait(3s)
  expect not has_thrown(tab) and heard() == [:e, :d, :c]
}

test "a double press on anything that covers the courtyard doesn't reach it, but a later one does" {
  set_time_limit(120s)
  tab = open_tab("/")
  tab.resize(1700, 1000)
  tab.set_frame_rate(10)
  aim_at(tab, win)
  (opener, cover) = each(
    ("Hint", "Hear the tune"),
    ("Throw", "Next courtyard"),
    ("Songbook", "Make me up a tune"),
    ("How to play", "Close"),
  )

  tab.click(opener)
  wait(4s)
  (button, behind) = (tab.bounding_box(cover), tab.bounding_box(yard))
  scale = 1100.0 / behind.width
  (x, y) = ((button.x + 20.0 - behind.x) * scale, (button.y + 20.0 - behind.y) * scale)
  is_finger = each(false, true)
  press_at(tab, cover, 16.0, 16.0, is_finger)
  aimed = shown_aim(tab)
  wait(200ms)
  press_at(tab, yard, x, y, is_finger)
  expect shown_aim(tab) == aimed and not has_thrown(tab)
  wait(600ms)
  press_at(tab, yard, x, y, is_finger)
  expect has_thrown(tab)
}

test "a quick press in the courtyard counts, if it's far from the last one" {
  tab = open_tab("/")
  press_at(tab, "Hear the tune", 16.0, 16.0, false)
  press_at(tab, yard, 550.0, 400.0, false)
  expect has_thrown(tab)
}

test "an interrupted touch doesn't throw" {
  tab = open_tab("/")
  tab.finger_down(yard, 550.0, 20.0)
  expect shown_aim(tab) == ["straight", "100"]
  tab.cancel_touch()
  expect shown_aim(tab) == ["straight", "50"] and not has_thrown(tab)
  tab.tap(yard)
  expect has_thrown(tab)
}

test "a second finger calls a drag off, whichever is lifted first" {
  tab = open_touch_screen(1, 390, 844)
  aim_at(tab, drifter)
  tab.finger_down(yard, 700.0, 400.0)
  tab.finger_move(yard, 550.0, 200.0)
  expect shown_aim(tab) == ["straight", "100"]
  tab.finger_down(yard, 200.0, 400.0, finger: 2)
  expect shown_aim(tab) == ["13.0° right", "8"]
  for finger in each([1, 2], [2, 1]) { tab.finger_up(finger: finger) }
  expect shown_aim(tab) == ["13.0° right", "8"] and not has_thrown(tab)
}

test "wherever two fingers land, and however they move and lift, they neither throw nor aim" {
  set_time_limit(120s)
  tab = open_touch_screen(1, 390, 844)
  aim_at(tab, drifter)
  places = [(yard, 400.0), ("Direction", 8.0), ("Power", 8.0), ("Throw", 20.0), (css("h1"), 9.0)]
  first = each(0..places.size)
  for second in 0..places.size {
    fingers = [places[first], places[second]]
    for i, (target, y) in fingers {
      tab.finger_down(target, 30.0 + 60.0 * F64(i), y, finger: i + 1)
    }

    // One finger lifts, and the other slides on by itself, or else they spread first.
    stays = second % 2
    (target, y) = fingers[stays]
    if (first + second) % 3 == 0 {
      tab.finger_move(fingers[1].0, 170.0, fingers[1].1, finger: 2)
    }

    tab.finger_up(finger: 2 - stays)
    tab.finger_move(target, 60.0, y, finger: stays + 1)
    tab.finger_up(finger: stays + 1)
    expect shown_aim(tab) == ["13.0° right", "8"] and not has_thrown(tab)
    expect tab.value("Direction") == "26" and tab.value("Power") == "8"
    wait(1s)
  }

  // One finger still works a slider, and a later pinch doesn't undo that.
  tab.tap("Power")
  slid = shown_aim(tab)
  for finger in [1, 2] {
    tab.finger_down(yard, 300.0 * F64(finger), 400.0, finger: finger)
  }

  expect slid[1] != "8" and shown_aim(tab) == slid
}

test "going Back calls a drag off" {
  tab = open_tab("/")
  tab.set_frame_rate(10)
  pick_tune(tab, 4)
  tab.type("Power", "80")
  tab.point_at(yard, 640.0, 540.0)
  tab.pointer_down()
  tab.back()
  tab.point_at(yard, 400.0, 400.0)
  if each(true, false) { tab.pointer_up() } else { tab.press("escape") }
  wait(9s)
  expect tab.is_visible("Three Blind Mice") and not has_thrown(tab)
  expect tab.count(css(".percent, .best")) == 0 and shown_aim(tab) == ["straight", "50"]
}

test "whatever is dragged, and however a courtyard is left, the rest of the drag does nothing" {
  set_time_limit(120s)
  tab = open_tab("/")
  tab.set_frame_rate(10)
  pick_tune(tab, 4)
  aim_at(tab, Aim { turn: 20, power: 80 })
  (held, y) = each((yard, 400.0), ("Direction", 8.0), ("Power", 8.0))
  tab.point_at(held, 30.0, y)
  tab.pointer_down()
  expect shown_aim(tab) != ["10.0° right", "80"]
  match each("Back", "Back and Forward", "Songbook") {
    "Back" => tab.back()
    "Back and Forward" => {
      tab.back()
      tab.forward()
    }
    else => {
      tab.press_in("Songbook", "enter")
      tab.press_in(tune_button(2), "enter")
    }
  }

  tab.point_at(held, 50.0, y)
  if held == yard and each(false, true) { tab.press("escape") }
  tab.pointer_up()
  expect shown_aim(tab) == ["straight", "50"] and not has_thrown(tab)
  wait(600ms)
  press_at(tab, yard, 550.0, 400.0, false)
  expect has_thrown(tab)
}

test "leaving the page calls a drag off, in case the browser brings the page back as it was" {
  tab = open_tab("/")
  tab.point_at(yard, 30.0, 400.0)
  tab.pointer_down()
  tab.fire_event(yard, "pagehide")
  tab.pointer_up()
  expect shown_aim(tab) == ["straight", "50"] and not has_thrown(tab)
}
