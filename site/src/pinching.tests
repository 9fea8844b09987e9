// Two fingers never throw or aim. test/pinching.mjs checks that they zoom.
import test_tabs { css, wait }
import ./known_aims { drifter }
import ./player { Earpiece, TestClock, aim_at, courtyard, has_thrown, open_touch_screen, shown_aim }
import ./speaker { Speaker }
import ./stray_presses { Timing }

with test_tabs, Speaker = Earpiece {}, Timing = TestClock {}

test "a second finger calls a drag off, whichever is lifted first" {
  tab = open_touch_screen(1, 390, 844)
  aim_at(tab, drifter)
  tab.finger_down(courtyard, 700.0, 400.0)
  tab.finger_move(courtyard, 550.0, 200.0)
  expect shown_aim(tab) == ["straight", "100"]
  tab.finger_down(courtyard, 200.0, 400.0, finger: 2)
  expect shown_aim(tab) == ["13.0° right", "8"]
  for finger in each([1, 2], [2, 1]) { tab.finger_up(finger: finger) }
  expect shown_aim(tab) == ["13.0° right", "8"] and not has_thrown(tab)
}

test "wherever two fingers land, and however they move and lift, they neither throw nor aim" {
  set_time_limit(120s)
  tab = open_touch_screen(1, 390, 844)
  aim_at(tab, drifter)
  places = [
    (courtyard, 400.0),
    ("Direction", 8.0),
    ("Power", 8.0),
    ("Throw", 20.0),
    (css("h1"), 9.0),
  ]
  first = each(0..places.size)
  for second in 0..places.size {
    fingers = [places[first], places[second]]
    for i, (target, y) in fingers {
      tab.finger_down(target, 30.0 + 60.0 * F64(i), y, finger: i + 1)
    }

    // One finger lifts, and the other slides on by itself, or else they spread first.
    stays = second % 2
    (target, y) = fingers[stays]
    if (first + second) % 3 == 0 {
      tab.finger_move(fingers[1].0, 170.0, fingers[1].1, finger: 2)
    }

    tab.finger_up(finger: 2 - stays)
    tab.finger_move(target, 60.0, y, finger: stays + 1)
    tab.finger_up(finger: stays + 1)
    expect shown_aim(tab) == ["13.0° right", "8"] and not has_thrown(tab)
    expect tab.value("Direction") == "26" and tab.value("Power") == "8"
    wait(1s)
  }

  // One finger still works a slider, and a later pinch doesn't undo that.
  tab.tap("Power")
  slid = shown_aim(tab)
  for finger in [1, 2] {
    tab.finger_down(courtyard, 300.0 * F64(finger), 400.0, finger: finger)
  }

  expect slid[1] != "8" and shown_aim(tab) == slid
}
