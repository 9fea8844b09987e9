// Double presses, and the other presses that the page changes under. The page is never slow here,
// so test/stray_presses*.mjs try that.
import test_tabs { BrowserTab, css, open_blank_tab, open_tab, wait }
import ./boxes { middle, shows_courtyard }
import ./known_aims { drifter, slow_win, win }
import ./player {
  Earpiece, TestClock, aim_at, chalked_legs, courtyard, entry, has_thrown, heard, offers_star,
  open_touch_screen, origin, press_at, press_window, shown_aim, tap_window, tune_button,
}
import ./saved_text { open_phone_with_notebook }
import ./speaker { Speaker }
import ./tunes

with test_tabs, Speaker = Earpiece {}, Timing = TestClock {}

fn double_tap(tab: BrowserTab, x: F64, y: F64) {
  tap_window(tab, x, y)
  wait(200ms)
  tap_window(tab, x, y)
}

test "a double tap on any tune in the songbook plays that tune, and does nothing else" {
  set_time_limit(120s)
  tab = open_touch_screen(1, 390, 844)
  for i, tune in reverse tunes.songbook {
    tab.tap("Songbook")
    wait(1s)
    before = heard()
    button = tab.bounding_box(tune_button(i + 1))
    (x, y) = if i == 11 { (275.0, 728.0) } else { (button.x + 75.0, button.y + 20.0) }
    double_tap(tab, x, y)
    wait(10s)
    expect tab.is_visible(tune.title) and heard() == before + tune.notes
    expect tab.count(css(".best, .percent, .entry")) == 0 and shown_aim(tab) == ["straight", "50"]
    expect offers_star(tab)
  }
}

fn press_quickly(tab: BrowserTab, targets: [Str], is_finger: Bool) {
  for target in targets {
    (x, y) = middle(tab, target)
    press_window(tab, x, y, is_finger)
    wait(200ms)
  }
}

test "quick presses each count, on a button that stays put or somewhere else" {
  set_time_limit(120s)
  is_finger = each(true, false)
  tab = open_touch_screen(1, 390, 844)
  aim_at(tab, drifter)
  press_quickly(tab, ["Harder", "Harder", "Harder", "Harder", "Harder"], is_finger)
  expect shown_aim(tab) == ["13.0° right", "13"]
  press_quickly(tab, ["Throw", "Skip", "Throw"], is_finger)
  expect tab.count(css(".entry")) == 1 and tab.is_visible("Skip")
  wait(9s)
  expect origin(tab) == ["Throw 2"]
  press_quickly(tab, ["Hint", "Hint"], is_finger)
  expect chalked_legs(tab) == 2
}

test "a press on something new is a second half just if it's within half a second and 30 px" {
  set_time_limit(120s)
  is_finger = each(true, false)
  tab = open_touch_screen(1, 390, 844)
  tab.click("Hear the tune")
  (x, y) = middle(tab, courtyard)
  for (pause, slip, counts) in [(490ms, 29.0, false), (510ms, 0.0, true), (100ms, 31.0, true)] {
    tab.press_in("Songbook", "enter")
    wait(1s)
    press_window(tab, x - 50.0, y, is_finger)
    wait(pause)
    press_window(tab, x - 50.0 + slip, y, is_finger)
    expect tab.is_visible("Skip") == counts
    tab.press("s")
  }
}

test "a double press in the courtyard doesn't aim at a spot that moved under it as the welcome went" {
  set_time_limit(120s)
  tab = open_touch_screen(1, 320, 640)
  (x, y) = middle(tab, courtyard)
  tap_window(tab, x + 30.0, y + 50.0)
  thrown = shown_aim(tab)
  wait(200ms)
  tap_window(tab, x + 30.0, y + 50.0)
  expect tab.is_visible("Skip") and shown_aim(tab) == thrown
}

test "a key can follow a second half at once, and Skip can be pressed again for its throw" {
  set_time_limit(120s)
  tab = open_touch_screen(1, 390, 844)
  tab.click("Hear the tune")
  press_quickly(tab, ["Throw"], false)
  (x, y) = middle(tab, "Skip")
  for _ in 0..2 { press_window(tab, x, y, false) }
  tab.press("enter")
  wait(200ms)
  press_window(tab, x, y, false)
  expect origin(tab) == ["Throw 2"]
}

fn swipe_up(tab: BrowserTab, x: F64, y: F64) {
  tab.finger_down(css("main"), x, y)
  tab.finger_move(css("main"), x, y - 150.0)
  tab.finger_up()
}

test "a swipe scrolls straight after a tap, and a tap counts straight after a swipe" {
  set_time_limit(120s)
  tab = open_touch_screen(1, 320, 640)
  tab.tap("Songbook")
  wait(1s)
  tap_window(tab, 250.0, 230.0)
  expect tab.is_visible("When the Saints")
  swipe_up(tab, 250.0, 230.0)
  expect tab.bounding_box(css("main")).y < -100.0

  wait(1s)
  tab.scroll_by(courtyard, 0.0, -500.0)
  swipe_up(tab, 250.0, 230.0)
  tap_window(tab, 250.0, 230.0)
  expect tab.is_visible("Skip")
}

test "a double click on Hear the tune plays the tune" {
  tab = open_tab("/")
  tab.set_frame_rate(10)
  tab.point_at("Hear the tune", 20.0, 15.0)
  for _ in 0..2 {
    tab.pointer_down()
    tab.pointer_up()
    wait(150ms)
  }

  wait(3s)
  expect not has_thrown(tab) and heard() == [:e, :d, :c]
}

test "a double press on anything that covers the courtyard doesn't reach it, but a later one does" {
  set_time_limit(120s)
  tab = open_tab("/")
  tab.resize(1700, 1000)
  tab.set_frame_rate(10)
  aim_at(tab, win)
  (opener, cover) = each(
    ("Hint", "Hear the tune"),
    ("Throw", "Next courtyard"),
    ("Songbook", "Make me up a tune"),
    ("How to play", "Close"),
  )

  tab.click(opener)
  wait(4s)
  (button, behind) = (tab.bounding_box(cover), tab.bounding_box(courtyard))
  scale = 1100.0 / behind.width
  (x, y) = ((button.x + 20.0 - behind.x) * scale, (button.y + 20.0 - behind.y) * scale)
  is_finger = each(false, true)
  press_at(tab, cover, 16.0, 16.0, is_finger)
  aimed = shown_aim(tab)
  wait(200ms)
  press_at(tab, courtyard, x, y, is_finger)
  expect shown_aim(tab) == aimed and not has_thrown(tab)
  wait(600ms)
  press_at(tab, courtyard, x, y, is_finger)
  expect has_thrown(tab)
}

test "a quick press in the courtyard counts, if it's far from the last one" {
  tab = open_tab("/")
  press_at(tab, "Hear the tune", 16.0, 16.0, false)
  press_at(tab, courtyard, 550.0, 400.0, false)
  expect has_thrown(tab)
}

test "a double tap on an entry doesn't press the control that scrolls under it, but a later tap does" {
  set_time_limit(120s)
  tab = open_phone_with_notebook(320, 640)
  tab.focus("Pin straight at power 50")
  tab.tap(entry(1))
  control = tab.bounding_box(each("Throw", "Power"))
  (x, y) = (control.x + 10.0, control.y + control.height / 2.0)
  wait(1s)
  tab.scroll_by(css(".verdict h2"), 0.0, tab.bounding_box(entry(1)).y + 20.0 - y)
  tap_window(tab, x, y)
  expect shows_courtyard(tab, 320, 640)
  for pause in [200ms, 600ms] {
    wait(pause)
    tap_window(tab, x, y)
    is_as_chosen = tab.count(css(".chosen")) == 1 and shown_aim(tab) == ["85.0° left", "100"]
    expect is_as_chosen == (pause == 200ms)
  }
}

test "a double press on Skip, or one that's just too late, presses nothing else" {
  set_time_limit(120s)
  is_phone = each(true, false)
  tab = open_blank_tab()
  if is_phone { tab.add_touch_screen() }
  tab.visit("/")
  tab.set_frame_rate(10)
  if is_phone { tab.resize(320, 640) } else { tab.resize(1280, 800) }

  // A win brings up Next courtyard.
  (thrown, is_late) = each((drifter, false), (slow_win, false), (drifter, true))
  aim_at(tab, thrown)
  aimed = shown_aim(tab)
  tab.press("t")
  tab.scroll_by(courtyard, 0.0, -500.0)
  (skip, yard) = (tab.bounding_box("Skip"), tab.bounding_box(courtyard))
  (x, y) = (skip.x + skip.width - 5.0, skip.y + skip.height / 2.0)
  if is_late { wait(5500ms) } else { press_window(tab, x, y, is_phone) }
  wait(200ms)
  expect not tab.is_visible("Skip")
  press_window(tab, x, y, is_phone)
  expect tab.is_visible("Throw 1") and not tab.is_visible("Replaying") and shown_aim(tab) == aimed
  expect tab.is_focused("Throw") and tab.bounding_box(courtyard) == yard

  // Later, that corner is the courtyard's again.
  wait(600ms)
  press_window(tab, x, y, is_phone)
  expect tab.is_visible("Skip")
}

test "a tap that throws doesn't press the Skip that appears under it" {
  tab = open_phone_with_notebook(320, 640)
  tab.tap("Hear the tune")
  tab.finger_down(courtyard, 100.0, 60.0)
  tab.finger_up()
  expect tab.is_visible("Skip") and not tab.is_visible("Throw 1")
}
