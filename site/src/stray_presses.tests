// Double taps and double clicks. The page is never slow here, so test/fingers.mjs tries that.
import test_tabs { BrowserTab, css, wait }
import ./boxes { middle }
import ./known_aims { drifter }
import ./player {
  Earpiece, TestClock, aim_at, chalked_legs, heard, offers_star, open_touch_screen, origin,
  press_window, shown_aim, tap_window, tune_button,
}
import ./speaker { Speaker }
import ./tunes

with test_tabs, Speaker = Earpiece {}, Timing = TestClock {}

fn double_tap(tab: BrowserTab, x: F64, y: F64) {
  tap_window(tab, x, y)
  wait(200ms)
  tap_window(tab, x, y)
}

test "a double tap on any tune in the songbook plays that tune, and does nothing else" {
  set_time_limit(120s)
  tab = open_touch_screen(1, 390, 844)
  for i, tune in reverse tunes.songbook {
    tab.tap("Songbook")
    wait(1s)
    before = heard()
    button = tab.bounding_box(tune_button(i + 1))
    (x, y) = if i == 11 { (275.0, 728.0) } else { (button.x + 75.0, button.y + 20.0) }
    double_tap(tab, x, y)
    wait(10s)
    expect tab.is_visible(tune.title) and heard() == before + tune.notes
    expect tab.count(css(".best, .percent, .entry")) == 0 and shown_aim(tab) == ["straight", "50"]
    expect offers_star(tab)
  }
}

fn press_quickly(tab: BrowserTab, targets: [Str], is_finger: Bool) {
  for target in targets {
    (x, y) = middle(tab, target)
    press_window(tab, x, y, is_finger)
    wait(200ms)
  }
}

test "quick presses each count, on a button that stays put or somewhere else" {
  set_time_limit(120s)
  is_finger = each(true, false)
  tab = open_touch_screen(1, 390, 844)
  aim_at(tab, drifter)
  press_quickly(tab, ["Harder", "Harder", "Harder", "Harder", "Harder"], is_finger)
  expect shown_aim(tab) == ["13.0° right", "13"]
  press_quickly(tab, ["Throw", "Skip", "Throw"], is_finger)
  expect tab.count(css(".entry")) == 1 and tab.is_visible("Skip")
  wait(9s)
  expect origin(tab) == ["Throw 2"]
  press_quickly(tab, ["Hint", "Hint"], is_finger)
  expect chalked_legs(tab) == 2
}

test "a press on something new is a second half just if it's within half a second and 30 px" {
  set_time_limit(120s)
  is_finger = each(true, false)
  tab = open_touch_screen(1, 390, 844)
  tab.click("Hear the tune")
  (x, y) = middle(tab, css(".yard"))
  for (pause, slip, counts) in [(490ms, 29.0, false), (510ms, 0.0, true), (100ms, 31.0, true)] {
    tab.press_in("Songbook", "enter")
    wait(1s)
    press_window(tab, x - 50.0, y, is_finger)
    wait(pause)
    press_window(tab, x - 50.0 + slip, y, is_finger)
    expect tab.is_visible("Skip") == counts
    tab.press("s")
  }
}

test "a double press in the courtyard doesn't aim at a spot that moved under it as the welcome went" {
  set_time_limit(120s)
  tab = open_touch_screen(1, 320, 640)
  (x, y) = middle(tab, css(".yard"))
  tap_window(tab, x + 30.0, y + 50.0)
  thrown = shown_aim(tab)
  wait(200ms)
  tap_window(tab, x + 30.0, y + 50.0)
  expect tab.is_visible("Skip") and shown_aim(tab) == thrown
}

test "a key can follow a second half at once, and Skip can be pressed again for its throw" {
  set_time_limit(120s)
  tab = open_touch_screen(1, 390, 844)
  tab.click("Hear the tune")
  press_quickly(tab, ["Throw"], false)
  (x, y) = middle(tab, "Skip")
  for _ in 0..2 { press_window(tab, x, y, false) }
  tab.press("enter")
  wait(200ms)
  press_window(tab, x, y, false)
  expect origin(tab) == ["Throw 2"]
}

fn swipe_up(tab: BrowserTab, x: F64, y: F64) {
  tab.finger_down(css("main"), x, y)
  tab.finger_move(css("main"), x, y - 150.0)
  tab.finger_up()
}

test "a swipe scrolls straight after a tap, and a tap counts straight after a swipe" {
  set_time_limit(120s)
  tab = open_touch_screen(1, 320, 640)
  tab.tap("Songbook")
  wait(1s)
  tap_window(tab, 250.0, 230.0)
  expect tab.is_visible("When the Saints")
  swipe_up(tab, 250.0, 230.0)
  expect tab.bounding_box(css("main")).y < -100.0

  wait(1s)
  tab.scroll_by(css(".yard"), 0.0, -500.0)
  swipe_up(tab, 250.0, 230.0)
  tap_window(tab, 250.0, 230.0)
  expect tab.is_visible("Skip")
}
