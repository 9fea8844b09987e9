// Pinning entries in the notebook.
import test_tabs { css, wait }
import ./in_view { Viewport }
import ./known_aims { near_miss, win }
import ./player {
  Earpiece, NoLayout, best_by_title, best_noted, is_ball_home, launch, noted_aims, open_courtyard,
  pinned, refuses_pin, throw_at, tune_button,
}
import ./speaker { Speaker }
import ./stray_presses { Positions }

with test_tabs, Speaker = Earpiece {}, Positions = NoLayout {}, Viewport = NoLayout {}

fn to_the_left(degrees: [Int]) -> List<Text> { degrees.map(angle => "{angle}.0° left at 50") }

test "a full notebook keeps its best and its pins, and a fourth pin is refused" {
  set_time_limit(120s)
  tab = open_courtyard(1)
  throw_at(tab, near_miss)
  throw_at(tab, Aim { turn: -40, power: 50 })
  tab.click("Pin 20.0° left at power 50")
  for degrees in [80, 70, 60, 50, 40, 30, 10] {
    throw_at(tab, Aim { turn: -2 * degrees, power: 50 })
  }

  expect noted_aims(tab) == to_the_left([10, 30, 40, 50, 60, 70, 20]) + ["25.0° right at 64"]
  throw_at(tab, win)
  expect noted_aims(tab) == ["28.5° right at 64"] + to_the_left([10, 30, 40, 50, 60, 70, 20])
  expect best_noted(tab) == ["28.5° right at 64"]

  tab.click("Pin 10.0° left at power 50")
  tab.click("Pin 30.0° left at power 50")
  expect not refuses_pin(tab)
  for _ in 0..2 { tab.click("Pin 40.0° left at power 50") }
  expect refuses_pin(tab) and tab.count(css(".toast")) == 1
  expect pinned(tab) == to_the_left([10, 30, 20])
  tab.click("Pin 30.0° left at power 50")
  expect not refuses_pin(tab)
  tab.click("Pin 40.0° left at power 50")
  tab.reload()
  expect pinned(tab) == to_the_left([10, 40, 20])
}

test "an entry can be pinned while a ball is in the air, and the ball flies on" {
  tab = open_courtyard(1)
  throw_at(tab, near_miss)
  launch(tab, win)
  wait(700ms)
  tab.click("Pin 25.0° right at power 64")
  expect pinned(tab) == ["25.0° right at 64"] and not is_ball_home(tab)
  wait(9s)
  expect noted_aims(tab) == ["28.5° right at 64", "25.0° right at 64"]
  expect pinned(tab) == ["25.0° right at 64"] and best_by_title(tab) == ["★ 100%"]
}

test "the refusal of a fourth pin goes with its courtyard, and the three pins stay" {
  tab = open_courtyard(1)
  for degrees in [13, 12, 11, 10] { throw_at(tab, Aim { turn: 2 * degrees, power: 8 }) }
  for degrees in [13, 12, 11, 10] { tab.click("Pin {degrees}.0° right at power 8") }
  tab.click("Songbook")
  expect tab.count(css(".toast")) == 1
  tab.click(tune_button(2))
  wait(500ms)
  expect tab.count(css(".toast")) == 0
  tab.back()
  expect pinned(tab) == ["11.0° right at 8", "12.0° right at 8", "13.0° right at 8"]
}
