// The arrow, the ball and its trail.
import test_tabs { css, open_tab, wait }
import ./in_view { Viewport }
import ./known_aims { win }
import ./player { Earpiece, NoLayout, aim_at, is_ball_home, launch }
import ./speaker { Speaker }
import ./stray_presses { Positions }

with test_tabs, Speaker = Earpiece {}, Positions = NoLayout {}, Viewport = NoLayout {}

test "the arrow shows the aim" {
  tab = open_tab("/")
  aim_at(tab, Aim { turn: 60, power: 100 })

  // 260 cm at 30 degrees is 130 across and 225.2 ahead, which is squashed to 166.6.
  expect tab.attribute(css(".shaft"), "d") == "M550.0,656.4 L680.0,489.8"
}

test "a thrown ball leaves a trail that numbers its strikes, and then comes back" {
  tab = open_tab("/")
  aim_at(tab, win)
  expect is_ball_home(tab) and tab.count(css(".trail")) == 0
  tab.click("Throw")
  wait(800ms)
  expect not is_ball_home(tab) and tab.texts(css(".spot")) == ["1"]
  wait(3s)
  expect is_ball_home(tab) and tab.texts(css(".spot")) == ["1", "2", "3"]

  // After 127 ticks the throw has gone (124.2, -228.8), and the gale has added (-8.5, 14.7).
  expect tab.attribute(css(".spot", text: "1"), "transform") == "translate(665.7,498.0)"
  expect (tab.attribute(css(".trail"), "points") else "").contains(" 665.7,498.0 ")
}

test "the ball is drawn behind a railing that it's behind" {
  tab = open_tab("/")
  expect tab.count(css(".ball + .railing")) == 0
  launch(tab, win)
  wait(1100ms)
  expect tab.texts(css(".ball + .railing")) == ["D"]
}
