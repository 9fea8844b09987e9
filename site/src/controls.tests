import test_tabs { open_tab }
import ./in_view { Viewport }
import ./player { Earpiece, NoLayout, aim_at, shown_aim }
import ./speaker { Speaker }
import ./stray_presses { Positions }

with test_tabs, Speaker = Earpiece {}, Positions = NoLayout {}, Viewport = NoLayout {}

test "the sliders and their buttons set the aim, and stop at its limits" {
  tab = open_tab("/")
  expect shown_aim(tab) == ["straight", "50"]
  tab.click("Aim left")
  tab.click("Softer")
  expect shown_aim(tab) == ["0.5° left", "49"]
  aim_at(tab, Aim { turn: 169, power: 99 })
  for _ in 0..2 {
    tab.click("Aim right")
    tab.click("Harder")
    expect shown_aim(tab) == ["85.0° right", "100"]
  }
}
