import test_tabs { css, open_tab, wait }
import ./in_view { Viewport }
import ./player { Earpiece, NoLayout, aim_at, best_by_title, bests, heard, throw_at }
import ./speaker { Speaker }
import ./stray_presses { Positions }

with test_tabs, Speaker = Earpiece {}, Positions = NoLayout {}, Viewport = NoLayout {}

test "a made-up tune's best score shows by its title once a ball has landed, and stays" {
  tab = open_tab("/?yard=13")
  aim_at(tab, -20, 82)
  tab.click("Throw")
  wait(1s)
  expect best_by_title(tab).is_empty()
  wait(8s)
  expect heard() == [:high_d, :a] and best_by_title(tab) == ["50%"]
  throw_at(tab, -25, 82)
  expect best_by_title(tab) == ["★ 100%"]
  throw_at(tab, 0, 50)
  expect best_by_title(tab) == ["★ 100%"]
  tab.reload()
  expect best_by_title(tab) == ["★ 100%"]
}

test "a best score of nothing shows too, and only in its own courtyard" {
  tab = open_tab("/")
  throw_at(tab, 0, 50)
  expect best_by_title(tab) == ["0%"] and bests(tab) == ["0%"]
  tab.click("Songbook")
  tab.click(css(".tune:nth-child(4)"))
  expect best_by_title(tab).is_empty()
  tab.back()
  expect best_by_title(tab) == ["0%"]
}
