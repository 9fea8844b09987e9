import test_tabs { open_tab, wait }
import ./aim { Aim }
import ./in_view { Viewport }
import ./known_aims { half_right_in_13, near_miss, straight, win, win_in_13 }
import ./player {
  Earpiece, NoLayout, best_by_title, bests, heading, heard, launch, pick_tune, throw_at,
}
import ./speaker { Speaker }
import ./stray_presses { Positions }

with test_tabs, Speaker = Earpiece {}, Positions = NoLayout {}, Viewport = NoLayout {}

test "a made-up tune's best score shows by its title once a ball has landed, and stays" {
  tab = open_tab("/?yard=13")
  launch(tab, half_right_in_13)
  wait(1s)
  expect best_by_title(tab).is_empty()
  wait(8s)
  expect heard() == [:high_d, :a] and best_by_title(tab) == ["50%"]
  throw_at(tab, win_in_13)
  expect best_by_title(tab) == ["★ 100%"]
  throw_at(tab, straight)
  expect best_by_title(tab) == ["★ 100%"]
  tab.reload()
  expect best_by_title(tab) == ["★ 100%"]
}

test "a best score of nothing shows too, and only in its own courtyard" {
  tab = open_tab("/")
  throw_at(tab, straight)
  expect best_by_title(tab) == ["0%"] and bests(tab) == ["0%"]
  pick_tune(tab, 4)
  expect best_by_title(tab).is_empty()
  tab.back()
  expect best_by_title(tab) == ["0%"]
}

test "the best score is kept, and a later visit starts at the first tune that's left" {
  tab = open_tab("/")
  expect bests(tab).is_empty()
  throw_at(tab, near_miss)
  expect bests(tab) == ["75%"] and not tab.is_visible("Next courtyard")
  throw_at(tab, win)
  throw_at(tab, Aim { turn: 0, power: 64 })
  later = open_tab("/")
  expect heading(later) == "Courtyard 2: Kumbaya" and bests(later) == ["★ 100%"]
}
