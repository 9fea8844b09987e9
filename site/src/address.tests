// Going from one courtyard to another, and the address that names each.
import test_tabs { css, open_tab, wait }
import ./aim { Aim }
import ./in_view { Viewport }
import ./known_aims { win, win_in_13 }
import ./player {
  Earpiece, NoLayout, best_by_title, bests, heading, heard, launch, pick_tune, shown_aim, throw_at,
}
import ./speaker { Speaker }
import ./stray_presses { Positions }

with test_tabs, Speaker = Earpiece {}, Positions = NoLayout {}, Viewport = NoLayout {}

test "a perfect throw leads on to the next courtyard, which starts afresh and plays its tune" {
  tab = open_tab("/")
  tab.click("Hint")
  throw_at(tab, win)
  tab.click("Next courtyard")
  wait(4s)
  expect heading(tab) == "Courtyard 2: Kumbaya" and tab.address() == "/?yard=2"
  expect heard() == [:e, :d, :c, :f, :a, :high_c]
  expect shown_aim(tab) == ["straight", "50"]
  expect tab.count(css(".trail, .chalk, .percent, .next")) == 0
  tab.back()
  expect heading(tab) == "Courtyard 1: Three Blind Mice"
}

test "the last courtyard leads on to the first" {
  tab = open_tab("/?yard=9999")
  throw_at(tab, Aim { turn: 103, power: 90 })
  expect heard() == [:d, :c, :d, :c, :d, :c] and best_by_title(tab) == ["★ 100%"]
  tab.click("Next courtyard")
  expect heading(tab) == "Courtyard 1: Three Blind Mice" and tab.address() == "/?yard=1"
  expect shown_aim(tab) == ["straight", "50"]
}

test "a throw that's left in the air isn't heard or scored in the next courtyard" {
  tab = open_tab("/")
  launch(tab, win)
  wait(700ms)
  pick_tune(tab, 4)
  wait(9s)
  expect heading(tab) == "Courtyard 4: When the Saints"
  expect heard() == [:e, :c, :e, :f, :g] and bests(tab).is_empty()
}

test "an address and an aim that were shared long ago still win, in the page's own JavaScript" {
  tab = open_tab("/?yard=13")
  expect heading(tab) == "Courtyard 13: The Tomcat’s Fancy"
  throw_at(tab, win_in_13)
  expect heard() == [:high_d, :a, :high_c, :g] and tab.is_visible("Note perfect!")
}

test "an address that names no courtyard opens the first" {
  tab = open_tab(each("/?yard=0", "/?yard=10000", "/?yard=mice"))
  expect heading(tab) == "Courtyard 1: Three Blind Mice" and tab.address() == "/?yard=1"
}
