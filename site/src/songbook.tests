import test_tabs { css, open_tab, wait }
import ./in_view { Viewport }
import ./known_aims { near_miss }
import ./player {
  Earpiece, NoLayout, chalked_legs, heading, heard, origin, pick_tune, shown_aim, throw_at,
}
import ./speaker { Speaker }
import ./stray_presses { Positions }

with test_tabs, Speaker = Earpiece {}, Positions = NoLayout {}, Viewport = NoLayout {}

test "a made-up tune can be sent to a friend, and its recorded throw plays it there" {
  tab = open_tab("/")
  tab.click("Songbook")
  tab.click("Make me up a tune")
  number = tab.address().strip_prefix("/?yard=")?.to_int() else panic("the address has no number")
  expect number > 12

  level = levels.build(number)
  friend = open_tab(tab.address(), browser: "phone")
  expect heading(friend) == heading(tab)
  throw_at(friend, level.puzzle.solution)
  expect friend.texts(css(".struck")) == tab.texts(css(".note"))
}

test "picking the courtyard that you're in plays its tune, and keeps the aim, result and chalk" {
  tab = open_tab("/?yard=1")
  tab.click("Hint")
  throw_at(tab, near_miss)
  pick_tune(tab, 1)
  wait(4s)
  expect heard()[4..] == [:e, :d, :c] and shown_aim(tab) == ["25.0° right", "64"]
  expect origin(tab) == ["Throw 1"] and tab.texts(css(".percent")) == ["75%"]
  expect chalked_legs(tab) == 1
}
