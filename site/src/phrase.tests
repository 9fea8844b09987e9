import test_tabs { css, open_tab, wait }
import ./in_view { Viewport }
import ./known_aims { win }
import ./player { Earpiece, NoLayout, chalked_legs, heard, is_ball_home, throw_at }
import ./speaker { Speaker }
import ./stray_presses { Positions }

with test_tabs, Speaker = Earpiece {}, Positions = NoLayout {}, Viewport = NoLayout {}

test "each hint chalks one more leg, and the chalk is the path of a throw that wins" {
  tab = open_tab("/")
  expect tab.count(css(".chalk")) == 0
  tab.click("Hint")
  expect (tab.attribute(css(".chalk polyline"), "points") else "").ends_with(" 665.7,498.0")
  for crosses in [2, 3, 3] {
    tab.press("h")
    expect chalked_legs(tab) == crosses
  }

  expect tab.is_disabled("Hint")
  throw_at(tab, win)
  chalk = tab.attribute(css(".chalk polyline"), "points") else panic("the chalk has gone")
  expect (tab.attribute(css(".trail"), "points") else "").starts_with(chalk)
}

test "Show me makes the recorded throw, which isn't scored" {
  tab = open_tab("/")
  tab.click("Show me")
  wait(1s)
  expect tab.count(css(".phantom")) == 1 and not is_ball_home(tab)
  wait(3s)
  expect heard() == [:e, :d, :c] and chalked_legs(tab) == 3
  expect tab.count(css(".phantom, .percent")) == 0
}

test "the phrase's bars have their notes' lengths" {
  tab = open_tab("/")
  expect tab.texts(css(`.note[style*="--length: 1069"]`)) == ["E"]
  expect tab.texts(css(`.note[style*="--length: 1200"]`)) == ["C"]
}
