import test_tabs { css, open_tab, wait }
import ./player { Earpiece, TestClock, heard }

with test_tabs, Speaker = Earpiece {}, Timing = TestClock {}

test "the first courtyard shows its railings from back to front, and its gale" {
  tab = open_tab("/")
  expect tab.texts(css(".railing")) == ["B", "C′", "C", "E", "D"]
  expect tab.texts(css(".vane")) == ["43 mph gale blowing toward you and left"]
  expect tab.attribute(css(".vane path"), "transform") == "scale(1 0.74) rotate(210)"
  expect tab.count(css(`.sheet[style*="--heading: 210deg"]`)) == 1
}

test "a railing is drawn where it stands, and its bars are drawn to their length" {
  tab = open_tab("/")

  // C′ starts at (172.8, 114.1) with bars of 849 mm, and C at (741.5, 252.2) with 1200 mm.
  high = tab.attribute(css(".railing:nth-of-type(2) .bars"), "d") else ""
  low = tab.attribute(css(".railing:nth-of-type(3) .bars"), "d") else ""
  expect high.starts_with("M222.8,289.4 l0.0,-56.0 ")
  expect low.starts_with("M791.5,391.6 l0.0,-79.2 ")
}

test "the welcome plays the tune, and then stays away" {
  tab = open_tab("/")
  tab.click("Hear the tune")
  wait(5s)
  expect heard() == [:e, :d, :c] and not tab.is_visible("Hear the tune")
}

test "keys don't reach the courtyard while How to play is open" {
  tab = open_tab("/")
  tab.click("How to play")
  tab.press("t")
  tab.press("escape")
  expect tab.count(css("dialog, .trail")) == 0
  tab.press("t")
  expect tab.count(css(".trail")) == 1
}

test "How to play explains the notebook, and lists its keys" {
  tab = open_tab("/")
  tab.click("How to play")
  expect tab.has_text(css("dialog"), "The notebook holds eight throws")
  expect tab.texts(css("dialog dt"))[8..] == ["Choose the best", "Replay"]
}

test "How to play explains Skip, and lists its key" {
  tab = open_tab("/")
  tab.click("How to play")
  expect tab.has_text(css("dialog"), "Skip or S lands it at once")
  expect tab.texts(css("dialog dt"))[5] == "Skip" and tab.texts(css("dialog dd"))[5] == "S"
}

test "random play doesn't break the page" {
  set_time_limit(120s)
  open_tab("/").run_random_steps(40)
}
