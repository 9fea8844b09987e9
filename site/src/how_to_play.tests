// The dialog that explains the game.
import test_tabs { css, open_tab }
import ./player { Earpiece, TestClock }
import ./speaker { Speaker }
import ./stray_presses { Timing }

with test_tabs, Speaker = Earpiece {}, Timing = TestClock {}

test "keys don't reach the courtyard while How to play is open" {
  tab = open_tab("/")
  tab.click("How to play")
  tab.press("t")
  tab.press("escape")
  expect tab.count(css("dialog, .trail")) == 0
  tab.press("t")
  expect tab.count(css(".trail")) == 1
}

test "How to play explains the notebook, and lists its keys" {
  tab = open_tab("/")
  tab.click("How to play")
  expect tab.has_text(css("dialog"), "The notebook holds eight throws")
  expect tab.texts(css("dialog dt"))[8..] == ["Choose the best", "Replay"]
}

test "How to play explains Skip, and lists its key" {
  tab = open_tab("/")
  tab.click("How to play")
  expect tab.has_text(css("dialog"), "Skip or S lands it at once")
  expect tab.texts(css("dialog dt"))[5] == "Skip" and tab.texts(css("dialog dd"))[5] == "S"
}
