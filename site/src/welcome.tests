// What a player is told before play begins.
import test_tabs { open_tab, wait }
import ./player { Earpiece, TestClock, heard }
import ./speaker { Speaker }
import ./stray_presses { Timing }

with test_tabs, Speaker = Earpiece {}, Timing = TestClock {}

test "the welcome plays the tune, and then stays away" {
  tab = open_tab("/")
  tab.click("Hear the tune")
  wait(5s)
  expect heard() == [:e, :d, :c] and not tab.is_visible("Hear the tune")
}
