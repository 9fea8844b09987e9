import test_tabs { open_tab }
import ./player { Earpiece, TestClock }

with test_tabs, Speaker = Earpiece {}, Timing = TestClock {}

test "random play doesn't break the page" {
  set_time_limit(120s)
  open_tab("/").run_random_steps(40)
}
