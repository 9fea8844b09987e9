import test_tabs { BrowserTab, css, open_blank_tab, open_tab }
import ./player { Earpiece, TestClock, throw_at }
import ./speaker { Speaker }
import ./stray_presses { Timing }

with test_tabs, Speaker = Earpiece {}, Timing = TestClock {}

fn is_above_the_railings(tab: BrowserTab, target: Str) -> Bool {
  cover = tab.bounding_box(target)
  tab.bounding_boxes(css(".railing")).all(railing => cover.y + cover.height <= railing.y)
}

test "the welcome doesn't hide the back railings on a small phone" {
  tab = open_tab("/?yard=12")
  tab.resize(320, 640)
  expect is_above_the_railings(tab, css(".welcome"))
}

test "nothing that's laid over the picture hides a railing, on any screen" {
  set_time_limit(120s)
  tab = open_blank_tab()
  if each(false, true) { tab.add_touch_screen() }

  // This has a railing that reaches within a pixel or two of the highest that any can.
  tab.visit("/?yard=210")
  cover = each(".welcome", ".next", ".replaying", ".skip")
  if cover == ".skip" {
    tab.click("Throw")
  } else if cover != ".welcome" {
    solution = levels.build(210).puzzle.solution
    tab.set_frame_rate(10)
    throw_at(tab, solution)
    if cover == ".replaying" { tab.click("Replay") }
  }

  for width in [320, 360, 430, 568, 831, 832, 1920] {
    for height in [240, 360, 1080] {
      tab.resize(width, height)
      expect is_above_the_railings(tab, css(cover))
      expect not tab.overflows_horizontally(css("html, .welcome"))
    }
  }
}
