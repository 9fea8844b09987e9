// Where the railings are drawn, and that nothing hides one.
import test_tabs { BrowserTab, css, open_blank_tab, open_tab }
import ./player { Earpiece, TestClock, throw_at }
import ./speaker { Speaker }
import ./stray_presses { Timing }

with test_tabs, Speaker = Earpiece {}, Timing = TestClock {}

test "the first courtyard shows its railings from back to front, and its gale" {
  tab = open_tab("/")
  expect tab.texts(css(".railing")) == ["B", "C′", "C", "E", "D"]
  expect tab.texts(css(".vane")) == ["43 mph gale blowing toward you and left"]
  expect tab.attribute(css(".vane path"), "transform") == "scale(1 0.74) rotate(210)"
  expect tab.count(css(`.sheet[style*="--heading: 210deg"]`)) == 1
}

test "a railing is drawn where it stands, and its bars are drawn to their length" {
  tab = open_tab("/")

  // C′ starts at (172.8, 114.1) with bars of 849 mm, and C at (741.5, 252.2) with 1200 mm.
  high = tab.attribute(css(".railing:nth-of-type(2) .bars"), "d") else ""
  low = tab.attribute(css(".railing:nth-of-type(3) .bars"), "d") else ""
  expect high.starts_with("M222.8,289.4 l0.0,-56.0 ")
  expect low.starts_with("M791.5,391.6 l0.0,-79.2 ")
}

fn is_above_the_railings(tab: BrowserTab, target: Str) -> Bool {
  cover = tab.bounding_box(target)
  tab.bounding_boxes(css(".railing")).all(railing => cover.y + cover.height <= railing.y)
}

test "the welcome doesn't hide the back railings on a small phone" {
  tab = open_tab("/?yard=12")
  tab.resize(320, 640)
  expect is_above_the_railings(tab, css(".welcome"))
}

test "nothing that's laid over the picture hides a railing, on any screen" {
  set_time_limit(120s)
  tab = open_blank_tab()
  if each(false, true) { tab.add_touch_screen() }

  // This has a railing that reaches within a pixel or two of the highest that any can.
  tab.visit("/?yard=210")
  cover = each(".welcome", ".next", ".replaying", ".skip")
  if cover == ".skip" {
    tab.click("Throw")
  } else if cover != ".welcome" {
    solution = levels.build(210).puzzle.solution
    tab.set_frame_rate(10)
    throw_at(tab, solution)
    if cover == ".replaying" { tab.click("Replay") }
  }

  for width in [320, 360, 430, 568, 831, 832, 1920] {
    for height in [240, 360, 1080] {
      tab.resize(width, height)
      expect is_above_the_railings(tab, css(cover))
      expect not tab.overflows_horizontally(css("html, .welcome"))
    }
  }
}
