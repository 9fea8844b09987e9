import test_tabs { BrowserTab, css, open_tab }
import ./player { Earpiece }
import ./speaker { Speaker }

with test_tabs, Speaker = Earpiece {}

fn is_above_the_railings(tab: BrowserTab, target: Str) -> Bool {
  cover = tab.bounding_box(target)
  tab.bounding_boxes(css(".railing")).all(railing => cover.y + cover.height <= railing.y)
}

test "the welcome doesn't hide the back railings on a small phone" {
  tab = open_tab("/?yard=12")
  tab.resize(320, 640)
  expect is_above_the_railings(tab, css(".welcome"))
}
