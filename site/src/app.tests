import test_tabs { css, open_tab }

with test_tabs

test "the first courtyard shows its railings from back to front, and its gale" {
  tab = open_tab("/")
  expect tab.texts(css(".railing")) == ["B", "C′", "C", "E", "D"]
  expect tab.texts(css(".vane")) == ["43 mph gale blowing toward you and left"]
  expect tab.attribute(css(".vane path"), "transform") == "scale(1 0.74) rotate(210)"
}

test "a railing is drawn where it stands, and its bars are drawn to their length" {
  tab = open_tab("/")

  // C′ starts at (172.8, 114.1) with bars of 849 mm, and C at (741.5, 252.2) with 1200 mm.
  high = tab.attribute(css(".railing:nth-of-type(2) .bars"), "d") else ""
  low = tab.attribute(css(".railing:nth-of-type(3) .bars"), "d") else ""
  expect high.starts_with("M222.8,289.4 l0.0,-56.0 ")
  expect low.starts_with("M791.5,391.6 l0.0,-79.2 ")
}
