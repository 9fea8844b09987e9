// Questions about where things are in the window, which the page tests share.
import test_tabs { BoundingBox, BrowserTab, css }
import ./player { courtyard }

pub fn window(width: Int, height: Int) -> BoundingBox {
  BoundingBox { x: 0.0, y: 0.0, width: F64(width), height: F64(height) }
}

// Scrolling goes by whole pixels, so this allows for part of one.
pub fn is_within(inner: BoundingBox, outer: BoundingBox) -> Bool {
  inner.x > outer.x - 1.0
    and inner.x + inner.width < outer.x + outer.width + 1.0
    and inner.y > outer.y - 1.0
    and inner.y + inner.height < outer.y + outer.height + 1.0
}

pub fn shows_courtyard(tab: BrowserTab, width: Int, height: Int) -> Bool {
  is_within(tab.bounding_box(courtyard), window(width, height))
}

pub fn courtyard_and_throw(tab: BrowserTab) -> List<BoundingBox> {
  tab.bounding_boxes(css(".yard, #throw"))
}

pub fn middle(tab: BrowserTab, target: Str) -> (F64, F64) {
  box = tab.bounding_box(target)
  (box.x + box.width / 2.0, box.y + box.height / 2.0)
}
