// Where things are on the screen. It's behind a port, so that a test needs Chromium only if it
// cares about that.
import browser
import page

// Whether the page is zoomed in, or scrolled past its header.
pub var is_roaming = false

pub port Display {
  // Keeps the style sheets told what's in view, from now on.
  follow_view()
}

pub data BrowserDisplay {}

pub BrowserDisplay is Display {
  fn follow_view(self) {
    view = window.visual_viewport else return
    describe(view)
    window.on_scroll(_ => describe(view))
    window.on_resize(_ => describe(view))
    view.on_scroll(_ => describe(view))
    view.on_resize(_ => describe(view))
  }
}

// `fixed` and `sticky` go by the whole window, even if the page is zoomed in on a part of it.
fn describe(view: VisualViewport) {
  root = document.document_element
  lane = page.rect(".lane") else panic("Skip's lane is always drawn")
  header = page.rect("main > header") else panic("the header is always drawn")
  root.style.set_property("--zoom", "{view.scale}")
  root.style.set_property("--view-left", "{view.offset_left}px")
  root.style.set_property("--view-top", "{view.offset_top}px")
  root.style.set_property("--lane-left", "{lane.x}px")
  @is_roaming = view.scale > 1.0 or header.y + header.height <= 0.0
}
