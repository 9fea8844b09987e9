// What stays in view. This is the only module that scrolls the page or focuses Throw, and it tells
// the style sheets where Skip and the messages can be seen.
import browser
import page

pub fn show_courtyard() { Window.scroll_into_view("picture") }

// The notebook's list may scroll by itself. If the page has to, the courtyard comes first.
pub fn show_chosen_entry() {
  Window.scroll_into_view("chosen-entry")
  show_courtyard()
}

// Gives Throw the focus, and leaves the page where it's scrolled unless `shows_courtyard`.
pub fn focus_throw(shows_courtyard: Bool = false) {
  if shows_courtyard {
    // This scrolls to Throw. If the window can't hold both, the courtyard comes first.
    Window.focus("throw")
    show_courtyard()
  } else {
    throw = document.get_element_by_id("throw") else panic("there's always a Throw button")
    throw.focus(prevent_scroll: true)
  }
}

// While this is so, Skip can be at any height on the screen, so the messages keep to its right.
pub var is_zoomed_or_past_header = false

// The simulated browser has no viewport, so a test fakes this unless it cares about layout.
pub port Viewport {
  // Keeps the style sheets told what's in view, for as long as the calling task runs.
  follow()
}

pub data BrowserViewport {}

pub BrowserViewport is Viewport {
  fn follow(self) {
    view = window.visual_viewport else return
    describe(view)
    window.on_scroll(_ => describe(view))
    window.on_resize(_ => describe(view))
    view.on_scroll(_ => describe(view))
    view.on_resize(_ => describe(view))
  }
}

task follow_viewport {
  // There's nothing to measure until the page has been drawn.
  await next_draw()
  Viewport.follow()
  await until false
}

// `fixed` and `sticky` go by the whole window, even if the page is zoomed in on a part of it.
fn describe(view: VisualViewport) {
  root = document.document_element
  lane = page.rect(".lane") else panic("Skip's lane is always drawn")
  header = page.rect("main > header") else panic("the header is always drawn")
  root.style.set_property("--zoom", "{view.scale}")
  root.style.set_property("--view-left", "{view.offset_left}px")
  root.style.set_property("--view-top", "{view.offset_top}px")
  root.style.set_property("--lane-left", "{lane.x}px")
  @is_zoomed_or_past_header = view.scale > 1.0 or header.y + header.height <= 0.0
}
