// Keeps the courtyard and Throw still as a ball leaves and lands. A throw can shorten the result
// and the notebook, and a browser scrolls back when a page gets too short for where it's scrolled
// to. So the page keeps blank room at its foot, for as long as that's in view.
import browser

// The page can be scrolled at least this far, however little is on it.
var held_at = 0.0

// Call this before a change that may shorten the page.
pub fn hold_place() { @held_at = window.scroll_y }

pub view Footing() {
  <div class="footing" style.top="{@held_at}px"></div>
}

task give_room_back {
  run while @held_at > 0.0

  window.on_scroll(_ => @held_at = min(@held_at, window.scroll_y))

  // At another width, everything has moved anyway. The height changes with a phone's address bar.
  width = window.inner_width
  window.on_resize(_ => if window.inner_width != width { @held_at = 0.0 })
  await until false
}
