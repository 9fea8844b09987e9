// Steps that the page tests share.
import browser
import test_tabs { BrowserTab, css, open_blank_tab, open_tab, wait }
import ./aim { Aim }
import ./flight { Force }
import ./in_view { Viewport }
import ./notes { Note }
import ./speaker { Speaker }
import ./stray_presses { Positions, Spot, Timing }

// A silent speaker. `heard` lists the notes that it has been given.
pub data Earpiece {}

pub Earpiece is Speaker {
  fn wake(self) {}
  fn clang(self, _note: Note, _force: Force, _pan: F64, _delay: Duration) {}
}

// For tests that have no use for layout. No press has a place, so none is half of a double press.
pub data NoLayout {}

pub NoLayout is Positions {
  fn spot_of(self, _press: browser.PointerEvent) -> Spot? { none }
  fn courtyard_top(self) -> F64? { none }
}

pub NoLayout is Viewport {
  fn follow(self) {}
}

// For the other tests, in which a press is made just when the page hears it.
pub data TestClock {}

pub TestClock is Timing {
  fn time_of(self, _event: Event) -> F64 { F64(Clock.now().ms()) }
}

pub fn heard() -> List<Note> {
  // The real speaker makes no sound unless it has been woken.
  if Speaker.wake.calls.is_empty() { return [] }
  Speaker.clang.calls.map(call => call.args.note)
}

pub const courtyard = css(".yard")

pub fn aim_at(tab: BrowserTab, aimed: Aim) {
  tab.type("Direction", "{aimed.turn}")
  tab.type("Power", "{aimed.power}")
}

// Makes a throw, and leaves it in the air.
pub fn launch(tab: BrowserTab, aimed: Aim) {
  aim_at(tab, aimed)
  tab.click("Throw")
}

// Makes a throw, and waits for longer than any can last.
pub fn throw_at(tab: BrowserTab, aimed: Aim) {
  launch(tab, aimed)
  wait(9s)
}

// A tune's button in the songbook, by its courtyard's number.
pub fn tune_button(number: Int) -> Text { css(".tune:nth-child({number})") }

pub fn pick_tune(tab: BrowserTab, number: Int) {
  tab.click("Songbook")
  tab.click(tune_button(number))
}

pub fn heading(tab: BrowserTab) -> Text {
  tab.texts(css(".phrase .eyebrow, .phrase h2")).join(": ")
}

pub fn shown_aim(tab: BrowserTab) -> List<Text> { tab.texts(css(".dial b")) }

pub fn has_thrown(tab: BrowserTab) -> Bool { tab.count(css(".trail")) > 0 }

pub fn chalked_legs(tab: BrowserTab) -> Int { tab.count(css(".chalk path")) }

pub fn is_ball_home(tab: BrowserTab) -> Bool {
  tab.attribute(css(".ball"), "transform") == "translate(550.0,656.4)"
}

// The trail, its strikes, the line-up and the score.
pub fn shown_result(tab: BrowserTab) -> List<Text> {
  tab.texts(css(".spot, .verdict h2, .tally, .percent, .line-up li"))
    + [tab.attribute(css(".trail"), "points") else panic("there's no trail")]
}

pub fn origin(tab: BrowserTab) -> List<Text> { tab.texts(css(".verdict .eyebrow")) }

// The best scores that the songbook lists.
pub fn bests(tab: BrowserTab) -> List<Text> {
  tab.click("Songbook")
  shown = tab.texts(css(".tune .best"))
  tab.click("Close")
  shown
}

pub fn best_by_title(tab: BrowserTab) -> List<Text> { tab.texts(css(".phrase h2 + .best")) }

pub fn offers_star(tab: BrowserTab) -> Bool {
  tab.is_visible("Hint and Show me give up this tune’s star.")
}

pub fn refuses_pin(tab: BrowserTab) -> Bool {
  tab.is_visible("A notebook has only three pins. Unpin one first.")
}

pub fn noted_aims(tab: BrowserTab) -> List<Text> { tab.texts(css(".entry .aimed")) }
pub fn noted_scores(tab: BrowserTab) -> Text { tab.texts(css(".entry .share")).join(" ") }
pub fn best_noted(tab: BrowserTab) -> List<Text> { tab.texts(css(".entry:has(.best-mark) .aimed")) }

pub fn pinned(tab: BrowserTab) -> List<Text> {
  tab.texts(css(`.entry:has([aria-pressed="true"]) .aimed`))
}

pub fn open_courtyard(number: Int) -> BrowserTab {
  tab = open_tab("/?yard={number}")
  tab.set_frame_rate(10)
  tab
}

pub fn open_touch_screen(number: Int, width: Int, height: Int) -> BrowserTab {
  tab = open_blank_tab()
  tab.add_touch_screen()
  tab.visit("/?yard={number}")
  tab.resize(width, height)
  tab.set_frame_rate(10)
  tab
}

// Presses this point of the target, with a finger or with the mouse.
pub fn press_at(tab: BrowserTab, target: Str, x: F64, y: F64, is_finger: Bool) {
  if is_finger {
    tab.finger_down(target, x, y)
    tab.finger_up()
  } else {
    tab.point_at(target, x, y)
    tab.pointer_down()
    tab.pointer_up()
  }
}

// Presses whatever is at this point of the window.
pub fn press_window(tab: BrowserTab, x: F64, y: F64, is_finger: Bool) {
  front = css(if tab.count(css("dialog")) > 0 { "dialog" } else { "main" })
  box = tab.bounding_box(front)
  press_at(tab, front, x - box.x, y - box.y, is_finger)
}

pub fn tap_window(tab: BrowserTab, x: F64, y: F64) { press_window(tab, x, y, true) }

// The button that chooses the entry at this place in the notebook, counting from 1.
pub fn entry(place: Int) -> Text { css(".entry:nth-child({place}) .recall") }
