// Skipping the wait for the player's ball.
import test_tabs { BrowserTab, css, role, wait }
import ./aim { Aim }
import ./in_view { Viewport }
import ./known_aims {
  drifter, longest_drifter_in_5, nineteen_notes_in_16, slow_near_miss, slow_win, win,
}
import ./player {
  Earpiece, NoLayout, aim_at, best_by_title, entry, heard, is_ball_home, launch, noted_aims,
  noted_scores, open_courtyard, origin, pick_tune, shown_aim, shown_result, throw_at,
}
import ./speaker { Speaker }
import ./stray_presses { Positions }

with test_tabs, Speaker = Earpiece {}, Positions = NoLayout {}, Viewport = NoLayout {}

fn skip(tab: BrowserTab) {
  if each(true, false) { tab.click("Skip") } else { tab.press("s") }
}

fn offers_skip(tab: BrowserTab) -> Bool { tab.count(role(:button, "Skip")) == 1 }

test "Skip is offered just while the player's ball is in the air" {
  tab = open_courtyard(1)
  expect not offers_skip(tab)
  launch(tab, drifter)
  expect offers_skip(tab)
  wait(5300ms)
  expect offers_skip(tab)
  wait(400ms)
  expect not offers_skip(tab)
  for other in ["Listen", "Show me", "Replay"] {
    tab.click(other)
    wait(800ms)
    expect not offers_skip(tab)
  }
}

test "a throw that would drift for eight seconds lands at once, with its whole trail" {
  tab = open_courtyard(5)
  launch(tab, longest_drifter_in_5)
  wait(1s)
  skip(tab)
  expect origin(tab) == ["Throw 1"] and is_ball_home(tab) and not offers_skip(tab)
  expect tab.texts(css(".verdict h2, .percent")) == ["Nothing but hedge", "0%"]
  expect noted_aims(tab) == ["48.0° right at 6"]
  skipped = shown_result(tab)
  throw_at(tab, longest_drifter_in_5)
  expect origin(tab) == ["Throw 2"] and shown_result(tab) == skipped
}

test "a skipped throw is saved at once, and its replay takes its full time" {
  tab = open_courtyard(1)
  launch(tab, slow_near_miss)
  wait(4s)
  tab.press("s")
  expect tab.texts(css(".line-up small")) == ["right", "right", "right", "extra"]
  expect best_by_title(tab) == ["75%"]
  tab.reload()
  tab.set_frame_rate(10)
  expect best_by_title(tab) == ["75%"] and noted_scores(tab) == "75%"
  tab.click(entry(1))
  tab.click("Replay")
  wait(1s)
  tab.press("s")
  wait(6700ms)
  expect tab.is_visible("Replaying")
  wait(500ms)
  expect not tab.is_visible("Replaying")
}

test "a skipped win earns its star, unless help came before the ball left" {
  tab = open_courtyard(1)
  hint = each("never", "before", "in the air")
  if hint == "before" { tab.click("Hint") }
  launch(tab, slow_win)
  wait(4s)
  if hint == "in the air" { tab.click("Hint") }
  skip(tab)
  expect best_by_title(tab) == [if hint == "before" { "100%" } else { "★ 100%" }]
  expect tab.is_visible("Next courtyard")
}

test "a throw counts once however often it's skipped, and the next can follow straight away" {
  tab = open_courtyard(1)
  launch(tab, drifter)
  wait(1s)
  for _ in 0..3 { tab.press("s") }
  launch(tab, win)
  wait(2500ms)
  expect not is_ball_home(tab)
  wait(1s)
  expect origin(tab) == ["Throw 2"] and best_by_title(tab) == ["★ 100%"]
  wait(10s)
  expect noted_scores(tab) == "100% 0%" and heard() == [:e, :d, :c]
}

test "once the ball has landed, S doesn't record it again" {
  tab = open_courtyard(1)
  launch(tab, drifter)
  tab.press("s")
  for key in ["progress", "notebooks"] { tab.store(:local, key, none) }
  tab.press("s")
  wait(9s)
  expect tab.stored_keys(:local).is_empty() and origin(tab) == ["Throw 1"]
}

test "skipping notes the aim that was thrown, and leaves the one that has been set since" {
  tab = open_courtyard(1)
  launch(tab, drifter)
  aim_at(tab, Aim { turn: -40, power: 90 })
  skip(tab)
  expect noted_aims(tab) == ["13.0° right at 8"] and shown_aim(tab) == ["20.0° left", "90"]
}

test "before any throw S does nothing, and doesn't move the focus" {
  tab = open_courtyard(1)
  tab.press_in("Power", "s")
  expect tab.count(css(".percent, .entry")) == 0 and tab.is_focused("Power")
  expect tab.is_visible("Hear the tune") and Speaker.wake.calls.is_empty()
}

test "S doesn't stop or hurry Listen or Show me" {
  tab = open_courtyard(1)
  tab.click(each("Listen", "Show me"))
  wait(800ms)
  tab.press("s")
  expect heard() == [:e]
  wait(9s)
  expect heard() == [:e, :d, :c] and tab.count(css(".percent, .entry")) == 0
}

test "a throw that was left in the air can't be skipped on coming back" {
  tab = open_courtyard(1)
  launch(tab, win)
  pick_tune(tab, 2)
  tab.back()
  tab.press("s")
  expect tab.count(css(".percent, .entry, .best")) == 0
}

test "each strike sounds once, at its own force, wherever the skip falls" {
  tab = open_courtyard(1)
  launch(tab, win)
  wait(600ms * each(0..=4))
  tab.press("s")
  wait(9s)
  expect heard() == [:e, :d, :c]
  expect Speaker.clang.calls.map(call => call.args.force) == [44, 57, 48]
}

fn delays_ms() -> List<Int> { Speaker.clang.calls.map(call => call.args.delay.ms()) }

test "the strikes that were yet to come are played as a run, and no others are held back" {
  tab = open_courtyard(1)
  launch(tab, slow_near_miss)
  wait(1s)
  tab.press("s")
  expect heard() == [:e, :d, :c, :e] and delays_ms() == [0, 0, 100, 200]

  tab.click("Replay")
  wait(9s)
  expect delays_ms()[4..] == [0, 0, 0, 0]
}

test "a run of 19 notes fits in half a second" {
  tab = open_courtyard(16)
  launch(tab, nineteen_notes_in_16)
  tab.press("s")
  delays = delays_ms()
  expect delays.size == 19 and delays[18] < 500
  for i in 1..19 { expect delays[i] - delays[i - 1] >= 26 }
}

test "two tabs that skip in the same moment keep both throws" {
  (first, second) = (open_courtyard(1), open_courtyard(1))
  launch(first, win)
  launch(second, slow_near_miss)
  for tab in [first, second] { tab.press("s") }
  for tab in [first, second] {
    expect noted_scores(tab) == "75% 100%" and best_by_title(tab) == ["★ 100%"]
  }
}

test "Throw gets the focus from Skip, however the wait ends" {
  tab = open_courtyard(1)
  launch(tab, drifter)
  aim_at(tab, Aim { turn: -40, power: 90 })
  tab.focus("Skip")
  match each("enter", "space", "s", "click", "wait") {
    "click" => tab.click("Skip")
    "wait" => wait(6s)
    key => tab.press(key)
  }

  expect tab.is_focused("Throw") and origin(tab) == ["Throw 1"]
  expect noted_aims(tab) == ["13.0° right at 8"] and shown_aim(tab) == ["20.0° left", "90"]
  wait(1s)
  expect tab.is_focused("Throw")
}

test "Throw gets the focus from Skip on going Back" {
  tab = open_courtyard(1)
  pick_tune(tab, 2)
  tab.click("Throw")
  tab.focus("Skip")
  tab.back()
  expect tab.is_focused("Throw") and not offers_skip(tab)
}

test "a landing leaves the focus alone, if it isn't on Skip" {
  tab = open_courtyard(1)
  launch(tab, drifter)
  tab.focus("Power")
  wait(6s)
  expect tab.is_focused("Power") and origin(tab) == ["Throw 1"]
}
