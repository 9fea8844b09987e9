// Which notes reach the speaker, and which railings ring. test/sound.mjs listens to the result.
import test_tabs { css, open_tab, wait }
import ./aim { Aim }
import ./in_view { Viewport }
import ./known_aims { near_miss, win, win_in_10 }
import ./player { Earpiece, NoLayout, aim_at, heard, is_ball_home, launch, throw_at }
import ./stray_presses { Positions }

with test_tabs, Speaker = Earpiece {}, Positions = NoLayout {}, Viewport = NoLayout {}

test "Listen plays the phrase in its rhythm, and lights each note and its railing" {
  tab = open_tab("/")
  expect tab.texts(css(".note")) == ["E", "D", "C"]
  tab.click("Listen")
  wait(800ms)
  expect heard() == [:e]
  expect tab.texts(css(".sounding")) == ["E"] and tab.texts(css(".ringing")) == ["E"]
  wait(550ms)
  expect heard() == [:e, :d] and tab.texts(css(".sounding")) == ["D"]
  wait(5s)
  expect heard() == [:e, :d, :c] and tab.count(css(".sounding, .ringing, .trail")) == 0
}

test "whichever press comes first wakes the speaker, while that press is being handled" {
  tab = open_tab("/")
  expect Speaker.wake.calls.is_empty()
  tab.click(each("Hear the tune", "Listen", "Throw", "Show me", "Note 1, E"))
  expect Speaker.wake.calls.size == 1
}

test "each strike sounds once, at its own force, on a fast screen or a slow one" {
  tab = open_tab("/")
  tab.set_frame_rate(each(5, 60, 144))
  throw_at(tab, win)
  expect heard() == [:e, :d, :c]
  expect Speaker.clang.calls.map(call => call.args.force) == [44, 57, 48]
  expect Speaker.clang.calls.all(call => call.args.pan > 0.0)
}

test "the lightest graze goes to the speaker and counts in the score, as a hard hit does" {
  (turn, power, force) = each((26, 15, 0), (25, 50, 30), (30, 100, 90))
  tab = open_tab("/")
  throw_at(tab, Aim { turn, power })
  expect heard() == [:e] and Speaker.clang.calls[0].args.force == force
  expect tab.texts(css(".percent")) == ["33%"]
}

test "with the gale behind it, a harder throw still strikes with more force" {
  tab = open_tab("/?yard=3")

  // These meet the B at 652, 700 and 725 cm a second.
  for power in [70, 90, 100] { throw_at(tab, Aim { turn: -90, power }) }
  forces = Speaker.clang.calls.map(call => call.args.force)
  expect heard() == [:b, :b, :b] and forces[0] < forces[1] < forces[2]
}

test "nothing that's pressed during a throw adds a note or loses one" {
  tab = open_tab("/")
  launch(tab, near_miss)
  wait(800ms)
  tab.press_in("Throw", "enter")
  tab.press_in("Listen", "enter")
  tab.click("Note 3, C")
  aim_at(tab, Aim { turn: 0, power: 1 })
  wait(9s)
  expect heard() == [:e, :d, :c, :e]
}

test "a throw waits while its tab is hidden" {
  tab = open_tab("/")
  launch(tab, win)
  wait(600ms)
  tab.hide()
  wait(1m)
  tab.show()
  wait(100ms)
  expect heard() == [:e]
  wait(5s)
  expect heard() == [:e, :d, :c]
}

test "a note of the phrase can be heard by itself" {
  tab = open_tab("/")
  tab.click("Note 2, D")
  expect heard() == [:d] and tab.texts(css(".ringing")) == ["D"]
}

test "a note can be heard again as soon as the tune has ended" {
  tab = open_tab("/?yard=5")
  tab.click("Listen")
  wait(3s)
  expect heard() == [:a, :a, :a, :f] and tab.count(css(".ringing")) == 0
  tab.click("Note 1, A")
  expect heard() == [:a, :a, :a, :f, :a]
}

test "a pressed note is held off just while the tune has notes to come, or a ball can be seen" {
  tab = open_tab("/")
  tab.set_frame_rate(10)
  aim_at(tab, win)
  tab.click(each("Listen", "Show me", "Throw"))
  wait(500ms * each(1..=7))
  before = heard()
  is_busy = before.size < 3 or not is_ball_home(tab)
  tab.click("Note 2, D")
  expect heard() == if is_busy { before } else { before + [:d] }
}

test "the phrase rings every railing of a note, and a strike rings only the one that's struck" {
  tab = open_tab("/?yard=10")
  tab.click("Listen")
  wait(1100ms)
  expect heard() == [:c] and tab.texts(css(".ringing")) == ["C", "C"]
  wait(9s)
  launch(tab, win_in_10)
  wait(1100ms)
  expect tab.texts(css(".ringing")) == ["C"]
}
