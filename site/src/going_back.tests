// Choosing an entry from the notebook, and replaying a throw.
import test_tabs { BrowserTab, css, wait }
import ./aim { Aim }
import ./in_view { Viewport }
import ./known_aims { near_miss, only_d, only_e, straight, win }
import ./notes { Note }
import ./player {
  Earpiece, NoLayout, aim_at, best_by_title, courtyard, entry, heard, is_ball_home, launch,
  noted_scores, open_courtyard, origin, shown_aim, shown_result, throw_at, tune_button,
}
import ./saved_text { book_of, shelf_of }
import ./speaker { Speaker }
import ./stray_presses { Positions }

with test_tabs, Speaker = Earpiece {}, Positions = NoLayout {}, Viewport = NoLayout {}

fn chosen(tab: BrowserTab) -> List<Text> { tab.texts(css(`.chosen [aria-current="true"] .aimed`)) }

test "choosing an entry sets the aim, and silently shows its result as it landed" {
  tab = open_courtyard(1)
  throw_at(tab, near_miss)
  landed = shown_result(tab)
  throw_at(tab, straight)
  throw_at(tab, only_e)
  expect chosen(tab).is_empty()
  before = heard()
  tab.click("25.0° right at power 64: E D C E, 75%, best")
  expect shown_result(tab) == landed and shown_aim(tab) == ["25.0° right", "64"]
  expect tab.texts(css(".line-up small")) == ["right", "right", "right", "extra"]
  expect origin(tab) == ["From the notebook"] and chosen(tab) == ["25.0° right at 64"]
  wait(9s)
  expect heard() == before and noted_scores(tab) == "33% 0% 75%"
  throw_at(tab, near_miss)
  expect origin(tab) == ["Throw 4"] and chosen(tab).is_empty()
}

test "B chooses the best, which is the newest of equals" {
  tab = open_courtyard(1)
  for aimed in [only_e, only_d, only_e, straight] { throw_at(tab, aimed) }
  tab.type("Power", "10")
  tab.press("b")
  expect shown_aim(tab) == ["20.0° right", "50"] and chosen(tab) == ["20.0° right at 50"]
}

test "B does nothing in a courtyard whose notebook is empty" {
  throw_at(open_courtyard(1), near_miss)
  tab = open_courtyard(2)
  tab.press("b")
  expect shown_aim(tab) == ["straight", "50"] and tab.count(css(".percent, .trail")) == 0
}

test "a win that's chosen after a reload puts the welcome away, and leads on" {
  tab = open_courtyard(1)
  throw_at(tab, win)
  tab.reload()
  expect tab.is_visible("Hear the tune")
  tab.press_in(entry(1), each("enter", "space"))
  expect tab.is_visible("Next courtyard") and not tab.is_visible("Hear the tune")
  expect tab.is_focused(entry(1))
}

test "choosing calls off a drag of the arrow" {
  tab = open_courtyard(1)
  throw_at(tab, near_miss)
  aim_at(tab, Aim { turn: 0, power: 10 })
  tab.point_at(courtyard, 30.0, 400.0)
  tab.pointer_down()
  tab.press("b")
  tab.point_at(courtyard, 60.0, 400.0)
  tab.pointer_up()
  expect shown_aim(tab) == ["25.0° right", "64"] and origin(tab) == ["From the notebook"]
}

// The note, force and side of each clang.
fn clangs() -> List<(Note, Int, F64)> {
  Speaker.clang.calls.map(call => (call.args.note, Int(call.args.force), call.args.pan))
}

fn looks_like_a_replay(tab: BrowserTab) -> Bool { tab.is_visible("Replaying") }

test "a replay sounds just as its throw did, and changes nothing" {
  tab = open_courtyard(1)
  throw_at(tab, near_miss)
  first_time = clangs()
  throw_at(tab, straight)
  throw_at(tab, only_e)
  tab.click(entry(3))
  tab.type("Power", "10")
  (before, shown) = (clangs(), shown_result(tab))
  tab.click("Replay")
  wait(800ms)
  expect shown_result(tab) == shown and tab.texts(css(".ringing")) == ["E"]
  wait(9s)
  expect first_time.size == 4 and clangs() == before + first_time
  expect shown_result(tab) == shown and origin(tab) == ["From the notebook"]
  expect shown_aim(tab) == ["25.0° right", "10"] and noted_scores(tab) == "33% 0% 75%"
  throw_at(tab, win)
  expect origin(tab) == ["Throw 4"] and best_by_title(tab) == ["★ 100%"]
}

test "R replays the last throw along its own path, with a ball that can't be taken for a real one" {
  tab = open_courtyard(1)
  aim_at(tab, near_miss)
  var places = List<Text?>()
  for key in ["t", "r"] {
    tab.press(key)
    wait(1500ms)
    places.push(tab.attribute(css(".ball"), "transform"))
    expect not is_ball_home(tab) and tab.count(css(".phantom")) == 0
    expect looks_like_a_replay(tab) == (key == "r")
    expect tab.count(css(".ball.replayed")) == if key == "r" { 1 } else { 0 }
    aim_at(tab, Aim { turn: -100, power: 20 })
    wait(9s)
  }

  expect places[0] == places[1] and heard() == [:e, :d, :c, :e, :e, :d, :c, :e]
  expect origin(tab) == ["Throw 1"] and is_ball_home(tab) and not looks_like_a_replay(tab)
}

test "R does nothing while no result is showing" {
  tab = open_courtyard(1)
  throw_at(tab, near_miss)
  tab.reload()
  tab.click("Listen")
  wait(800ms)
  tab.press("r")
  expect not looks_like_a_replay(tab) and not tab.is_visible("Replay")
  wait(9s)
  expect heard()[4..] == [:e, :d, :c] and Speaker.wake.calls.size == 2
}

test "a throw cuts a replay short, and neither a replay nor a choice cuts a throw short" {
  tab = open_courtyard(1)
  throw_at(tab, straight)
  throw_at(tab, near_miss)
  tab.click("Replay")
  wait(1300ms)
  tab.click("Throw")
  wait(700ms)
  tab.press("r")
  tab.press_in(entry(2), "enter")
  wait(9s)
  expect heard()[4..] == [:e, :d, :e, :d, :c, :e] and shown_aim(tab) == ["25.0° right", "64"]
  launch(tab, win)
  wait(1s)
  tab.reload()
  expect noted_scores(tab) == "75% 0%"
}

test "whatever else starts, or leaving, cuts a replay short" {
  (press, then) = each(
    ("Listen", "E D C"),
    ("Show me", "E D C"),
    ("Replay", "E D C E"),
    (entry(1), ""),
    ("Songbook", "F A C′"),
  )

  tab = open_courtyard(1)
  throw_at(tab, near_miss)
  tab.click("Replay")
  wait(800ms)
  tab.click(press)
  if press == "Songbook" { tab.click(tune_button(2)) }
  expect looks_like_a_replay(tab) == (press == "Replay")
  wait(9s)
  expect heard()[4] == :e and heard()[5..].map(note => note.label).join(" ") == then
}

test "choosing and Replay cut Listen and Show me short" {
  tab = open_courtyard(1)
  throw_at(tab, only_d)
  tab.click(each("Listen", "Show me"))
  wait(800ms)
  key = each("b", "r")
  tab.press(key)
  wait(9s)
  expect heard() == if key == "r" { [:d, :e, :d] } else { [:d, :e] }
}

test "a pressed note can't pass for a strike in a replay" {
  tab = open_courtyard(1)
  throw_at(tab, only_e)
  tab.click("Replay")
  tab.click("Note 2, D")
  wait(9s)
  expect heard() == [:e, :e]
}

test "choosing and replaying save nothing, even where the score has been cleared" {
  tab = open_courtyard(1)
  throw_at(tab, win)
  tab.store(:local, "progress", none)
  if each(true, false) { tab.press("b") }
  tab.press("r")
  wait(9s)
  expect heard().size == 6 and tab.stored_keys(:local) == ["notebooks"]
}

test "a chosen entry that another tab pushes out can still be replayed" {
  tab = open_courtyard(1)
  throw_at(tab, only_e)
  tab.press("b")
  tab.store(:local, "notebooks", shelf_of([(1, book_of([win]))]))
  tab.click("Replay")
  wait(9s)
  expect heard() == [:e, :e] and chosen(tab).is_empty() and noted_scores(tab) == "100%"
}
