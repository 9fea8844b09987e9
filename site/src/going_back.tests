// Choosing an entry from the notebook, and replaying a throw.
import test_tabs { BrowserTab, css, wait }
import ./player {
  Earpiece, aim_at, best_by_title, entry, heard, is_ball_home, noted_scores, open_courtyard,
  shown_aim, throw_at, throw_near_miss, throw_win,
}
import ./speaker { Speaker }

with test_tabs, Speaker = Earpiece {}

// The trail, its strikes, the line-up and the score.
fn shown_result(tab: BrowserTab) -> List<Text> {
  tab.texts(css(".spot, .verdict h2, .tally, .percent, .line-up li"))
    + [tab.attribute(css(".trail"), "points") else panic("there's no trail")]
}

fn origin(tab: BrowserTab) -> List<Text> { tab.texts(css(".verdict .eyebrow")) }

fn chosen(tab: BrowserTab) -> List<Text> { tab.texts(css(`.chosen [aria-current="true"] .aimed`)) }

test "choosing an entry sets the aim, and silently shows its result as it landed" {
  tab = open_courtyard(1)
  throw_near_miss(tab)
  landed = shown_result(tab)
  throw_at(tab, 0, 50)
  throw_at(tab, 40, 50)
  expect chosen(tab).is_empty()
  before = heard()
  tab.click("25.0° right at power 64: E D C E, 75%, best")
  expect shown_result(tab) == landed and shown_aim(tab) == ["25.0° right", "64"]
  expect tab.texts(css(".line-up small")) == ["right", "right", "right", "extra"]
  expect origin(tab) == ["From the notebook"] and chosen(tab) == ["25.0° right at 64"]
  wait(9s)
  expect heard() == before and noted_scores(tab) == "33% 0% 75%"
  throw_near_miss(tab)
  expect origin(tab) == ["Throw 4"] and chosen(tab).is_empty()
}

test "B chooses the best, which is the newest of equals" {
  tab = open_courtyard(1)
  for turn in [40, 140, 40, 0] { throw_at(tab, turn, 50) }
  tab.type("Power", "10")
  tab.press("b")
  expect shown_aim(tab) == ["20.0° right", "50"] and chosen(tab) == ["20.0° right at 50"]
}

test "B does nothing in a courtyard whose notebook is empty" {
  throw_near_miss(open_courtyard(1))
  tab = open_courtyard(2)
  tab.press("b")
  expect shown_aim(tab) == ["straight", "50"] and tab.count(css(".percent, .trail")) == 0
}

test "a win that's chosen after a reload puts the welcome away, and leads on" {
  tab = open_courtyard(1)
  throw_win(tab)
  tab.reload()
  expect tab.is_visible("Hear the tune")
  tab.press_in(entry(1), each("enter", "space"))
  expect tab.is_visible("Next courtyard") and not tab.is_visible("Hear the tune")
  expect tab.is_focused(entry(1))
}

test "choosing calls off a drag of the arrow" {
  tab = open_courtyard(1)
  throw_near_miss(tab)
  aim_at(tab, 0, 10)
  tab.point_at(css(".yard"), 30.0, 400.0)
  tab.pointer_down()
  tab.press("b")
  tab.point_at(css(".yard"), 60.0, 400.0)
  tab.pointer_up()
  expect shown_aim(tab) == ["25.0° right", "64"] and origin(tab) == ["From the notebook"]
}
