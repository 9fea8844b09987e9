import test_tabs { BrowserTab, css, wait }
import ./aim { Aim }
import ./in_view { Viewport }
import ./known_aims { near_miss, only_d, only_e, straight, win }
import ./player {
  Earpiece, NoLayout, aim_at, best_noted, launch, noted_aims, noted_scores, open_courtyard,
  pick_tune, pinned, shown_aim, throw_at,
}
import ./speaker { Speaker }
import ./stray_presses { Positions }

with test_tabs, Speaker = Earpiece {}, Positions = NoLayout {}, Viewport = NoLayout {}

fn says_its_purpose(tab: BrowserTab) -> Bool {
  tab.has_text(css(".notebook"), "go back to a near miss")
}

test "each aim is noted once, newest first, and is still there after a reload" {
  tab = open_courtyard(1)
  expect says_its_purpose(tab)
  throw_at(tab, near_miss)
  throw_at(tab, straight)
  throw_at(tab, only_e)
  expect noted_aims(tab) == ["20.0° right at 50", "straight at 50", "25.0° right at 64"]
  expect tab.texts(css(".played")) == ["E", "No notes", "E D C E"] and not says_its_purpose(tab)
  expect noted_scores(tab) == "33% 0% 75%" and best_noted(tab) == ["25.0° right at 64"]
  throw_at(tab, near_miss)
  expect noted_scores(tab) == "75% 33% 0%"
  tab.reload()
  expect noted_scores(tab) == "75% 33% 0%" and best_noted(tab) == ["25.0° right at 64"]
  expect shown_aim(tab) == ["straight", "50"] and tab.count(css(".percent, .trail")) == 0
  pick_tune(tab, 2)
  expect noted_aims(tab).is_empty() and says_its_purpose(tab)
  tab.back()
  expect noted_scores(tab) == "75% 33% 0%"
}

test "of equal scores, the newest is the best" {
  tab = open_courtyard(1)
  throw_at(tab, only_e)
  throw_at(tab, only_d)
  expect tab.texts(css(".played")) == ["D", "E"] and best_noted(tab) == ["70.0° right at 50"]
  throw_at(tab, only_e)
  throw_at(tab, straight)
  expect noted_scores(tab) == "0% 33% 33%" and best_noted(tab) == ["20.0° right at 50"]
}

test "Listen, Show me and a throw that's left in the air add nothing" {
  tab = open_courtyard(1)
  tab.click(each("Listen", "Show me"))
  wait(9s)
  launch(tab, win)
  wait(1s)
  if each(true, false) {
    tab.reload()
  } else {
    pick_tune(tab, 2)
    wait(9s)
    expect noted_aims(tab).is_empty()
    tab.back()
  }

  wait(9s)
  expect noted_aims(tab).is_empty()
}

test "the aim that's noted is the one that was thrown, wherever the arrow has gone since" {
  tab = open_courtyard(1)
  launch(tab, near_miss)
  aim_at(tab, Aim { turn: 0, power: 10 })
  wait(9s)
  expect noted_aims(tab) == ["25.0° right at 64"]
}

fn points_of(tab: BrowserTab, line: Str) -> Text {
  tab.attribute(css(line), "points") else panic("it has no points")
}

test "the best entry's path stays on the ground until another is best, and only in its courtyard" {
  tab = open_courtyard(1)
  expect tab.count(css(".best-path")) == 0
  throw_at(tab, near_miss)
  first_path = points_of(tab, ".trail")
  throw_at(tab, only_e)
  expect points_of(tab, ".best-path") == first_path and points_of(tab, ".trail") != first_path
  tab.reload()
  expect points_of(tab, ".best-path") == first_path
  launch(tab, win)
  wait(1s)
  expect points_of(tab, ".best-path") == first_path
  wait(8s)
  expect points_of(tab, ".best-path") == points_of(tab, ".trail")
  tab.click("Next courtyard")
  expect tab.count(css(".best-path")) == 0
}

test "two tabs share one notebook, and an aim that's thrown again keeps its pin" {
  (first, second) = (open_courtyard(1), open_courtyard(1))
  throw_at(first, near_miss)
  throw_at(second, straight)
  throw_at(first, only_e)
  for tab in [first, second] { expect noted_scores(tab) == "33% 0% 75%" }
  second.click("Pin straight at power 50")
  expect pinned(first) == ["straight at 50"] and noted_scores(first) == "33% 0% 75%"
  throw_at(first, straight)
  for tab in [first, second] {
    expect noted_scores(tab) == "0% 33% 75%" and pinned(tab) == ["straight at 50"]
  }
}
