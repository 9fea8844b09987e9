import test_tabs { BrowserTab, css, open_tab, wait }
import ./aim { Aim }
import ./in_view { Viewport }
import ./known_aims { near_miss, straight, win }
import ./player { Earpiece, NoLayout, throw_at }
import ./speaker { Speaker }
import ./stray_presses { Positions }

with test_tabs, Speaker = Earpiece {}, Positions = NoLayout {}, Viewport = NoLayout {}

// The tune, the notes that were struck, their marks, and the summary.
fn rows(tab: BrowserTab) -> List<Text> {
  [
    tab.texts(css(".wanted")).join(" "),
    tab.texts(css(".struck")).join(" "),
    tab.texts(css(".line-up small")).join(" "),
    tab.texts(css(".verdict h2, .tally, .percent")).join(" / "),
  ]
}

test "the recorded throw is note perfect, and lights every window" {
  tab = open_tab("/")
  throw_at(tab, win)
  expect rows(tab) == ["E D C", "E D C", "right right right", "Note perfect! / 3 right / 100%"]
  expect tab.count(css(".window.lit")) == 15
}

test "a stray note is marked extra, and the rest stay right" {
  tab = open_tab("/")
  throw_at(tab, near_miss)
  expect rows(tab)
    == ["E D C –", "E D C E", "right right right extra", "One note off / 3 right, 1 extra / 75%"]
  expect tab.count(css(".window.lit")) == 11
}

test "missing notes and wrong ones are marked" {
  tab = open_tab("/")
  throw_at(tab, Aim { turn: 127, power: 64 })
  expect rows(tab)
    == ["E D C", "– D –", "missing right missing", "Some of the tune / 1 right, 2 missing / 33%"]
  throw_at(tab, Aim { turn: 43, power: 64 })
  expect rows(tab)
    == ["E D C", "E D E", "right right wrong", "One note off / 2 right, 1 wrong / 66%"]
  expect tab.is_visible("Throw 2")
}

test "a throw that strikes nothing scores nothing" {
  tab = open_tab("/")
  throw_at(tab, Aim { turn: 0, power: 64 })
  expect rows(tab)
    == ["E D C", "– – –", "missing missing missing", "Nothing but hedge / 3 missing / 0%"]
  expect tab.count(css(".window.lit")) == 0
}

test "the last result is put away while the next ball is in the air" {
  tab = open_tab("/")
  throw_at(tab, win)
  tab.click("Throw")
  wait(1s)
  expect rows(tab) == ["", "", "", ""] and tab.is_visible("The neighbors are listening…")
}

test "a throw with none of the tune in it isn't told that it had some" {
  tab = open_tab("/")
  throw_at(tab, Aim { turn: -45, power: 64 })
  expect rows(tab)
    == ["E D C", "C′ – –", "wrong missing missing", "A tune of your own / 1 wrong, 2 missing / 0%"]
}

test "a stray note doesn't spoil a lone right one" {
  tab = open_tab("/?yard=2")
  throw_at(tab, straight)
  expect rows(tab) == [
    "F A C′ –",
    "– – C′ C",
    "missing missing right extra",
    "Some of the tune / 1 right, 2 missing, 1 extra / 25%",
  ]
}

test "a second stray note takes that poor throw to nothing, since three wrong is fewer edits" {
  tab = open_tab("/?yard=2")
  throw_at(tab, straight)
  expect rows(tab)[1] == "– – C′ C" and tab.texts(css(".percent")) == ["25%"]
  throw_at(tab, Aim { turn: -35, power: 5 })
  expect rows(tab)
    == ["F A C′", "C′ C D′", "wrong wrong wrong", "A tune of your own / 3 wrong / 0%"]
}

test "the score is the share of the line-up that's right, rounded down" {
  (number, turn, tallied, percent) = each(
    (4, 50, "1 right, 3 missing, 1 extra", "20%"),
    (12, 0, "2 right, 1 wrong, 4 missing", "28%"),
    (1, 0, "3 missing", "0%"),
  )

  tab = open_tab("/?yard={number}")
  throw_at(tab, Aim { turn, power: 50 })
  expect tab.texts(css(".tally, .percent")) == [tallied, percent]
}
