import test_tabs { BrowserTab, css, open_tab, wait }
import ./aim { Aim }
import ./in_view { Viewport }
import ./known_aims { near_miss, win, win_in_13, win_in_2 }
import ./player {
  Earpiece, NoLayout, best_by_title, bests, chalked_legs, heard, launch, origin, pick_tune,
  shown_aim, throw_at,
}
import ./speaker { Speaker }
import ./stray_presses { Positions }

with test_tabs, Speaker = Earpiece {}, Positions = NoLayout {}, Viewport = NoLayout {}

fn heading(tab: BrowserTab) -> Text { tab.texts(css(".phrase .eyebrow, .phrase h2")).join(": ") }

test "a perfect throw leads on to the next courtyard, which starts afresh and plays its tune" {
  tab = open_tab("/")
  tab.click("Hint")
  throw_at(tab, win)
  tab.click("Next courtyard")
  wait(4s)
  expect heading(tab) == "Courtyard 2: Kumbaya" and tab.address() == "/?yard=2"
  expect heard() == [:e, :d, :c, :f, :a, :high_c]
  expect shown_aim(tab) == ["straight", "50"]
  expect tab.count(css(".trail, .chalk, .percent, .next")) == 0
  tab.back()
  expect heading(tab) == "Courtyard 1: Three Blind Mice"
}

test "the best score is kept, and a later visit starts at the first tune that's left" {
  tab = open_tab("/")
  expect bests(tab).is_empty()
  throw_at(tab, near_miss)
  expect bests(tab) == ["75%"] and not tab.is_visible("Next courtyard")
  throw_at(tab, win)
  throw_at(tab, Aim { turn: 0, power: 64 })
  later = open_tab("/")
  expect heading(later) == "Courtyard 2: Kumbaya" and bests(later) == ["★ 100%"]
}

test "there's no star after help" {
  tab = open_tab("/")
  tab.click(each("Hint", "Show me"))
  wait(4s)
  expect bests(tab).is_empty()
  throw_at(tab, win)
  expect bests(tab) == ["100%"]
}

test "the chalk is wiped on leaving, but a later visit still can't earn the star" {
  tab = open_tab("/")
  tab.set_frame_rate(10)
  tab.click("Hint")
  throw_at(tab, win)
  tab.click("Next courtyard")
  tab.back()
  expect bests(tab) == ["100%"] and tab.count(css(".chalk")) == 0
  tab.click("Listen")
  throw_at(tab, win)
  expect bests(tab) == ["100%"] and tab.is_visible("Note perfect!")
}

test "a throw that's left in the air isn't heard or scored in the next courtyard" {
  tab = open_tab("/")
  launch(tab, win)
  wait(700ms)
  pick_tune(tab, 4)
  wait(9s)
  expect heading(tab) == "Courtyard 4: When the Saints"
  expect heard() == [:e, :c, :e, :f, :g] and bests(tab).is_empty()
}

test "a made-up tune can be sent to a friend, and its recorded throw plays it there" {
  tab = open_tab("/")
  tab.click("Songbook")
  tab.click("Make me up a tune")
  number = tab.address().strip_prefix("/?yard=")?.to_int() else panic("the address has no number")
  expect number > 12

  level = levels.build(number)
  friend = open_tab(tab.address(), browser: "phone")
  expect heading(friend) == heading(tab)
  throw_at(friend, level.puzzle.solution)
  expect friend.texts(css(".struck")) == tab.texts(css(".note"))
}

test "an address and an aim that were shared long ago still win, in the page's own JavaScript" {
  tab = open_tab("/?yard=13")
  expect heading(tab) == "Courtyard 13: The Tomcat’s Fancy"
  throw_at(tab, win_in_13)
  expect heard() == [:high_d, :a, :high_c, :g] and tab.is_visible("Note perfect!")
}

test "an address that names no courtyard opens the first" {
  tab = open_tab(each("/?yard=0", "/?yard=10000", "/?yard=mice"))
  expect heading(tab) == "Courtyard 1: Three Blind Mice" and tab.address() == "/?yard=1"
}

test "two tabs that throw at once each save the score of their own courtyard" {
  (first, second) = (open_tab("/?yard=1"), open_tab("/?yard=2"))
  launch(first, near_miss)
  throw_at(second, win_in_2)
  expect bests(first) == ["75%", "★ 100%"] and bests(second) == bests(first)
}

test "the last courtyard leads on to the first" {
  tab = open_tab("/?yard=9999")
  throw_at(tab, Aim { turn: 103, power: 90 })
  expect heard() == [:d, :c, :d, :c, :d, :c] and best_by_title(tab) == ["★ 100%"]
  tab.click("Next courtyard")
  expect heading(tab) == "Courtyard 1: Three Blind Mice" and tab.address() == "/?yard=1"
  expect shown_aim(tab) == ["straight", "50"]
}

test "picking the courtyard that you're in plays its tune, and keeps the aim, result and chalk" {
  tab = open_tab("/?yard=1")
  tab.click("Hint")
  throw_at(tab, near_miss)
  pick_tune(tab, 1)
  wait(4s)
  expect heard()[4..] == [:e, :d, :c] and shown_aim(tab) == ["25.0° right", "64"]
  expect origin(tab) == ["Throw 1"] and tab.texts(css(".percent")) == ["75%"]
  expect chalked_legs(tab) == 1
}
