// Help, and the star that it gives up.
import random
import test_tabs { css, open_tab, wait }
import ./in_view { Viewport }
import ./known_aims { near_miss, win, win_in_2 }
import ./player {
  Earpiece, NoLayout, aim_at, best_by_title, bests, entry, heard, launch, noted_scores, offers_star,
  open_courtyard, pick_tune, throw_at,
}
import ./speaker { Speaker }
import ./stray_presses { Positions }

with test_tabs, Speaker = Earpiece {}, Positions = NoLayout {}, Viewport = NoLayout {}

test "help gives no score, and costs just that courtyard's star, even after a reload" {
  tab = open_tab("/")
  expect offers_star(tab)
  tab.click(each("Show me", "Hint"))
  expect not offers_star(tab) and best_by_title(tab).is_empty() and bests(tab).is_empty()
  tab.reload()
  expect tab.count(css(".chalk")) == 0 and not offers_star(tab) and best_by_title(tab).is_empty()
  throw_at(tab, win)
  expect best_by_title(tab) == ["100%"] and bests(tab) == ["100%"]
  tab.click("Next courtyard")
  expect offers_star(tab)
  throw_at(tab, win_in_2)
  expect not offers_star(tab)
    and best_by_title(tab) == ["★ 100%"]
    and bests(tab) == ["100%", "★ 100%"]
}

test "a hint after the ball has left doesn't cost the star, and nor does any help that follows" {
  tab = open_tab("/")
  launch(tab, win)
  wait(300ms)
  tab.click("Hint")

  // There's no second ball to throw.
  tab.press("t")
  wait(9s)
  expect best_by_title(tab) == ["★ 100%"]
  tab.click("Show me")
  tab.reload()
  throw_at(tab, win)
  expect best_by_title(tab) == ["★ 100%"]
}

test "help in another tab costs the star, unless the ball had already left" {
  (first, second) = (open_tab("/"), open_tab("/"))
  has_left = each(false, true)
  if has_left {
    launch(second, win)
    wait(300ms)
  }

  first.click("Hint")
  if has_left { wait(9s) } else { throw_at(second, win) }
  expect best_by_title(second) == [if has_left { "★ 100%" } else { "100%" }]
  expect best_by_title(first) == best_by_title(second)
}

test "help counts in a tab that was frozen when it was taken" {
  tab = open_tab("/")
  tab.store(:local, "helped", `{"numbers":[1]}`, is_heard: false)
  throw_at(tab, win)
  expect best_by_title(tab) == ["100%"]
}

test "help counts even if it can't be saved" {
  tab = open_tab("/")
  tab.set_storage_full(true)
  tab.press("h")
  throw_at(tab, win)
  expect best_by_title(tab) == ["100%"]
}

test "Listen and a note aren't help, and nor is a Show me that shows nothing" {
  tab = open_tab("/")
  tab.click("Note 1, E")
  tab.click("Listen")
  tab.click("Throw")
  tab.press_in("Show me", "enter")
  wait(9s)
  expect tab.count(css(".chalk")) == 0
  throw_at(tab, win)
  expect best_by_title(tab) == ["★ 100%"]
}

test "there's no star after help" {
  tab = open_tab("/")
  tab.click(each("Hint", "Show me"))
  wait(4s)
  expect bests(tab).is_empty()
  throw_at(tab, win)
  expect bests(tab) == ["100%"]
}

test "the chalk is wiped on leaving, but a later visit still can't earn the star" {
  tab = open_tab("/")
  tab.set_frame_rate(10)
  tab.click("Hint")
  throw_at(tab, win)
  tab.click("Next courtyard")
  tab.back()
  expect bests(tab) == ["100%"] and tab.count(css(".chalk")) == 0
  tab.click("Listen")
  throw_at(tab, win)
  expect bests(tab) == ["100%"] and tab.is_visible("Note perfect!")
}

test "a win that followed help earns no star when it's chosen and replayed" {
  tab = open_courtyard(1)
  tab.click("Show me")
  wait(9s)
  expect noted_scores(tab) == ""
  throw_at(tab, win)
  tab.reload()
  tab.click(entry(1))
  tab.click("Replay")
  wait(9s)
  expect heard()[6..] == [:e, :d, :c] and Speaker.wake.calls.size == 3
  expect noted_scores(tab) == "100%" and best_by_title(tab) == ["100%"]
}

type Move =
  | hint
  | show_me
  | listen
  | throw_win
  | throw_near_miss
  | land
  | skip
  | reload
  | leave_and_return

// What a throw that's in the air will be worth if it lands.
data Stake { percent: Int, has_star: Bool }

test "whatever two tabs do, the score, the star and the warning follow the rules" {
  set_time_limit(120s)
  var rng = random.new(each(1..=16))
  moves = List.filled_by(8, _ => Move.all[rng.below(Move.all.size)]) + [Move.skip, Move.land]
  tabs = [open_tab("/?yard=1"), open_tab("/?yard=1")]
  var in_the_air: List<Stake?> = [none, none]
  var landed = List<Stake>(), has_had_help = false
  for move in moves {
    i = rng.below(2)
    tab = tabs[i]
    tab.set_frame_rate(10)
    match move {
      :hint => {
        tab.press("h")
        has_had_help = true
      }
      :show_me => {
        tab.press_in("Show me", "enter")
        if in_the_air[i] is none { has_had_help = true }
      }
      :listen => tab.press("l")
      :throw_win | :throw_near_miss => {
        (aimed, percent) = if move == :throw_win { (win, 100) } else { (near_miss, 75) }
        aim_at(tab, aimed)
        tab.press("t")
        if in_the_air[i] is none {
          in_the_air[i] = Stake { percent, has_star: percent == 100 and not has_had_help }
        }
      }
      :land => {
        wait(9s)
        for edit stake in in_the_air {
          if stake.take() is some(won) { landed.push(won) }
        }
      }
      :skip => {
        tab.press("s")
        if in_the_air[i].take() is some(won) { landed.push(won) }
      }
      :reload => {
        tab.reload()
        in_the_air[i] = none
      }
      :leave_and_return => {
        pick_tune(tab, 2)
        tab.back()
        in_the_air[i] = none
      }
    }

    has_star = landed.any(stake => stake.has_star)
    best = landed.map(stake => stake.percent).max()
    shown = best.map(percent => if has_star { "★ {percent}%" } else { "{percent}%" })
    for either in tabs {
      expect best_by_title(either).first() == shown
      expect offers_star(either) == not (has_had_help or has_star)
    }
  }
}
