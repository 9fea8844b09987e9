// What the browser keeps: older saves, damaged ones, and tabs that save together.
import test_tabs { BrowserTab, css, open_blank_tab, open_tab }
import ./in_view { Viewport }
import ./known_aims { half_right_in_13, near_miss, straight, win, win_in_2 }
import ./player {
  Earpiece, NoLayout, best_by_title, best_noted, bests, launch, noted_aims, noted_scores,
  offers_star, pinned, refuses_pin, throw_at,
}
import ./saved_text { book_of, shelf_of }
import ./speaker { Speaker }
import ./stray_presses { Positions }

with test_tabs, Speaker = Earpiece {}, Positions = NoLayout {}, Viewport = NoLayout {}

const starred = `{"bests":[{"number":1,"percent":100,"has_star":true}]}`

// The aims that are so many half degrees to the right, counting from 1.
fn some_aims(count: Int) -> List<Aim> { List.filled_by(count, i => Aim { turn: i + 1, power: 50 }) }

fn first_two(first: Text, second: Text) -> Text { shelf_of([(1, first), (2, second)]) }

test "a made-up tune's notebook is saved too" {
  tab = open_tab("/?yard=13")
  throw_at(tab, half_right_in_13)
  tab.reload()
  expect noted_aims(tab) == ["10.0° left at 82"] and noted_scores(tab) == "50%"
}

test "a save from before notebooks keeps its star, and starts with an empty one" {
  tab = open_blank_tab()
  tab.store(:local, "progress", starred)
  tab.visit("/?yard=1")
  expect noted_aims(tab).is_empty()
  throw_at(tab, near_miss)
  expect best_noted(tab) == ["25.0° right at 64"] and best_by_title(tab) == ["★ 100%"]
}

test "a notebook that can't be read is empty, and costs no other its entries" {
  damaged = each(
    "null",
    `"torn out"`,
    `{"aims":[{"turn":171,"power":50}],"pins":[]}`,
    book_of(some_aims(9)),
    book_of([near_miss, near_miss]),
    book_of(some_aims(4), pins: some_aims(4)),
    book_of(some_aims(1), pins: [near_miss]),
  )

  tab = open_blank_tab()
  tab.set_frame_rate(10)
  tab.store(:local, "notebooks", first_two(damaged, book_of([near_miss])))
  tab.visit("/?yard=1")
  expect noted_aims(tab).is_empty()
  throw_at(tab, straight)
  tab.reload()
  expect noted_aims(tab) == ["straight at 50"]
  tab.visit("/?yard=2")
  expect noted_aims(tab) == ["25.0° right at 64"]
}

test "notebooks that can't be read cost no score, star or record of help" {
  tab = open_blank_tab()
  tab.store(:local, "progress", starred)
  tab.store(:local, "helped", `{"numbers":[2]}`)
  tab.store(:local, "notebooks", each(`{"notebooks":{"1":{"ai`, "[]"))
  tab.visit("/?yard=2")
  expect noted_aims(tab).is_empty()
  throw_at(tab, win_in_2)
  tab.reload()
  expect noted_scores(tab) == "100%" and bests(tab) == ["★ 100%", "100%"]
}

// Takes a hint and lands the near miss, and then cuts one saved text short and reloads.
fn open_after_damage_to(key: Str) -> BrowserTab {
  tab = open_tab("/?yard=1")
  tab.click("Hint")
  throw_at(tab, near_miss)
  saved = tab.stored(:local, key) else panic("nothing was saved there")
  tab.store(:local, key, saved.first_bytes(saved.size - 3))
  tab.reload()
  tab
}

test "scores that can't be read go without a message, and cost no notebook or record of help" {
  tab = open_after_damage_to("progress")
  expect best_by_title(tab).is_empty() and tab.count(css(".toast, #notices p")) == 0
  expect noted_aims(tab) == ["25.0° right at 64"] and noted_scores(tab) == "75%"
  throw_at(tab, win)
  expect best_by_title(tab) == ["100%"]
}

test "a record of help that can't be read counts as no help, and costs no score or notebook" {
  tab = open_after_damage_to("helped")
  expect best_by_title(tab) == ["75%"] and noted_aims(tab) == ["25.0° right at 64"]
  expect offers_star(tab)
  throw_at(tab, win)
  expect best_by_title(tab) == ["★ 100%"]
}

test "a notebook that can't be saved still lasts while the page is open" {
  tab = open_tab("/")
  tab.set_storage_full(true)
  throw_at(tab, near_miss)
  throw_at(tab, straight)
  expect noted_scores(tab) == "0% 75%"
}

test "two tabs whose balls are in the air together both have them noted" {
  (first, second) = (open_tab("/"), open_tab("/"))
  launch(first, near_miss)
  throw_at(second, win)
  expect noted_aims(first).sorted() == ["25.0° right at 64", "28.5° right at 64"]
  expect noted_aims(second) == noted_aims(first)
}

test "a tab that was frozen doesn't overwrite what another has noted" {
  tab = open_tab("/")
  tab.store(:local, "notebooks", first_two(book_of([near_miss]), book_of([])), is_heard: false)
  throw_at(tab, straight)
  expect noted_scores(tab) == "0% 75%"
}

test "a tab that was frozen can't add a fourth pin to three from another" {
  tab = open_blank_tab()
  tab.store(:local, "notebooks", first_two(book_of(some_aims(4)), book_of([])))
  tab.visit("/?yard=1")
  tab.store(
    :local,
    "notebooks",
    first_two(book_of(some_aims(4), pins: some_aims(3)), book_of([])),
    is_heard: false,
  )
  tab.click("Pin 2.0° right at power 50")
  expect pinned(tab) == ["0.5° right at 50", "1.0° right at 50", "1.5° right at 50"]
  expect refuses_pin(tab)
}

test "a save from before help was remembered keeps its scores and stars, and has had no help" {
  first = `{"number":1,"percent":100,"has_star":false}`
  second = `{"number":2,"percent":100,"has_star":true}`
  tab = open_blank_tab()
  tab.store(:local, "progress", "\{\"bests\":[{first},{second}]\}")
  tab.visit("/?yard=1")
  expect best_by_title(tab) == ["100%"] and bests(tab) == ["100%", "★ 100%"]
  throw_at(tab, win)
  expect bests(tab) == ["★ 100%", "★ 100%"]
}

test "two tabs that throw at once each save the score of their own courtyard" {
  (first, second) = (open_tab("/?yard=1"), open_tab("/?yard=2"))
  launch(first, near_miss)
  throw_at(second, win_in_2)
  expect bests(first) == ["75%", "★ 100%"] and bests(second) == bests(first)
}
