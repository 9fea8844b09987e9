import random

// In these tests, an aim's power is its score.
fn power_of(aimed: Aim) -> Percent { aimed.power }

fn with_throws(aims: [Aim]) -> Notebook {
  var book = Notebook()
  for aimed in aims { book.add(aimed, power_of) }
  book
}

fn turns(book: Notebook) -> List<Int> { book.aims.map(aimed => aimed.turn) }

expect best_of([]) is none and best_of([0, 0]) == 0 and best_of([0, 33, 33, 20]) == 1

test "the old best goes if the ninth throw equals it, and stays if that's any worse" {
  var book = with_throws([Aim { turn: 1, power: 75 }] + List.filled_by(7, i => Aim { turn: i + 2 }))
  (power, last) = each((75, 2), (74, 1))
  book.add(Aim { turn: 9, power }, power_of)
  expect book.aims.size == 8 and turns(book).first() == 9 and turns(book).last() == last
}

test "with three pins and the best at the back, the oldest of the rest goes" {
  var book = with_throws(List.filled_by(8, i => Aim { turn: i + 1, power: 90 - i }))
  for i in 4..7 { expect book.pin(book.aims[i]) }
  book.add(Aim { turn: 9 }, power_of)
  expect turns(book) == [9, 8, 7, 6, 4, 3, 2, 1]
}

// The model stamps each line with the time of its throw, and keeps them in no order.
data Line { aimed: Aim, time: Int, is_pinned: Bool }

fn model_throw(edit lines: List<Line>, aimed: Aim, time: Int) {
  was_pinned = lines.any(line => line.aimed == aimed and line.is_pinned)
  lines.retain(line => line.aimed != aimed)
  lines.push(Line { aimed, time, is_pinned: was_pinned })
  if lines.size < 9 { return }
  best_time = lines.max_by(line => (line.aimed.power, line.time))?.time
  spare = lines.filter(line => line.time != best_time and not line.is_pinned)
  oldest_time = spare.map(line => line.time).min()
  lines.retain(line => line.time != oldest_time)
}

test "a notebook agrees with a plain model, through many ties, repeats and pins" (seed: Int) {
  var rng = random.new(seed), book = Notebook(), lines = List<Line>()
  for time in 0..120 {
    aimed = Aim { turn: rng.below(5), power: 1 + rng.below(3) }
    at = lines.find_where(line => line.aimed == aimed)
    match rng.below(4) {
      0 => {
        is_refused =
          at is some(i) and not lines[i].is_pinned and lines.count(line => line.is_pinned) == 3
        expect book.pin(aimed) == not is_refused
        if at is some(i) and not is_refused { lines[i].is_pinned = true }
      }
      1 => {
        book.unpin(aimed)
        if at is some(i) { lines[i].is_pinned = false }
      }
      else => {
        book.add(aimed, power_of)
        model_throw(edit lines, aimed, time)
      }
    }

    expect book.aims.map(kept => (kept, book.pins.has(kept)))
      == lines.sorted_by(line => -line.time).map(line => (line.aimed, line.is_pinned))
    expect best_of(book.aims.map(power_of)).map(i => book.aims[i])
      == lines.max_by(line => (line.aimed.power, line.time))?.aimed
  }
}
