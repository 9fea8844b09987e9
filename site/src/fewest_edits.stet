// What it means for a line-up to be true and to have the fewest edits. Nothing here runs: it's
// what the claims in scoring.stet are checked against.
import ./notes { Note }
import ./scoring { Column, count_edits }

spec fn wanted_in(column: Column) -> [Note] {
  match column {
    :right(note) | :wrong(note, _) | :missing(note) => [note]
    :extra(_) => []
  }
}

spec fn struck_in(column: Column) -> [Note] {
  match column {
    :right(note) | :wrong(_, note) | :extra(note) => [note]
    :missing(_) => []
  }
}

// The top of the columns reads as the phrase, and the bottom as the notes that were struck.
pub spec fn is_line_up(columns: [Column], phrase: [Note], struck: [Note]) -> Bool {
  columns.flat_map(wanted_in) == phrase and columns.flat_map(struck_in) == struck
}

// Levenshtein's distance, as a textbook gives it.
pub spec fn distance(a: [Note], b: [Note]) -> Int {
  claim max(a.size - b.size, b.size - a.size) <= result <= max(a.size, b.size)

  if a.is_empty() or b.is_empty() { return a.size + b.size }
  (a_before, b_before) = (a[..a.size - 1], b[..b.size - 1])
  replaced = distance(a_before, b_before) + (if a[a.size - 1] == b[b.size - 1] { 0 } else { 1 })
  min(replaced, min(distance(a_before, b), distance(a, b_before)) + 1)
}

pub proof fn no_line_up_is_closer(columns: [Column]) {
  claim count_edits(columns) >= distance(columns.flat_map(wanted_in), columns.flat_map(struck_in))

  if columns.size > 0 { no_line_up_is_closer(columns[..columns.size - 1]) }
}

pub spec fn count_right(columns: [Column]) -> Int { columns.count(column => column is :right(_)) }

// The most right notes that a line-up can have if it has the fewest edits. Its last column is one
// of three kinds, and a kind that would cost an edit more doesn't count.
pub spec fn most_right(a: [Note], b: [Note]) -> Int {
  claim result >= 0

  if a.is_empty() or b.is_empty() { return 0 }
  (a_before, b_before) = (a[..a.size - 1], b[..b.size - 1])
  (fewest, right) = (distance(a, b), if a[a.size - 1] == b[b.size - 1] { 1 } else { 0 })
  can_pair = distance(a_before, b_before) + 1 - right == fewest
  paired = if can_pair { most_right(a_before, b_before) + right } else { 0 }
  skipped = if distance(a_before, b) + 1 == fewest { most_right(a_before, b) } else { 0 }
  strayed = if distance(a, b_before) + 1 == fewest { most_right(a, b_before) } else { 0 }
  max(paired, max(skipped, strayed))
}

pub proof fn none_as_close_has_more_right(columns: [Column]) {
  spec phrase = columns.flat_map(wanted_in)
  spec struck = columns.flat_map(struck_in)
  claim if count_edits(columns) == distance(phrase, struck) {
    count_right(columns) <= most_right(phrase, struck)
  }

  if columns.size > 0 {
    no_line_up_is_closer(columns[..columns.size - 1])
    none_as_close_has_more_right(columns[..columns.size - 1])
  }
}

pub proof fn zero_only_if_equal(a: [Note], b: [Note]) {
  claim (distance(a, b) == 0) == (a == b)

  if a.size > 0 and b.size > 0 { zero_only_if_equal(a[..a.size - 1], b[..b.size - 1]) }
}

pub proof fn one_insertion(a: [Note], b: [Note], at: Int) {
  require 0 <= at < b.size and b[..at] + b[at + 1..] == a
  claim distance(a, b) == 1

  if at == a.size {
    zero_only_if_equal(a, b[..at])
  } else {
    one_insertion(a[..a.size - 1], b[..b.size - 1], at)
  }
}

pub proof fn insertion_adds_at_most_one(a: [Note], rest: [Note], b: [Note], at: Int) {
  require 0 <= at < b.size and b[..at] + b[at + 1..] == rest
  claim distance(a, b) <= distance(a, rest) + 1

  if a.size > 0 and at < rest.size {
    (a_before, rest_before, b_before) = (a[..a.size - 1], rest[..rest.size - 1], b[..b.size - 1])
    insertion_adds_at_most_one(a_before, rest_before, b_before, at)
    insertion_adds_at_most_one(a_before, rest, b, at)
    insertion_adds_at_most_one(a, rest_before, b_before, at)
  }
}

pub proof fn columns_hold_the_notes(columns: [Column]) {
  spec right = columns.count(column => column is :right(_))
  claim right <= columns.flat_map(wanted_in).size <= columns.size
  claim columns.flat_map(struck_in).size <= right + count_edits(columns)

  if columns.size > 0 { columns_hold_the_notes(columns[..columns.size - 1]) }
}
