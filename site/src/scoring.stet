// Lines the notes that were struck up against the phrase, and scores them.
import ./fewest_edits { count_right, distance, is_line_up, most_right }
import ./notes { Note }

// One place in a line-up. The last three are a replacement, a deletion and an insertion.
pub type Column = right(Note) | wrong(wanted: Note, struck: Note) | missing(Note) | extra(Note)

pub type Percent = Int where 0 <= it <= 100

pub data Score { columns: List<Column>, edits: Int, percent: Percent }

// The score is the share of the line-up's places that are right.
pub fn score(phrase: [Note], struck: [Note]) -> Score {
  require phrase.size > 0
  spec longest = max(phrase.size, struck.size)
  claim is_line_up(result.columns, phrase, struck)
  claim result.columns == line_up(phrase, struck)
  claim result.edits == count_edits(result.columns) == distance(phrase, struck)
  claim result.percent == 100 * count_right(result.columns) / result.columns.size
  claim (result.percent == 100) == (struck == phrase) by {
    fewest_edits.zero_only_if_equal(phrase, struck)
  }

  // Older saves hold scores that were worked out this way, and the same throw never gets less.
  claim result.percent >= 100 * (longest - result.edits) / longest by {
    fewest_edits.columns_hold_the_notes(result.columns)
  }

  // A right note earns something, unless its share rounds down to nothing.
  claim if result.columns.size <= 100 {
    (result.percent > 0) == result.columns.any(column => column is :right(_))
  }

  columns = line_up(phrase, struck)
  edits = count_edits(columns)
  Score { columns, edits, percent: 100 * (columns.size - edits) / columns.size }
}

// Wherever a stray note falls, it's the only edit, and every note of the phrase is still right.
pub proof fn one_stray_note_spoils_nothing(phrase: [Note], struck: [Note], at: Int) {
  require phrase.size >= 3 and 0 <= at < struck.size
  require struck[..at] + struck[at + 1..] == phrase
  claim if score(phrase, struck) returns scored {
    scored.edits == 1
      and scored.columns.count(column => column is :right(_)) == phrase.size
      and scored.percent >= 75
  }

  fewest_edits.one_insertion(phrase, struck, at)
  if score(phrase, struck) returns scored { fewest_edits.columns_hold_the_notes(scored.columns) }
}

// However poor the rest of a throw is, a stray note adds at most one edit to it.
pub proof fn one_stray_note_costs_one_edit(phrase: [Note], rest: [Note], struck: [Note], at: Int) {
  require phrase.size >= 3 and 0 <= at < struck.size
  require struck[..at] + struck[at + 1..] == rest
  claim if score(phrase, struck) returns strayed and score(phrase, rest) returns clean {
    strayed.edits <= clean.edits + 1
  }

  fewest_edits.insertion_adds_at_most_one(phrase, rest, struck, at)
}

pub fn count_edits(columns: [Column]) -> Int { columns.count(column => column is not :right(_)) }

// Of the line-ups that have the fewest edits, this picks one that has the most right notes.
pub fn line_up(phrase: [Note], struck: [Note]) -> List<Column> {
  claim is_line_up(result, phrase, struck)
  claim count_edits(result) == distance(phrase, struck)
  claim every other: List<Column> {
    if is_line_up(other, phrase, struck) { count_edits(result) <= count_edits(other) }
  } by {
    fewest_edits.no_line_up_is_closer(other)
  }

  claim every other: List<Column> {
    if is_line_up(other, phrase, struck) and count_edits(other) == count_edits(result) {
      count_right(other) <= count_right(result)
    }
  } by {
    fewest_edits.none_as_close_has_more_right(other)
  }

  var row = first_row(struck)
  for i in 0..phrase.size {
    // row[j] is the best line-up of the phrase so far with the first j notes that were struck.
    invariant is_best_row(row, phrase[..i], struck)

    row = next_row(row, phrase[..i + 1], struck)
  }

  row[struck.size]
}

spec fn is_best(columns: [Column], phrase: [Note], struck: [Note]) -> Bool {
  is_line_up(columns, phrase, struck)
    and count_edits(columns) == distance(phrase, struck)
    and count_right(columns) == most_right(phrase, struck)
    and columns.size == count_right(columns) + count_edits(columns)
}

spec fn is_best_row(row: [List<Column>], phrase: [Note], struck: [Note]) -> Bool {
  row.size == struck.size + 1 and every j in 0..row.size { is_best(row[j], phrase, struck[..j]) }
}

fn first_row(struck: [Note]) -> List<List<Column>> {
  claim is_best_row(result, [], struck)

  var row: List<List<Column>> = [[]]
  for j, note in struck {
    invariant is_best_row(row, [], struck[..j])

    row.push(row[j] + [Column.extra(note)])
  }

  row
}

// `above` is the row for the phrase without its last note.
fn next_row(above: [List<Column>], phrase: [Note], struck: [Note]) -> List<List<Column>> {
  proved require phrase.size > 0 and is_best_row(above, phrase[..phrase.size - 1], struck)
  claim is_best_row(result, phrase, struck)

  wanted = phrase[phrase.size - 1]
  var row: List<List<Column>> = [above[0] + [Column.missing(wanted)]]
  for j, note in struck {
    invariant is_best_row(row, phrase, struck[..j])

    paired = above[j] + [pair(wanted, note)]
    skipped = above[j + 1] + [Column.missing(wanted)]
    strayed = row[j] + [Column.extra(note)]
    prove is_line_up(paired, phrase, struck[..j + 1])
    prove is_line_up(skipped, phrase, struck[..j + 1])
    prove is_line_up(strayed, phrase, struck[..j + 1])
    row.push(better(better(strayed, skipped), paired))
  }

  row
}

fn pair(wanted: Note, struck: Note) -> Column {
  if wanted == struck { :right(wanted) } else { :wrong(wanted, struck) }
}

// Where the edits are equal, the longer line-up has more right notes. A full tie goes to the first.
fn better(take first: List<Column>, take second: List<Column>) -> List<Column> {
  saved = count_edits(first) - count_edits(second)
  if saved > 0 or (saved == 0 and second.size > first.size) { second } else { first }
}
