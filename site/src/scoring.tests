test "the phrase itself scores 100" {
  expect score([:e, :d, :c], [:e, :d, :c])
    == Score { columns: [:right(:e), :right(:d), :right(:c)], edits: 0, percent: 100 }
}

test "a stray first note doesn't push the others out of line" {
  expect score([:e, :d, :c], [:g, :e, :d, :c])
    == Score { columns: [:extra(:g), :right(:e), :right(:d), :right(:c)], edits: 1, percent: 75 }
}

test "a note that's skipped is missing" {
  expect score([:e, :d, :c], [:e, :c])
    == Score { columns: [:right(:e), :missing(:d), :right(:c)], edits: 1, percent: 66 }
}

test "a wrong note is one edit, and not a missing note and an extra one" {
  expect score([:e, :d, :c], [:e, :a, :c])
    == Score { columns: [:right(:e), :wrong(:d, :a), :right(:c)], edits: 1, percent: 66 }
}

test "silence misses every note" {
  expect score([:e, :d, :c], [])
    == Score { columns: [:missing(:e), :missing(:d), :missing(:c)], edits: 3, percent: 0 }
}

test "the same letter an octave up is a wrong note" {
  expect line_up([:c], [:high_c]) == [:wrong(:c, :high_c)]
}

test "of two line-ups with as few edits, the one with more right notes is shown" {
  expect line_up([:c, :d], [:d, :c]) == [:missing(:c), :right(:d), :extra(:c)]
}

test "a throw that stops early is lined up with the start of the phrase" {
  expect line_up([:c, :c, :g, :g], [:c]) == [:right(:c), :missing(:c), :missing(:g), :missing(:g)]
  expect line_up([:e, :d, :c], [:a]) == [:wrong(:e, :a), :missing(:d), :missing(:c)]
}

test "a right note earns its share of the line-up, among missing and extra ones" {
  expect score([:e, :d, :c], [:c, :b]) == Score {
    columns: [:missing(:e), :missing(:d), :right(:c), :extra(:b)],
    edits: 3,
    percent: 25,
  }
}
