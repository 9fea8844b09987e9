// What the browser keeps between visits, and shares between tabs.
import storage
import ./aim { Aim }
import ./levels { Level, Number }
import ./notebook { Notebook }
import ./progress { Best, Helped, Progress }
import ./round
import ./shelf { Shelf }

// Each has its own slot, so that a hint in one tab can't overwrite a score that lands in another,
// and damage to one costs nothing from the others.
live scores = storage.slot("progress", Progress {})
live helped = storage.slot("helped", Helped {})
live notebooks = storage.slot("notebooks", Shelf {})

pub fn best(number: Number) -> Best? { @scores.value.best(number) }

pub fn first_unsolved() -> Number { @scores.value.first_unsolved() }

pub fn record_score(earned: Best) { @scores.change(it => it.record(earned)) }

pub fn has_had_help(number: Number) -> Bool { @helped.value.numbers.has(number) }

pub fn remember_help(number: Number) { @helped.change(it => it.add(number)) }

// A tab that has been frozen may not have heard of help in another.
pub fn catch_up_on_help() { @helped.read_again() }

pub fn notebook_of(number: Number) -> Notebook { @notebooks.value.notebook(number) }

pub fn note_down(level: Level, landed: Aim) {
  @notebooks.change(it => it.change(level.number, book => {
    book.add(landed, aimed => round.recall(level, aimed).score.percent)
  }))
}

// Returns false if there's no pin to spare.
pub fn pin(number: Number, aimed: Aim) -> Bool {
  @notebooks.change(it => it.change(number, book => book.pin(aimed)))
}

pub fn unpin(number: Number, aimed: Aim) {
  @notebooks.change(it => it.change(number, book => book.unpin(aimed)))
}
