// The throws that are remembered in one courtyard. An aim always makes the same throw there, so
// only an entry's aim is kept, and the rest is worked out again from that.
import json { Json }
import ./aim { Aim }
import ./scoring { Percent }

pub const most_entries = 8
pub const most_pins = 3

// The newest aim is first.
pub type Notebook { pub readonly aims: List<Aim>, pub readonly pins: List<Aim> }
  claim @aims.size <= most_entries and @pins.size <= most_pins
  // allow(slow-guard): a saved notebook's sizes have been tested by now
  claim has_no_repeats(@aims) and has_no_repeats(@pins) and every pin in @pins { @aims.has(pin) }

pub Notebook is Json { is_saved = true }

spec fn has_no_repeats(aims: [Aim]) -> Bool {
  every later in 0..aims.size {
    every earlier in 0..later { aims[earlier] != aims[later] }
  }
}

pub fn Notebook.new() -> Notebook { Notebook { aims: [], pins: [] } }

// In a list that has the newest first, this beats every newer score, and no older one beats it.
spec fn is_best(at: Int, percents: [Percent]) -> Bool {
  every i, percent in percents {
    if i < at { percent < percents[at] } else { percent <= percents[at] }
  }
}

pub fn best_of(percents: [Percent]) -> Int? {
  claim (result is none) == percents.is_empty()
  claim if result is some(best) { 0 <= best < percents.size and is_best(best, percents) }

  highest = try percents.max()
  percents.find(highest)
}

// Puts a throw that has landed at the front.
pub fn Notebook.add(edit self, landed: Aim, percent_of: pure fn(Aim) -> Percent) {
  spec all = [landed] + (old @aims).filter(aimed => aimed != landed)
  claim @aims.first() == landed and @pins == old @pins
  claim if all.size <= most_entries {
    @aims == all
  } else {
    any gone in 0..all.size {
      is_oldest_spare(gone, all, all.map(percent_of), @pins)
        and @aims == all[..gone] + all[gone + 1..]
    }
  }

  // Whatever goes, a throw that's as good is left to go back to.
  claim every before in old @aims {
    @aims.has(before) or any kept in @aims { percent_of(kept) >= percent_of(before) }
  }

  var aims = [landed] + @aims.filter(aimed => aimed != landed)
  if aims.size > most_entries {
    _ = aims.remove(oldest_spare(aims, aims.map(percent_of), @pins))
  }

  @aims = aims
}

fn oldest_spare(aims: [Aim], percents: [Percent], pins: [Aim]) -> Int {
  proved require aims.size == percents.size == 9 and has_no_repeats(aims) and pins.size <= 3
  claim 4 <= result < 9 and is_oldest_spare(result, aims, percents, pins)
  claim any other in 0..9 { other != result and percents[other] >= percents[result] }

  best = aims[best_of(percents) else panic("a full notebook has a best")]

  // The best and three pins can't take up all of the five oldest places.
  prove any i in 4..9 { aims[i] != best and not pins.has(aims[i]) }
  aims.find_last_where(aimed => aimed != best and not pins.has(aimed))
    else panic("nothing is spare")
}

// It's neither best nor pinned, and each older one is.
spec fn is_oldest_spare(at: Int, aims: [Aim], percents: [Percent], pins: [Aim]) -> Bool {
  every i in at..aims.size { (is_best(i, percents) or pins.has(aims[i])) == (i != at) }
}

// Returns false if there's no pin to spare. An entry that has just gone needs none.
pub fn Notebook.pin(edit self, aimed: Aim) -> Bool {
  spec is_new = old @aims.has(aimed) and not old @pins.has(aimed)
  claim result == not (is_new and old @pins.size == most_pins)
  claim @pins == if is_new and result { old @pins + [aimed] } else { old @pins }
  claim @aims == old @aims

  if @pins.has(aimed) or not @aims.has(aimed) { return true }
  if @pins.size == most_pins { return false }
  @pins.push(aimed)
  true
}

pub fn Notebook.unpin(edit self, aimed: Aim) {
  claim every other: Aim {
    @pins.has(other) == (other != aimed and old @pins.has(other))
  }

  claim @aims == old @aims

  @pins.retain(pin => pin != aimed)
}
