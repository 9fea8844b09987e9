// The aims that several tests use, named for what they do. test/known_aims.mjs has the scripts'.
import ./aim { Aim }

// In courtyard 1, whose tune is E D C, these play the tune.
pub const win = Aim { turn: 57, power: 64 }
pub const slow_win = Aim { turn: 70, power: 20 }

// These play E D C E, for 75%. The slow one stays in the air for all of its eight seconds.
pub const near_miss = Aim { turn: 50, power: 64 }
pub const slow_near_miss = Aim { turn: 59, power: 38 }

// These play one note, for 33%.
pub const only_e = Aim { turn: 40, power: 50 }
pub const only_d = Aim { turn: 140, power: 50 }

// These play nothing. The first is the starting aim, and the drifter takes five and a half seconds.
pub const straight = Aim { turn: 0, power: 50 }
pub const drifter = Aim { turn: 26, power: 8 }

// The rest are for the courtyards that they name.
pub const win_in_2 = Aim { turn: -46, power: 82 }
pub const one_note_in_4 = Aim { turn: 0, power: 1 }
pub const long_tune_in_4 = Aim { turn: -17, power: 34 }
pub const thirteen_notes_in_4 = Aim { turn: 7, power: 47 }
pub const longest_drifter_in_5 = Aim { turn: 96, power: 6 }
pub const win_in_10 = Aim { turn: 132, power: 55 }
pub const win_in_13 = Aim { turn: -25, power: 82 }
pub const half_right_in_13 = Aim { turn: -20, power: 82 }
pub const nineteen_notes_in_16 = Aim { turn: 60, power: 88 }

// The last of these is the best, and the one before it plays more notes than fit on a line.
pub const assorted_in_4 = [
  Aim { turn: -170, power: 100 },
  Aim { turn: 50, power: 50 },
  Aim { turn: 20, power: 64 },
  Aim { turn: -57, power: 64 },
  Aim { turn: 97, power: 84 },
  long_tune_in_4,
  straight,
]
