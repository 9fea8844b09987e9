// The melodies that courtyards are laid out to play.
import random { Rng }
import ./notes { Note }

// `gaps` has the time from each note to the next, in hundredths of a second.
pub data Tune { title: Text, notes: List<Note>, gaps: List<Int> } where gaps.size == notes.size - 1

pub const songbook: List<Tune> = [
  tune("Three Blind Mice", [:e, :d, :c], [55, 55]),
  tune("Kumbaya", [:f, :a, :high_c], [42, 42]),
  tune("Westminster Quarters", [:high_e, :high_c, :high_d, :g], [58, 58, 58]),
  tune("When the Saints", [:c, :e, :f, :g], [38, 38, 38]),
  tune("Beethoven’s Fifth", [:a, :a, :a, :f], [30, 30, 30]),
  tune("The Blue Danube", [:c, :c, :e, :g, :g], [42, 42, 42, 42]),
  tune("Amazing Grace", [:d, :g, :b, :g, :b], [56, 108, 30, 30]),
  tune("Morning Mood", [:high_d, :b, :a, :g, :a, :b], [44, 44, 44, 44, 44]),
  tune("Happy Birthday", [:g, :g, :a, :g, :high_c, :b], [38, 27, 60, 60, 60]),
  tune("Twinkle, Twinkle", [:c, :c, :g, :g, :a, :a, :g], [46, 46, 46, 46, 46, 46]),
  tune("Mary Had a Little Lamb", [:b, :a, :g, :a, :b, :b, :b], [58, 30, 44, 44, 44, 44]),
  tune("Ode to Joy", [:e, :e, :f, :g, :g, :f, :e], [45, 45, 45, 45, 45, 45]),
]

fn tune(title: Str, notes: [Note], gaps: [Int]) -> Tune { Tune { title, notes, gaps } }

// Any order of these sounds like a melody.
const pentatonic: List<Note> = [:c, :d, :e, :g, :a, :high_c, :high_d, :high_e]

const neighbors: List<Text> = [
  "Lamplighter", "Blacksmith", "Jackdaw", "Chimney Sweep", "Landlady", "Tomcat", "Locksmith",
  "Night Watchman", "Washerwoman", "Tinker", "Magpie", "Lodger",
]

const dances: List<Text> = ["Jig", "Reel", "Lament", "Hornpipe", "Fancy", "Lullaby", "Air", "March"]

// Makes up a tune of four to seven notes that moves by small steps.
pub fn improvise(edit rng: Rng) -> Tune {
  size = 4 + rng.below(4)
  var degree = rng.below(pentatonic.size), notes = List<Note>(), gaps = List<Int>()
  for i in 0..size {
    notes.push(pentatonic[degree])
    if i > 0 {
      gaps.push(if rng.chance(0.3) { 72 } else { 36 })
    }

    step = [-2, -1, -1, 1, 1, 2][rng.below(6)]
    degree += if 0 <= degree + step < pentatonic.size { step } else { -step }
  }

  title = "The {neighbors[rng.below(neighbors.size)]}’s {dances[rng.below(dances.size)]}"
  Tune { title, notes, gaps }
}
