// What's remembered of each courtyard between visits.
import json { Json }
import ./levels { Number }
import ./scoring { Percent }

// A star is for a perfect throw that was made before any help was taken in its courtyard.
pub data Best { number: Number, percent: Percent, has_star: Bool }
pub Best is Json

pub data Progress { bests: List<Best> = [] }
pub Progress is Json

// The courtyards where Hint or Show me has ever been used.
pub data Helped { numbers: List<Number> = [] }
pub Helped is Json

pub fn Helped.add(edit self, number: Number) {
  claim every other: Number {
    @numbers.has(other) == (other == number or old @numbers.has(other))
  }

  if not @numbers.has(number) { @numbers.push(number) }
}

pub fn Progress.best(self, number: Number) -> Best? {
  @bests.first_where(best => best.number == number)
}

pub fn Progress.record(edit self, throw: Best) {
  claim any now in @bests {
    now.number == throw.number
      and now.percent >= throw.percent
      and (now.has_star or not throw.has_star)
  }

  // A worse throw never takes away a score or a star.
  claim every i, before in old @bests {
    @bests.get(i) is some(now)
      and now.number == before.number
      and now.percent >= before.percent
      and (now.has_star or not before.has_star)
  }

  // What's looked up afterward is the better of the two, so nothing is given that wasn't earned.
  claim @best(throw.number)
    == if (old self).best(throw.number) is some(before) {
      Best {
        ..throw,
        percent: max(before.percent, throw.percent),
        has_star: before.has_star or throw.has_star,
      }
    } else {
      throw
    }

  claim every other: Number {
    other == throw.number or @best(other) == (old self).best(other)
  }

  if @bests.find_where(best => best.number == throw.number) is some(i) {
    edit best = @bests[i]
    best.percent = max(best.percent, throw.percent)
    best.has_star = best.has_star or throw.has_star
  } else {
    @bests.push(throw)
  }
}

pub fn Progress.first_unsolved(self) -> Number {
  claim every earlier in 1..result { @best(earlier)?.percent == 100 }
  claim result == levels.last_number or @best(result)?.percent != 100

  for number in 1..levels.last_number {
    if @best(number)?.percent != 100 { return number }
  }

  levels.last_number
}
