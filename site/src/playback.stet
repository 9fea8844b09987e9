// Plays a flight out in time, and hands over each strike as it falls due.
import ./courtyard { Point }
import ./flight { Flight, Strike, ticks_per_second }

pub type Playback { pub readonly flown: Flight, pub readonly elapsed: Duration, handed_over: Size }
  claim @handed_over <= @flown.strikes.size

pub fn Playback.new(flown: Flight) -> Playback {
  claim result.sounded().is_empty() and result.elapsed == 0s and identical(result.flown, flown)

  Playback { flown, elapsed: 0s, handed_over: 0 }
}

// Returns the strikes to sound now. However time is cut into frames, each is returned just once.
pub fn Playback.advance(edit self, time: Duration) -> List<Strike> {
  claim identical(@flown, old @flown) and @elapsed == old @elapsed + time
  claim @sounded() == old @sounded() + result

  // No strike is early, and the next one isn't due yet.
  claim every strike in result { strike.tick <= @tick() }
  claim if @flown.strikes.get(@sounded().size) is some(next) { next.tick > @tick() }

  @elapsed += time
  now = @tick()
  first = @handed_over
  while @flown.strikes.get(@handed_over) is some(strike) and strike.tick <= now {
    @handed_over += 1
  }

  @flown.strikes[first..@handed_over]
}

pub fn Playback.tick(self) -> Int {
  // It's the latest tick whose moment has come.
  claim if @elapsed >= 0s {
    1000 * result <= @elapsed.ms() * ticks_per_second < 1000 * (result + 1)
  }

  @elapsed.ms() * ticks_per_second / 1000
}

pub fn Playback.sounded(self) -> [Strike] { @flown.strikes[..@handed_over] }

// The path so far, which ends where the ball is.
pub fn Playback.trail(self) -> [Point] { @flown.path[..min(@tick() + 1, @flown.path.size)] }

pub fn Playback.is_over(self) -> Bool {
  claim result == (@sounded() == @flown.strikes and @tick() >= @flown.path.size)

  @handed_over == @flown.strikes.size and @tick() >= @flown.path.size
}
