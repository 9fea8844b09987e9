// Shows the gale, by the leaves that it carries and by a weather vane.
import ./courtyard { Gale }
import ./picture

// The leaves all blow up a square sheet, which is turned to the gale's heading and laid on the
// floor. The primes scatter them evenly, with no pattern to see.
pub view Leaves(gale: Gale) {
  <div
    class="sheet"
    aria-hidden="true"
    style.--heading="{gale.heading}deg"
    style.--squash={picture.squash}
    style.--mph={gale.mph}
  >
    for i in 0..44 {
      <i
        class={if i % 2 == 0 { "leaf" } else { "gust" }}
        style.left="{i * 37 % 100}%"
        style.--lag={i * 53 % 97}
        style.--variety={i * 7 % 11}
      ></i>
    }
  </div>
}

pub view Vane(gale: Gale) {
  <p class="vane">
    <svg viewBox="-20 -20 40 40" aria-hidden="true">
      <circle r="18.5"/>
      <path
        transform="scale(1 {picture.squash}) rotate({gale.heading})"
        d="M 0 -17 l 8 13 h -5.5 V 15 h -5 V -4 H -8 Z"
      />
    </svg>
    <span>
      <strong>"{gale.mph} mph gale"</strong>" " <small>"blowing {direction(gale)}"</small>
    </span>
  </p>
}

fn direction(gale: Gale) -> Str {
  match gale.heading {
    0 => "away from you"
    1..=89 => "away and right"
    90 => "to the right"
    91..=179 => "toward you and right"
    180 => "toward you"
    181..=269 => "toward you and left"
    270 => "to the left"
    else => "away and left"
  }
}
