// Draws the railings.
import vectors { vec2 }
import ./courtyard { Point, Railing }
import ./flight { Force }
import ./picture { bar_height, project, xy }

const bars_in_a_railing = 7

// The sun has just set behind the houses, so shadows fall toward the player.
const shadow_slope: Point = vec2(0.42, 0.46)

fn feet(railing: Railing) -> List<Point> {
  List.filled_by(
    bars_in_a_railing,
    i => project(railing.from.mix(railing.to, F64(i) / F64(bars_in_a_railing - 1))),
  )
}

// The bars and their cross rail. `rise` goes from the foot of a bar to its tip.
fn frame(railing: Railing, rise: Point) -> Text {
  (from, to) = (project(railing.from), project(railing.to))
  bars = feet(railing).map(foot => "M{xy(foot)} l{xy(rise)}")
  rail = "M{xy(from + rise * 0.8)} L{xy(to + rise * 0.8)}"
  (bars + [rail]).join(" ")
}

fn spearheads(railing: Railing, rise: Point) -> Text {
  feet(railing).map(foot => "M{xy(foot + rise)} m0,-9 l4,9 l-4,5 l-4,-5 z").join(" ")
}

pub view Shadow(railing: Railing) {
  <path class="shadow" d={frame(railing, shadow_slope * bar_height(railing))}/>
}

// All of the picture that a railing stands in front of, from its foot to its spearheads.
pub view Silhouette(railing: Railing) {
  (from, to) = (project(railing.from), project(railing.to))
  rise = vec2(0.0, -bar_height(railing) - 4.0)

  <polygon class="silhouette" points={[from, to, to + rise, from + rise].map(xy).join(" ")}/>
}

pub view Ironwork(railing: Railing, ringing: Force?) {
  live rise = vec2(0.0, -bar_height(railing))
  live foot = "M{xy(project(railing.from))} L{xy(project(railing.to))}"

  <g
    class="railing"
    class.ringing={ringing is not none}
    style.--hue={railing.note.hue}
    style.--force={ringing else 0}
  >
    <path class="curb" d={@foot}/>
    <path class="curb-top" d={@foot}/>
    <path class="bars" d={frame(railing, @rise)}/>
    <path class="sheen" d={frame(railing, @rise)}/>
    <path class="spearheads" d={spearheads(railing, @rise)}/>
    <g transform="translate({xy(project(railing.center()) + @rise * 0.56)})">
      if ringing is not none {
        <circle class="ripple" r="20"/>
        <path class="quaver" d="M 3 -12 q 2 6 8 8 q -4 0 -6 -2 V 7 a 6 4.5 -20 1 1 -2 -3 Z"/>
      }
      <g class="plaque">
        <circle r="13"/>
        <text y="5.5">{railing.note.label}</text>
      </g>
    </g>
  </g>
}
