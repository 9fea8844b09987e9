// Draws the ball, and the marks on the floor that show where it's going and where it has been.
import ./aim { Aim }
import ./courtyard { Point, throwing_spot }
import ./flight { Flight }
import ./picture { project, xy }
import ./round { Activity }

pub view Ball(at: Point, activity: Activity?) {
  <g
    class="ball"
    class.phantom={activity == :watching}
    class.replayed={activity is some(:replaying(_))}
    transform="translate({xy(project(at))})"
  >
    <ellipse class="shade" cx="3" cy="2" rx="12" ry="7"/>
    <circle class="rubber" cy="-10" r="12"/>
    <ellipse class="gleam" cx="-4" cy="-14.5" rx="4" ry="3"/>
  </g>
}

// The arrow is straight. Allowing for the gale is the player's job.
pub view Arrow(aimed: Aim) {
  live from = project(throwing_spot)

  <g class="arrow">
    <ellipse cx={@from.x} cy={@from.y} rx="28" ry={28.0 * picture.squash}/>
    <path class="shaft" d="M{xy(@from)} L{xy(project(aimed.arrow_tip()))}"/>
  </g>
}

pub view Arrowhead(aimed: Aim) {
  live from = project(throwing_spot)
  live tip = project(aimed.arrow_tip())
  live slope = (@tip.y - @from.y).atan2(@tip.x - @from.x).to_degrees()

  <path
    class="arrow head"
    transform="translate({xy(@tip)}) rotate({@slope})"
    d="M 4 0 l -19 9 l 4 -9 l -4 -9 Z"
  />
}

pub view Trail(flown: Flight) {
  <polyline class="trail" points={outline(flown)}/>
}

pub view BestPath(flown: Flight) {
  <polyline class="best-path" points={outline(flown)}/>
}

pub view Chalk(flown: Flight) {
  <g class="chalk"><polyline points={outline(flown)}/></g>
}

pub view ChalkCrosses(flown: Flight) {
  <g class="chalk">
    for i, strike in flown.strikes key i {
      <path d="M{xy(project(flown.path[strike.tick]))} m-9,-7 l18,14 m0,-14 l-18,14"/>
    }
  </g>
}

// Numbers the places where the ball struck.
pub view Spots(flown: Flight) {
  <g>
    for i, strike in flown.strikes key i {
      <g
        class="spot"
        style.--hue={strike.note.hue}
        transform="translate({xy(project(flown.path[strike.tick]))})"
      >
        <circle r="9"/>
        <text y="4.2">"{i + 1}"</text>
      </g>
    }
  </g>
}

// A curve needs only some of its points, but a bounce has to keep its corner.
fn outline(flown: Flight) -> Text {
  Flight { path, strikes } = flown
  var points = List<Text>()
  for tick, point in path {
    if tick % 12 == 0 or tick == path.size - 1 or strikes.any(strike => strike.tick == tick) {
      points.push(xy(project(point)))
    }
  }

  points.join(" ")
}
