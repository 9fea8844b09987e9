// Everything that stands still: the dusk, the terrace, the flagstones and the hedge.
import random
import vectors { vec2 }
import ./courtyard { Point }
import ./picture { project, xy }
import ./scoring { Percent }

// The neighbors light this percentage of their windows.
pub view Scenery(applause: Percent) {
  <svg class="scenery" viewBox="0 0 {picture.width} {picture.height}" aria-hidden="true">
    <Gradients/>
    <rect width={picture.width} height="205" fill="url(#dusk)"/>
    <path class="moon" d="M 284 8 a 14 14 0 1 0 14 20 a 13 13 0 0 1 -14 -20"/>
    for i, house in House.all key i {
      <Facade house={house} position={i} applause={applause}/>
    }
    <Flagstones/>
    <rect y="190" width={picture.width} height="540" fill="url(#lamplight)"/>
    <Hedge/>
    <Lamp x={34}/>
    <Lamp x={1066}/>
  </svg>
}

view Gradients() {
  <defs>
    <linearGradient id="dusk" x2="0" y2="1">
      <stop offset="0" stop-color="#3d3370"/>
      <stop offset="0.2" stop-color="#a9587e"/>
      <stop offset="0.4" stop-color="#f5a262"/>
    </linearGradient>
    <radialGradient id="lamplight" r="0.72">
      <stop offset="0" stop-color="#ffdf9e" stop-opacity="0.4"/>
      <stop offset="0.55" stop-color="#d9907a" stop-opacity="0.18"/>
      <stop offset="1" stop-color="#352a66" stop-opacity="0.55"/>
    </radialGradient>
    <radialGradient id="halo">
      <stop offset="0" stop-color="#ffe2a0" stop-opacity="0.75"/>
      <stop offset="0.35" stop-color="#ffc46b" stop-opacity="0.22"/>
      <stop offset="1" stop-color="#ffc46b" stop-opacity="0"/>
    </radialGradient>
  </defs>
}

table House | paint: Literal | eaves: Int {
  plum      | "#573654"      | 50
  slate     | "#3c4468"      | 70
  brick     | "#6f3c47"      | 44
  teal      | "#344f60"      | 68
  umber     | "#62444a"      | 54
}

view Facade(house: House, position: Int, applause: Percent) {
  <g transform="translate({220 * position} 0)">
    <rect y={house.eaves} width="221" height={200 - house.eaves} fill={house.paint}/>
    <g transform="translate(0 {house.eaves})">
      <path
        class="roof"
        d="M -3 0 l 24 -22 H 150 v -11 h 4 v -7 h 7 v 7 h 6 v -7 h 7 v 7 h 4 v 11 H 199 L 223 0 Z"
      />
      <path class="cornice" d="M 0 2 H 220"/>
      <path class="cornice dentils" d="M 2 6 H 220"/>
    </g>
    for column in 0..3 {
      // Stepping by 7 scatters the order in which the 15 windows light up.
      turn = (3 * position + column) * 7 % 15
      <g
        class="window"
        class.lit={turn < applause * 15 / 100}
        style.--turn={turn}
        transform="translate({44 + 66 * column} {house.eaves / 2 + 56})"
      >
        <path class="pane" d="M -16 52 V 14 a 16 14 0 0 1 32 0 V 52 Z"/>
        <path class="neighbor" d="M -12 52 q 0 -13 8 -15 a 7.5 7.5 0 1 1 8 0 q 8 2 8 15 Z"/>
        <path class="glazing" d="M 0 0 V 52 M -16 16 h 32 M -16 34 h 32"/>
        <path class="cornice" d="M -21 55 h 42"/>
      </g>
    }
  </g>
}

data Stone { x: Int, y: Int, width: Int, hue: Int, lightness: Int }

fn lay_stones() -> List<Stone> {
  var rng = random.new(7), stones = List<Stone>()
  for y in 190..730 by 42 {
    var x = -rng.below(60)
    while x < 1100 {
      width = 64 + rng.below(64)
      stones.push(Stone { x, y, width, hue: 14 + rng.below(18), lightness: 65 + rng.below(5) })
      x += width
    }
  }

  stones
}

view Flagstones() {
  <rect class="mortar" y="190" width={picture.width} height="540"/>
  for i, stone in lay_stones() key i {
    <rect
      x={stone.x}
      y={stone.y}
      width={stone.width - 2}
      height="40"
      rx="4"
      fill="hsl({stone.hue} 20% {stone.lightness}%)"
    />
  }
}

// A path of dots that are scattered along the courtyard's four sides. A thick, round stroke turns
// each into a clump of leaves.
fn clumps(spacing: F64, scatter: F64, lift: F64) -> Text {
  near = project(vec2(courtyard.width, courtyard.depth)) + vec2(28.0, 30.0)
  far = picture.corner - vec2(28.0, 22.0)
  corners: List<Point> = [far, vec2(near.x, far.y), near, vec2(far.x, near.y), far]
  var rng = random.new(3), path = ""
  for side in 0..4 {
    (from, to) = (corners[side], corners[side + 1])
    count = ((to - from).length() / spacing).to_int_clamped()
    for i in 0..count {
      jitter = vec2(rng.float() - 0.5, rng.float() - 0.5) * scatter
      path.add("M{xy(from.mix(to, F64(i) / F64(count)) + jitter - vec2(0.0, lift))}h0.1")
    }
  }

  path
}

view Hedge() {
  <g stroke-linecap="round">
    <path d={clumps(20.0, 8.0, -9.0)} stroke="#2a1f4a" stroke-width="62" opacity="0.25"/>
    <path d={clumps(20.0, 8.0, 0.0)} stroke="#17302f" stroke-width="54"/>
    <path d={clumps(15.0, 22.0, 4.0)} stroke="#20433a" stroke-width="27"/>
    <path d={clumps(11.0, 32.0, 7.0)} stroke="#2d5843" stroke-width="12"/>
    <path d={clumps(12.0, 36.0, 8.0)} stroke="#4b7750" stroke-width="5"/>
  </g>
}

view Lamp(x: Int) {
  <g transform="translate({x} 128)">
    <circle r="110" fill="url(#halo)"/>
    <path class="lantern" d="M -12 -14 h 24 l -5 28 h -14 Z"/>
    <path
      class="lamppost"
      d="M -14 -15 L 0 -26 L 14 -15 Z M 0 -26 v -6 M 0 15 V 112 M -11 27 h 22"
    />
  </g>
}
