// The picture of the courtyard. The scenery has an <svg> of its own, so that the browser needn't
// paint it again each time the ball moves.
import ./courtyard { Courtyard }
import ./ironwork { Ironwork, Shadow }
import ./picture
import ./scenery { Scenery }
import ./weather { Leaves }

pub view Stage(yard: Courtyard) {
  <div class="stage">
    <Scenery/>
    <Leaves gale={yard.gale}/>
    <svg
      class="yard"
      viewBox="0 0 {picture.width} {picture.height}"
      role="img"
      aria-label="A courtyard with {yard.railings.size} railings"
    >
      for i, railing in yard.railings key i { <Shadow railing={railing}/> }
      for i, railing in yard.railings key i { <Ironwork railing={railing}/> }
    </svg>
  </div>
}
