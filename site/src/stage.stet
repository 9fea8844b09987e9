// The picture of the courtyard. The scenery has an <svg> of its own, so that the browser needn't
// paint it again each time the ball moves.
import icons { Icon }
import ./address
import ./dragging
import ./game
import ./ironwork { Ironwork, Shadow, Silhouette }
import ./levels
import ./marks { Arrow, Arrowhead, Ball, BestPath, Chalk, ChalkCrosses, Spots, Trail }
import ./picture
import ./scenery { Scenery }
import ./skipping { Skip }
import ./sounding
import ./stray_presses
import ./weather { Leaves }
import ./welcome { Welcome }

pub view Stage() {
  <div class="stage">
    if not game.has_begun {
      <div class="over-houses"><Welcome/></div>
    }
    <Picture/>
  </div>
}

view Picture() {
  <div id="picture" class="picture">
    <Scenery applause={game.outcome?.score.percent else 0}/>
    <Leaves gale={game.yard.gale}/>
    <svg
      class="yard"
      viewBox="0 0 {picture.width} {picture.height}"
      role="img"
      aria-label="A courtyard with {game.yard.railings.size} railings"
      on.pointerdown={dragging.begin(event)}
      on.pointermove={dragging.follow(event)}
      on.pointerup={dragging.release(event)}
      on.touchend={stray_presses.withhold_click(event)}
      on.pointercancel={if dragging.is_holding(event) { dragging.cancel() }}
      on.contextmenu={dragging.interrupt(event)}
    >
      <Floor/>
      <Uprights/>
      if game.chalk is some(flown) { <ChalkCrosses flown={flown}/> }
      if game.trail is some(flown) { <Spots flown={flown}/> }
    </svg>
    <Skip/>
    if game.visit.is_replaying() {
      <p class="replaying"><Icon name={icons.rotate_ccw}/>"Replaying"</p>
    }
    if game.outcome?.score.percent == 100 {
      <button class="primary next" on.click={address.go_to(levels.after(game.level.number))}>
        "Next courtyard" <Icon name={icons.arrow_right}/>
      </button>
    }
  </div>
}

// A line fades where it passes behind a railing. The arrow's head doesn't, since it's being aimed.
view Floor() {
  <g>
    for i, railing in game.yard.railings key i { <Shadow railing={railing}/> }
    <mask id="open-floor" maskUnits="userSpaceOnUse">
      <rect width={picture.width} height={picture.height} fill="white"/>
      for i, railing in game.yard.railings key i { <Silhouette railing={railing}/> }
    </mask>
    <g mask="url(#open-floor)">
      if game.best_entry is some(best) { <BestPath flown={best.flown}/> }
      if game.chalk is some(flown) { <Chalk flown={flown}/> }
      if game.trail is some(flown) { <Trail flown={flown}/> }
      <Arrow aimed={game.aimed}/>
    </g>
    <Arrowhead aimed={game.aimed}/>
  </g>
}

// The railings from back to front, with the ball just before the first one that it's behind.
view Uprights() {
  live ball = game.visit.ball_position()
  live activity = game.visit.playing?.activity
  live cover = game.yard.railings.find_where(railing => picture.is_in_front(railing, @ball))

  <g>
    for i, railing in game.yard.railings key i {
      if @cover == i { <Ball at={@ball} activity={@activity}/> }
      chime = sounding.chime_in(i, railing.note)

      // A new key starts the animations again.
      <Ironwork key={chime?.id else 0} railing={railing} ringing={chime?.force}/>
    }
    if @cover is none { <Ball at={@ball} activity={@activity}/> }
  </g>
}
