// The panel that lines the last throw, or one from the notebook, up against the phrase.
import icons { Icon }
import ./game
import ./notes { Note }
import ./round { Attempt }
import ./scoring { Column, Score }

pub view Verdict() {
  <section
    class="panel verdict"
    aria-label={if game.chosen is none { "Your last throw" } else { "Your chosen throw" }}
  >
    <div class="summary" role="status">
      if game.outcome is some(attempt) {
        <div>
          <p class="eyebrow">
            if attempt.source == :notebook {
              "From the notebook"
            } else {
              "Throw {game.visit.throws}"
            }
          </p>
          <h2>{headline(attempt)}</h2>
          <p class="tally">{tally(attempt.score)}</p>
        </div>
        <strong class="percent">"{attempt.score.percent}%"</strong>
      } else if game.is_throwing {
        <p>"The neighbors are listening…"</p>
      } else {
        <p>"After a throw, the notes that you struck are lined up against the tune here."</p>
      }
    </div>
    if game.outcome is some(attempt) {
      <button class="small replay" on.click={game.replay()}>
        <Icon name={icons.rotate_ccw}/>"Replay"
      </button>
      <LineUp columns={attempt.score.columns}/>
    }
  </section>
}

view LineUp(columns: [Column]) {
  <div class="line-up">
    <div class="legend" aria-hidden="true"><span>"Tune"</span><span>"You"</span></div>
    <ol aria-label="The tune and your notes">
      for i, column in columns key i {
        (mark, wanted, struck) = parts(column)
        <li class={mark.name}>
          <span class="wanted"><Slot note={wanted}/></span>
          <span class="struck"><Slot note={struck}/></span>
          <small>{mark.name}</small>
        </li>
      }
    </ol>
  </div>
}

view Slot(note: Note?) {
  if note is some(shown) {
    <span class="disc" style.--hue={shown.hue}>{shown.label}</span>
  } else {
    <span class="disc gap">"–"</span>
  }
}

type Mark = right | wrong | missing | extra

fn parts(column: Column) -> (Mark, Note?, Note?) {
  match column {
    :right(note) => (:right, note, note)
    :wrong(wanted, struck) => (:wrong, wanted, struck)
    :missing(note) => (:missing, note, none)
    :extra(note) => (:extra, none, note)
  }
}

fn headline(attempt: Attempt) -> Str {
  if attempt.flown.strikes.is_empty() { return "Nothing but hedge" }
  match attempt.score.edits {
    0 => "Note perfect!"
    1 => "One note off"
    else => if attempt.score.percent > 0 { "Some of the tune" } else { "A tune of your own" }
  }
}

// Gives text such as "3 right, 1 extra".
fn tally(score: Score) -> Text {
  var counts = List<Text>()
  for mark in Mark.all {
    count = score.columns.count(column => parts(column).0 == mark)
    if count > 0 { counts.push("{count} {mark.name}") }
  }

  counts.join(", ")
}
