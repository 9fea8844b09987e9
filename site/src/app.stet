import icons { Icon }
import widgets/toasts { ToastList }
import widgets/tooltips { Tooltips }
import ./address
import ./controls { Controls }
import ./dragging
import ./entries { Entries }
import ./game
import ./how_to_play { HowToPlay }
import ./in_view { BrowserViewport, Viewport }
import ./keeping_still { Footing }
import ./keys
import ./notebook { Notebook }
import ./phrase { Phrase }
import ./progress { Progress }
import ./round { Round }
import ./songbook { Songbook }
import ./speaker { Speaker, Synthesizer }
import ./stage { Stage }
import ./stray_presses { Positions, ScreenPositions, TimeStamps, Timing }
import ./verdict { Verdict }

with Speaker = Synthesizer {}, Viewport = BrowserViewport {}
with Positions = ScreenPositions {}, Timing = TimeStamps {}

// No handler can start something playing without going through a function that wakes the speaker.
claim never uses Round.throw except [game.throw]
claim never uses Round.listen except [game.listen]
claim never uses Round.watch except [game.watch]
claim never uses Round.replay except [game.replay]

// Nothing else can take a strike before it's sounded, or make a sound that passes for one.
claim never uses Round.advance except [game.advance_and_sound]
claim never uses Speaker.clang except [game.advance_and_sound, game.try_note]

// No handler can drop a throw or wipe the chalk, except by leaving for another courtyard.
claim never uses Round.new except [game.first_visit, game.enter]
claim never uses game.enter except [address.go_to, address.follow]

// No handler can give a hint without remembering it, or record a score of its own.
claim never uses Round.take_hint except [game.take_hint]
claim never uses Progress.record except [game.pass_time]

// Nothing but a landing adds to a notebook or reorders it.
claim never uses Notebook.add except [game.pass_time]

view Page() {
  var shows_songbook = false
  var shows_how_to_play = false

  <main
    class="dark"
    class.zoomed-or-past-header={in_view.is_zoomed_or_past_header}
    on.keydown={if event.key == "Escape" { dragging.cancel() } else { keys.press(event) }}
  >
    <header>
      <h1>"A Tune off the Railings"</h1>
      <button class="ghost" aria-label="Songbook" on.click={@shows_songbook = true}>
        <Icon name={icons.book_open}/><span class="wide-only">"Songbook"</span>
      </button>
      <button
        class="icon ghost"
        aria-label="How to play"
        data-tip="How to play"
        on.click={@shows_how_to_play = true}
      >
        <Icon name={icons.circle_question_mark}/>
      </button>
    </header>
    <Stage/>
    <aside>
      <Phrase/>
      <Controls/>
      <Verdict/>
    </aside>
    <Entries/>
    if @shows_songbook { <Songbook on.close={@shows_songbook = false}/> }
    if @shows_how_to_play { <HowToPlay on.close={@shows_how_to_play = false}/> }
    <Footing/>
    <ToastList/>
    <Tooltips/>
  </main>
}
