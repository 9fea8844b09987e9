import icons { Icon }
import widgets/tooltips { Tooltips }
import ./controls { Controls }
import ./dragging
import ./keys
import ./phrase { Phrase }
import ./songbook { Songbook }
import ./speaker { Speaker, Synthesizer }
import ./stage { Stage }
import ./verdict { Verdict }

with Speaker = Synthesizer {}

view Page() {
  var shows_songbook = false

  <main
    class="dark"
    on.keydown={if event.key == "Escape" { dragging.cancel() } else { keys.press(event) }}
  >
    <header>
      <h1>"A Tune off the Railings"</h1>
      <button class="ghost" on.click={@shows_songbook = true}>
        <Icon name={icons.book_open}/>"Songbook"
      </button>
    </header>
    <Stage/>
    <aside>
      <Phrase/>
      <Controls/>
      <Verdict/>
    </aside>
    if @shows_songbook { <Songbook on.close={@shows_songbook = false}/> }
    <Tooltips/>
  </main>
}
