import widgets/tooltips { Tooltips }
import ./controls { Controls }
import ./dragging
import ./keys
import ./phrase { Phrase }
import ./speaker { Speaker, Synthesizer }
import ./stage { Stage }
import ./verdict { Verdict }

with Speaker = Synthesizer {}

view Page() {
  <main
    class="dark"
    on.keydown={if event.key == "Escape" { dragging.cancel() } else { keys.press(event) }}
  >
    <header><h1>"A Tune off the Railings"</h1></header>
    <Stage/>
    <aside>
      <Phrase/>
      <Controls/>
      <Verdict/>
    </aside>
    <Tooltips/>
  </main>
}
