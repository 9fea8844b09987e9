import ./controls { Controls }
import ./stage { Stage }

view Page() {
  <main class="dark">
    <header><h1>"A Tune off the Railings"</h1></header>
    <Stage/>
    <aside>
      <Controls/>
    </aside>
  </main>
}
