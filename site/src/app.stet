import ./levels
import ./stage { Stage }
import ./weather { Vane }

var level = levels.build(1)

view Page() {
  <main class="dark">
    <header><h1>"A Tune off the Railings"</h1></header>
    <Stage yard={@level.puzzle.yard}/>
    <aside><Vane gale={@level.puzzle.yard.gale}/></aside>
  </main>
}
