// Corner the Mirage: a puzzle in which everything distant retreats as you approach.
import ./scenery { Scenery }
import ./stage { Stage }

view Page() {
  <main class="game dark">
    <header class="sky">
      <Scenery layer={:sky} hour={:dawn}/>
      <h1>"Corner the Mirage"</h1>
    </header>
    <div class="land">
      <Scenery layer={:dunes} hour={:dawn}/>
      <Stage/>
    </div>
  </main>
}
